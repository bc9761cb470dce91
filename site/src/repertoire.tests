test "all summer, a herder's answers leave just one taste that could explain them" {
  set_time_limit(120s)
  for number in 1..=evening.summer_evenings {
    tonight = Evening(number)
    for herder in tonight.herders {
      answers = answers_of(herder, tonight)
      explanations = Taste.all.filter(liking => answers.all(answer => liking.is_met_by(answer)))
      expect explanations == [herder.taste]
      expect Set.of(answers).size == 4
    }
  }
}
