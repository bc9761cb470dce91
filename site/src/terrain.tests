test "each herder has a mountain in the picture, nearest on the left" {
  tonight = Evening(each(1, 2, 3, 100))
  range = range_of(tonight)
  expect range.map(mountain => mountain.alp) == tonight.herders.map(herder => herder.alp)
  expect range.all(
    mountain => 15.0 < mountain.summit.left() < 92.0 and mountain.summit.top() > 15.0
  )
  for i in 1..range.size {
    expect range[i].summit.left() - range[i - 1].summit.left() > 15.0
  }
}
