fn after(strokes: [(Stroke, Taste)]) -> (Taste?, List<Taste>) {
  var marks = Marks()
  for (stroke, liking) in strokes { marks.apply(stroke, liking) }
  (marks.guess, marks.crossed)
}

test "a new guess replaces the old, and only the guess can be dropped" {
  expect after([(:pick, :arch), (:pick, :bowl), (:drop, :arch)]) == (:bowl, [])
  expect after([(:pick, :arch), (:drop, :arch)]) == (none, [])
}

test "picking a taste restores it, and crossing off the guess drops it" {
  expect after([(:cross_off, :arch), (:cross_off, :bowl), (:pick, :arch)]) == (:arch, [:bowl])
  expect after([(:pick, :arch), (:cross_off, :bowl)]) == (:arch, [:bowl])
  expect after([(:pick, :arch), (:cross_off, :arch)]) == (none, [:arch])
  expect after([(:pick, :arch), (:cross_off, :arch), (:restore, :arch)]) == (none, [])
}
