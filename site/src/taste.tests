import ./notation { phrase }

// Each taste has a call that only just meets it, and one that only just misses.
table borderline(liking: Taste) -> (Str, Str) {
  :arch         => ("4 6 9 8", "4 9 9 8")
  :bowl         => ("9 5 6", "9 5 6 5")
  :climb        => ("4 5 9", "4 5 5")
  :descent      => ("9 5 4", "9 4 5")
  :zigzag       => ("4 8 5 9", "4 8 5")
  :wide_leap    => ("9 10 5", "4 8 12")
  :small_steps  => ("6 6 7 6", "6 7 5")
  :repeat       => ("4 8- 8", "8 4 8")
  :long_last    => ("4 5 6--", "4--- 5-- 6-")
  :low_last     => ("8 8 5", "4 4 6")
  :high_last    => ("8 8 11", "12 12 10")
  :homecoming   => ("7 9 7--", "7 7 8")
  :long_first   => ("4-- 5 6", "4- 5-- 6---")
  :low_first    => ("5 8 8", "6 4 4")
  :high_first   => ("11 8 8", "10 12 12")
  :steady       => ("4- 9- 6-", "4- 9- 6")
  :quick_run    => ("4- 5 6 7", "4 5 6- 7 8")
  :wide_range   => ("12 8 4", "12 8 5")
  :narrow_range => ("7 9 6", "7 9 5")
  :few_notes    => ("4 5 6", "4 5 6 7")
  :many_notes   => ("4 4 4 4 4 4 4", "4- 4- 4- 4- 4- 4-")
  :alphorn_fa   => ("4 11 4", "7 10 12")
  :all_even     => ("4 10 12", "4 10 11")
}

test "each taste is met just inside its border, and missed just outside" {
  liking = each(Taste.all)
  (met, missed) = borderline(liking)
  expect liking.is_met_by(phrase(met))
  expect not liking.is_met_by(phrase(missed))
}

test "a call that only climbs or only falls is neither an arch nor a bowl" {
  expect not each(Taste.arch, Taste.bowl).is_met_by(phrase(each("4 6 8", "8 6 4", "6 6 6")))
}
