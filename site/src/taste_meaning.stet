// What each taste's words mean, written for the prover. The code that judges a call is in
// taste.stet, and shares nothing with this, so that one slip can't change both.
import ./horn { Phrase }
import ./taste { Taste }

pub spec fn means(liking: Taste, call: Phrase) -> Bool {
  end = call.size - 1
  match liking {
    :arch => any top in 1..end { rises(call, 0, top) and falls(call, top, end) }
    :bowl => any bottom in 1..end { falls(call, 0, bottom) and rises(call, bottom, end) }
    :climb => rises(call, 0, end)
    :descent => falls(call, 0, end)
    :zigzag => call.size >= 4 and every i in 1..end { is_corner(call, i) }
    :wide_leap => any i in 0..end { gap(call, i, i + 1) >= 5 }
    :small_steps => every i in 0..end { gap(call, i, i + 1) <= 1 }
    :repeat => any i in 0..end { call[i].harmonic == call[i + 1].harmonic }
    :long_last => call[end].beats is 3 | 4
    :low_last => call[end].harmonic is 4 | 5
    :high_last => call[end].harmonic is 11 | 12
    :homecoming => gap(call, 0, end) == 0
    :long_first => call[0].beats is 3 | 4
    :low_first => call[0].harmonic is 4 | 5
    :high_first => call[0].harmonic is 11 | 12
    :steady => every a in call {
      every b in call { a.beats == b.beats }
    }
    :quick_run => any i in 2..=end {
      call[i - 2].beats == 1 and call[i - 1].beats == 1 and call[i].beats == 1
    }
    :wide_range => sounds(call, 4) and sounds(call, 12)
    :narrow_range => every i in 0..=end {
      every j in 0..=end { gap(call, i, j) <= 3 }
    }
    :few_notes => call.size == 3
    :many_notes => call.size >= 7
    :alphorn_fa => sounds(call, 11)
    :all_even => every note in call { note.harmonic is 4 | 6 | 8 | 10 | 12 }
  }
}

spec fn sounds(call: Phrase, harmonic: Int) -> Bool {
  any note in call { note.harmonic == harmonic }
}

spec fn rises(call: Phrase, from: Int, to: Int) -> Bool {
  require 0 <= from and to < call.size

  every i in from..to { call[i].harmonic < call[i + 1].harmonic }
}

spec fn falls(call: Phrase, from: Int, to: Int) -> Bool {
  require 0 <= from and to < call.size

  every i in from..to { call[i].harmonic > call[i + 1].harmonic }
}

spec fn is_corner(call: Phrase, i: Int) -> Bool {
  require 0 < i < call.size - 1

  (before, here, after) = (call[i - 1].harmonic, call[i].harmonic, call[i + 1].harmonic)
  here > max(before, after) or here < min(before, after)
}

spec fn gap(call: Phrase, i: Int, j: Int) -> Int {
  require 0 <= i < call.size and 0 <= j < call.size

  (call[i].harmonic - call[j].harmonic).abs()
}
