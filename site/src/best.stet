// How close an unfinished evening has come.
import ./evening { Evening }
import ./horn { Phrase }

// The call that has lit the most peaks, out of the evening's herders. Calls are numbered from 1.
pub data Best { call: Int, peaks: Int, herders: Int }

// An evening that isn't begun has none, and nor has one that's won.
pub fn among(calls: [Phrase], tonight: Evening) -> Best? {
  var best: Best? = none
  for index, call in calls {
    peaks = tonight.herders.count(herder => herder.taste.is_met_by(call))
    if peaks == tonight.herders.size { return none }
    if best is some(earlier) and earlier.peaks >= peaks { continue }
    best = Best { call: index + 1, peaks, herders: tonight.herders.size }
  }

  best
}
