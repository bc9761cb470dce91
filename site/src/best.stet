// How close an unfinished evening has come.
import ./evening { Evening }
import ./horn { Phrase }

// The call that has lit the most peaks, out of the evening's herders. Calls are numbered from 1.
pub data Best { call: Int, peaks: Int, herders: Int }

// An evening that isn't begun has none, and nor has one that's won.
pub fn among(calls: [Phrase], tonight: Evening) -> Best? {
  claim is_true_to(result, calls, tonight)

  var best: Best? = none
  for index, call in calls {
    peaks = tonight.herders.count(herder => herder.taste.is_met_by(call))
    if peaks == tonight.herders.size { return none }
    if best is some(earlier) and earlier.peaks >= peaks { continue }
    best = Best { call: index + 1, peaks, herders: tonight.herders.size }
  }

  best
}

pub spec fn is_true_to(best: Best?, calls: [Phrase], tonight: Evening) -> Bool {
  match best {
    none => calls.is_empty() or any call in calls { tonight.is_won_by(call) }
    some(it) => 1 <= it.call <= calls.size
      and it.peaks == lit_by(calls[it.call - 1], tonight)
      and it.herders == tonight.herders.size
      and every call in calls {
        lit_by(call, tonight) <= it.peaks and not tonight.is_won_by(call)
      }
      and every earlier in calls[..it.call - 1] { lit_by(earlier, tonight) < it.peaks }
  }
}

spec fn lit_by(call: Phrase, tonight: Evening) -> Int {
  tonight.herders.count(herder => herder.taste.is_met_by(call))
}

// Nothing but a win takes a figure away, and later calls change nothing unless one is better.
pub proof fn playing_on_loses_nothing(calls: [Phrase], sent_before: Size, tonight: Evening) {
  require sent_before <= calls.size
  require every call in calls { not tonight.is_won_by(call) }
  claim if among(calls[..sent_before], tonight) is some(was) {
    among(calls, tonight) is some(now) and (now == was or now.peaks > was.peaks)
  }
}
