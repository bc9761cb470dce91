// Calls and hints that a tab hasn't been able to save, on top of the diary that is saved.
import ./diary { Diary }
import ./evening { Alp, EveningNumber }
import ./horn { Phrase }
import ./sitting { Guess, Sitting }
import ./taste { Taste }

// A hint says how many the player already had about that herder, so that it can't become a later
// one.
pub type Play =
  | call(number: EveningNumber, phrase: Phrase, guesses: Map<Alp, Taste>)
  | hint(number: EveningNumber, about: Alp, earlier: Size)

pub type Backlog { pub readonly saved: Diary, plays: List<Play>, pub readonly diary: Diary }
  // No call is dropped or doubled. On each evening the saved ones come first.
  claim every night: EveningNumber {
    @diary.sitting(night).calls == @saved.sitting(night).calls + calls_on(night, @plays)
  }
  // No saved hint is lost, and a herder gives away no more than some tab has asked for.
  claim every night: EveningNumber {
    every alp: Alp { has_hints_asked(@diary, @saved, @plays, night, alp) }
  }
  // The guesses that were saved stay with their calls.
  claim every night: EveningNumber { keeps_guesses(@saved.sitting(night), @diary.sitting(night)) }

spec fn calls_on(night: EveningNumber, plays: [Play]) -> [Phrase] {
  plays.flat_map(play => if play is :call(number, phrase, _) and number == night {
    [phrase]
  } else {
    []
  })
}

spec fn has_hints_asked(
  now: Diary,
  was: Diary,
  plays: [Play],
  night: EveningNumber,
  alp: Alp,
) -> Bool {
  (before, after) = (was.sitting(night).hints_about(alp), now.sitting(night).hints_about(alp))
  after == before
    or (after > before and any play in plays {
      play is :hint(number, about, earlier)
        and number == night
        and about == alp
        and after <= earlier + 1
    })
}

spec fn keeps_guesses(was: Sitting, now: Sitting) -> Bool {
  every guess: Guess {
    guess.call > was.calls.size or now.sent().has(guess) == was.sent().has(guess)
  }
}

pub fn Backlog.new(take saved: Diary) -> Backlog { Backlog { saved, plays: [], diary: saved } }

pub fn Backlog.add(edit self, play: Play) {
  claim @plays == old @plays + [play] and @saved == old @saved

  @plays.push(play)
  apply(edit @diary, play)
}

// Takes in what other tabs have saved since. It comes first, and this tab's play follows.
pub fn Backlog.follow(edit self, take newest: Diary) {
  claim @plays == old @plays and @saved == newest

  has_later_call = newest.call_count() > @saved.call_count()
  last_played = if has_later_call { newest.last_played } else { @diary.last_played }
  var merged = copy newest
  for done, play in @plays {
    invariant every night: EveningNumber {
      merged.sitting(night).calls == newest.sitting(night).calls + calls_on(night, @plays[..done])
    }

    invariant every night: EveningNumber {
      every alp: Alp { has_hints_asked(merged, newest, @plays, night, alp) }
    }

    invariant every night: EveningNumber {
      keeps_guesses(newest.sitting(night), merged.sitting(night))
    }

    apply(edit merged, play)
  }

  @diary = Diary.of(last_played, merged.sittings)
  @saved = newest
}

fn apply(edit played: Diary, play: Play) {
  match play {
    :call(number, phrase, guesses) => played.add_call(number, phrase, guesses)
    :hint(number, about, earlier) => if played.sitting(number).hints_about(about) <= earlier {
      played.add_hint(number, about)
    }
  }
}
