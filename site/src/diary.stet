// What's kept in the browser from one visit to the next.
import json { Json }
import ./best { Best }
import ./evening { Alp, Evening, EveningNumber }
import ./horn { Phrase }
import ./sitting { Guess, Sitting, Triumph }
import ./taste { Taste }

pub type Diary {
  pub readonly last_played: EveningNumber = 1,
  pub readonly sittings: Map<Int, Sitting> = Map(),
}
  claim every method { keeps_calls(old self, self) }
  claim every method { keeps_guesses(old self, self) }

pub Diary is Json

// No call is ever lost or changed, so an evening that's won stays won.
spec fn keeps_calls(was: Diary, now: Diary) -> Bool {
  every number, played in was.sittings {
    now.sittings.get(number) is some(kept)
      and played.calls.size <= kept.calls.size
      and kept.calls[..played.calls.size] == played.calls
  }
}

// What went with a call never changes, so no guess can be taken back, or added afterward.
spec fn keeps_guesses(was: Diary, now: Diary) -> Bool {
  every number, played in was.sittings {
    now.sittings.get(number) is some(kept) and every guess: Guess {
      guess.call > played.calls.size or kept.sent().has(guess) == played.sent().has(guess)
    }
  }
}

pub fn Diary.new() -> Diary { Diary {} }

pub fn Diary.of(last_played: EveningNumber, take sittings: Map<Int, Sitting>) -> Diary {
  Diary { last_played, sittings }
}

pub fn Diary.sitting(self, number: EveningNumber) -> Sitting {
  @sittings.get(number) else Sitting {}
}

pub fn Diary.call_count(self) -> Int { @sittings.values().sum(played => played.calls.size) }

pub fn Diary.add_call(edit self, number: EveningNumber, call: Phrase, guesses: Map<Alp, Taste>) {
  claim @sitting(number).calls == (old self).sitting(number).calls + [call]
  claim @sitting(number).hints == (old self).sitting(number).hints
  claim every guess: Guess {
    guess.call != @sitting(number).calls.size
      or @sitting(number).sent().has(guess) == (guesses.get(guess.alp) == guess.taste)
  }

  claim differs_only_on(number, self, old self)

  @sittings.get_or_insert(number, Sitting {}).add_call(call, guesses)
  @last_played = number
}

pub fn Diary.add_hint(edit self, number: EveningNumber, about: Alp) {
  claim @sitting(number).hints == (old self).sitting(number).hints + [about]
  claim @sitting(number).calls == (old self).sitting(number).calls
  claim differs_only_on(number, self, old self)

  @sittings.get_or_insert(number, Sitting {}).hints.push(about)
}

spec fn differs_only_on(number: EveningNumber, now: Diary, was: Diary) -> Bool {
  every other: Int {
    other == number or now.sittings.get(other) == was.sittings.get(other)
  }
}

pub fn Diary.triumph(self, number: EveningNumber) -> Triumph? {
  claim (result is not none)
    == any call in @sitting(number).calls { Evening(number).is_won_by(call) }

  played = try @sittings.get(number)
  played.triumph(Evening(number))
}

pub fn Diary.best(self, number: EveningNumber) -> Best? {
  claim best.is_true_to(result, @sitting(number).calls, Evening(number))

  played = try @sittings.get(number)
  best.among(played.calls, Evening(number))
}
