// What's kept in the browser from one visit to the next.
import json { Json }
import ./evening { Alp, Evening, EveningNumber }
import ./horn { Phrase }
import ./sitting { Sitting }

pub data Diary { last_played: EveningNumber = 1, sittings: Map<Int, Sitting> = Map() }
pub Diary is Json

pub fn Diary.sitting(self, number: EveningNumber) -> Sitting {
  @sittings.get(number) else Sitting {}
}

pub fn Diary.add_call(edit self, number: EveningNumber, call: Phrase) {
  @sittings.get_or_insert(number, Sitting {}).calls.push(call)
  @last_played = number
}

pub fn Diary.add_hint(edit self, number: EveningNumber, about: Alp) {
  @sittings.get_or_insert(number, Sitting {}).hints.push(about)
}

pub fn Diary.is_won(self, number: EveningNumber) -> Bool {
  @sittings.get(number) is some(played) and played.triumph(Evening(number)) is not none
}
