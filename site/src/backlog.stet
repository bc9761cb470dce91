// Calls and hints that a tab hasn't been able to save, on top of the diary that is saved.
import ./diary { Diary }
import ./evening { Alp, EveningNumber }
import ./horn { Phrase }
import ./taste { Taste }

// A hint says how many the player already had about that herder, so that it can't become a later
// one.
pub type Play =
  | call(number: EveningNumber, phrase: Phrase, guesses: Map<Alp, Taste>)
  | hint(number: EveningNumber, about: Alp, earlier: Size)

pub type Backlog { pub readonly saved: Diary, plays: List<Play>, pub readonly diary: Diary }

pub fn Backlog.new(saved: Diary) -> Backlog { Backlog { saved, plays: [], diary: saved } }

pub fn Backlog.add(edit self, play: Play) {
  @plays.push(play)
  apply(edit @diary, play)
}

// Takes in what other tabs have saved since. It comes first, and this tab's play follows.
pub fn Backlog.follow(edit self, newest: Diary) {
  has_later_call = newest.call_count() > @saved.call_count()
  last_played = if has_later_call { newest.last_played } else { @diary.last_played }
  var merged = copy newest
  for play in @plays { apply(edit merged, play) }
  @diary = Diary.of(last_played, merged.sittings)
  @saved = newest
}

fn apply(edit played: Diary, play: Play) {
  match play {
    :call(number, phrase, guesses) => played.add_call(number, phrase, guesses)
    :hint(number, about, earlier) => if played.sitting(number).hints_about(about) <= earlier {
      played.add_hint(number, about)
    }
  }
}
