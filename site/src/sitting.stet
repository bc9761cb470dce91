// What the player has done on one evening. Everything else is worked out from this.
import json { Json }
import ./evening { Alp, Evening, Herder }
import ./exchange { Exchange }
import ./horn { Phrase }
import ./repertoire
import ./taste { Taste }

// Each call takes some of the daylight, though play goes on after dark.
pub const calls_of_daylight = 8

// A guess that went with a call. Calls are numbered from 1.
pub data Guess { call: Int, alp: Alp, taste: Taste }

pub Guess is Json

// A herder is listed once for each hint that was taken about them. The guesses are none until one
// is sent, so that an evening without any is saved as it always was.
pub data Sitting { calls: List<Phrase> = [], hints: List<Alp> = [], guesses: List<Guess>? = none }
  where guesses is none or (guesses is some(sent) and are_in_order(sent, calls.size))

pub Sitting is Json

// Every guess went with a call that was made, and no call has two for one herder.
fn are_in_order(sent: [Guess], calls: Int) -> Bool {
  for index, guess in sent {
    if not (1 <= guess.call <= calls) { return false }
    if index > 0 and not sent[index - 1].is_before(guess) { return false }
  }

  true
}

fn Guess.is_before(self, other: Guess) -> Bool {
  @call < other.call or (@call == other.call and Int(@alp) < Int(other.alp))
}

pub fn Sitting.sent(self) -> [Guess] {
  if @guesses is some(sent) { sent } else { [] }
}

pub fn Sitting.add_call(edit self, call: Phrase, standing: Map<Alp, Taste>) {
  number = @calls.size + 1
  var sent: List<Guess> = @sent()
  for alp in Alp.all {
    if standing.get(alp) is some(liking) { sent.push(Guess { call: number, alp, taste: liking }) }
  }

  @calls.push(call)
  if not sent.is_empty() { @guesses = sent }
}

pub fn Sitting.hints_about(self, about: Alp) -> Size { @hints.count(alp => alp == about) }

pub type Insight = nothing | feature | taste

pub fn Sitting.insight(self, about: Alp) -> Insight {
  match @hints_about(about) {
    0 => :nothing
    1 => :feature
    else => :taste
  }
}

pub type Naming = right | wrong | missing

// How the guess that went with this call compares with the herder's taste.
pub fn Sitting.naming(self, call: Int, herder: Herder) -> Naming {
  claim (result == :right) == @sent().has(Guess { call, alp: herder.alp, taste: herder.taste })
  claim (result == :missing)
    == every guess in @sent() { guess.call != call or guess.alp != herder.alp }

  guess = @sent().first_where(it => it.call == call and it.alp == herder.alp) else return :missing
  if guess.taste == herder.taste { :right } else { :wrong }
}

pub data Triumph { calls: Int, hints: Int, has_named_all: Bool }

pub fn Triumph.is_by_daylight(self) -> Bool { @calls < calls_of_daylight }

pub table Star | title: Str {
  daylight     | "before nightfall"
  unaided      | "no hints"
  naming       | "every taste named"
}

pub fn Triumph.earns(self, star: Star) -> Bool {
  claim if star == :daylight { result == (@calls <= 7) }
  claim if star == :unaided { result == (@hints == 0) }
  claim if star == :naming { result == @has_named_all }

  match star {
    :daylight => @is_by_daylight()
    :unaided => @hints == 0
    :naming => @has_named_all
  }
}

pub fn Triumph.stars(self) -> Int { Star.all.count(star => @earns(star)) }

// What it took to light the range for the first time.
pub fn Sitting.triumph(self, tonight: Evening) -> Triumph? {
  claim (result is not none) == any call in @calls { tonight.is_won_by(call) }
  claim if result is some(won) {
    1 <= won.calls <= @calls.size
      and won.hints == @hints.size
      and tonight.is_won_by(@calls[won.calls - 1])
      and every earlier in @calls[..won.calls - 1] { not tonight.is_won_by(earlier) }
  }

  claim if result is some(won) {
    won.has_named_all == every herder in tonight.herders {
      @sent().has(Guess { call: won.calls, alp: herder.alp, taste: herder.taste })
    }
  }

  first_win = try @calls.find_where(call => tonight.is_won_by(call))
  has_named_all = tonight.herders.all(herder => @naming(first_win + 1, herder) == :right)
  Triumph { calls: first_win + 1, hints: @hints.size, has_named_all }
}

pub fn Sitting.misses(self, tonight: Evening) -> Int {
  @calls.count(call => not tonight.is_won_by(call))
}

pub fn Sitting.latest_exchange(self, tonight: Evening) -> Exchange? {
  claim (result is none) == @calls.is_empty()
  claim if result is some(latest) { latest.call == @calls.last() and latest.tonight == tonight }

  // The first miss is answered by each herder's first clue, and the fifth by that one again.
  claim if result is some(latest) and not tonight.is_won_by(latest.call) {
    every place in 0..tonight.herders.size {
      latest.replies[place].answer
        == repertoire.answers_of(tonight.herders[place], tonight)[(@misses(tonight) - 1) % 4]
    }
  }

  call = try @calls.last()
  earlier_misses = @calls[..@calls.size - 1].count(earlier => not tonight.is_won_by(earlier))
  Exchange(tonight, call, earlier_misses)
}

// An exchange holds every verdict, every answer and when each arrives.
pub proof fn guesses_change_no_reply(one: Sitting, other: Sitting, tonight: Evening) {
  require one.calls == other.calls
  claim one.latest_exchange(tonight) == other.latest_exchange(tonight)
}
