// One call across the valley, and all that comes of it. Sound takes its time to cross, so a herder
// lights a peak some while after the call ends, and the answer takes as long again to come back.
import ./evening { Alp, Evening, Herder }
import ./horn { Phrase }
import ./repertoire

// Times are in milliseconds, from the first note of the call.
pub const beat_ms = 360
const chord_ms = 4000

// By this time, the last answer to any call has died away.
pub const long_after = 60_000

const sound_meters_a_second = 343

pub data Reply { alp: Alp, is_pleased: Bool, heard_at: Int, answer: Phrase, answered_at: Int }

pub type Exchange {
  pub readonly tonight: Evening,
  pub readonly call: Phrase,
  pub readonly replies: List<Reply>,
}
  claim @replies.size == @tonight.herders.size
  claim every i in 0..@replies.size { is_true_to(@replies[i], @tonight.herders[i], @call) }
  // A winning call is played back, and no answer to any other gives the puzzle away.
  claim every reply in @replies {
    if @tonight.is_won_by(@call) {
      reply.answer == @call
    } else {
      not @tonight.is_won_by(reply.answer)
    }
  }

spec fn is_true_to(reply: Reply, herder: Herder, call: Phrase) -> Bool {
  call_ends = horn.total_beats(call) * beat_ms
  crossing = herder.alp.meters * 1000 / 343
  reply.alp == herder.alp
    and reply.is_pleased == herder.taste.is_met_by(call)
    and herder.taste.is_met_by(reply.answer)
    and reply.heard_at == call_ends + crossing
    and reply.answered_at == call_ends + 2 * crossing
}

// Herders go through their answers in turn, one for each call that misses. A call that pleases them
// all is the one that they play back.
pub fn Exchange.new(take tonight: Evening, take call: Phrase, earlier_misses: Size) -> Exchange {
  claim result.tonight == tonight and result.call == call
  claim if not tonight.is_won_by(call) {
    every place in 0..tonight.herders.size {
      result.replies[place].answer
        == repertoire.answers_of(tonight.herders[place], tonight)[earlier_misses % 4]
    }
  }

  replies = tonight.herders.map(herder => reply_to(call, herder, tonight, earlier_misses))
  Exchange { tonight, call, replies }
}

fn reply_to(call: Phrase, herder: Herder, tonight: Evening, earlier_misses: Size) -> Reply {
  crossing = crossing_ms(herder.alp)
  turn = earlier_misses % repertoire.answer_count
  Reply {
    alp: herder.alp,
    is_pleased: herder.taste.is_met_by(call),
    heard_at: length_ms(call) + crossing,
    answer: if tonight.is_won_by(call) {
      call
    } else {
      repertoire.answers_of(herder, tonight)[turn]
    },
    answered_at: length_ms(call) + 2 * crossing,
  }
}

pub fn crossing_ms(alp: Alp) -> Int { alp.meters * 1000 / sound_meters_a_second }

pub fn length_ms(phrase: Phrase) -> Int { horn.total_beats(phrase) * beat_ms }

pub fn Reply.ends_at(self) -> Int { @answered_at + length_ms(@answer) }

// Whether the peak of tonight's herder at this place is lit.
pub fn Exchange.is_lit(self, place: Int, now: Int) -> Bool {
  require 0 <= place < @replies.size
  claim result
    == (now >= @replies[place].heard_at and @tonight.herders[place].taste.is_met_by(@call))

  reply = @replies[place]
  reply.is_pleased and now >= reply.heard_at
}

pub fn Exchange.lit_alps(self, now: Int) -> List<Alp> {
  claim every alp: Alp {
    result.has(alp) == any place in 0..@replies.size {
      @tonight.herders[place].alp == alp and @is_lit(place, now)
    }
  }

  // The page counts these, so none is listed twice.
  claim every later in 0..result.size { not result[..later].has(result[later]) }

  var alps = List<Alp>()
  for place, reply in @replies {
    if @is_lit(place, now) { alps.push(reply.alp) }
  }

  alps
}

// The herders whose answers haven't arrived yet.
pub fn Exchange.awaited_alps(self, now: Int) -> List<Alp> {
  claim every reply in @replies { result.has(reply.alp) == (now < reply.answered_at) }

  @replies.filter(reply => now < reply.answered_at).map(reply => reply.alp)
}

pub fn Exchange.reply_from(self, alp: Alp) -> Reply? {
  claim (result is none) == every herder in @tonight.herders { herder.alp != alp }
  claim every reply in @replies {
    if reply.alp == alp { result == reply }
  }

  @replies.first_where(reply => reply.alp == alp)
}

// A winning call is followed by a chord, which is held for a while after the last answer.
pub fn Exchange.ends_at(self) -> Int {
  spec answers_end = result - (if @tonight.is_won_by(@call) { 4000 } else { 0 })
  claim every reply in @replies {
    reply.answered_at + horn.total_beats(reply.answer) * beat_ms <= answers_end
  }

  claim any reply in @replies {
    reply.answered_at + horn.total_beats(reply.answer) * beat_ms == answers_end
  }

  claim result <= long_after

  @answers_end_at() + (if @tonight.is_won_by(@call) { chord_ms } else { 0 })
}

fn Exchange.answers_end_at(self) -> Int {
  @replies.map(reply => reply.ends_at()).max() else panic("an evening has herders")
}

// How far the end of the call has traveled. It's negative while the call is being blown.
pub fn Exchange.meters_crossed(self, now: Int) -> F64 {
  F64((now - length_ms(@call)) * sound_meters_a_second) / 1000.0
}

pub fn Exchange.is_heard_by_all(self, now: Int) -> Bool {
  claim result == every reply in @replies { now >= reply.heard_at }

  @replies.all(reply => now >= reply.heard_at)
}

// The valley has room for one call at a time, so the next has to wait for the last answer.
pub fn Exchange.is_awaited(self, now: Int) -> Bool {
  spec farthest = @tonight.herders[@tonight.herders.size - 1].alp
  claim result == (now < horn.total_beats(@call) * beat_ms + 2 * (farthest.meters * 1000 / 343))

  // A call that's sent afterward has nothing left to give away.
  claim result or every reply in @replies { now >= reply.heard_at and now >= reply.answered_at }

  // Skipping ahead always ends the wait.
  claim if now >= long_after { not result }

  @replies.any(reply => now < reply.answered_at)
}

pub fn Exchange.is_harmony(self, now: Int) -> Bool {
  claim result == every place in 0..@replies.size { @is_lit(place, now) }
  claim result == (@is_heard_by_all(now) and @tonight.is_won_by(@call))

  @replies.all(reply => reply.is_pleased and now >= reply.heard_at)
}

// Nobody is left at a puzzle that has no answer. The longest call has crossed after 11 seconds.
pub proof fn the_hidden_phrase_lights_the_range(exchange: Exchange, now: Int) {
  require exchange.call == exchange.tonight.hidden and now >= 11_000
  claim exchange.is_harmony(now)
}
