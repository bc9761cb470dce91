// The state of the evening, and the clock that carries a call across the valley.
import router
import ./best { Best }
import ./card { Card }
import ./draft { Draft }
import ./evening { Alp, Evening, EveningNumber, Herder }
import ./exchange { long_after }
import ./horn { Phrase }
import ./saved_diary
import ./saved_ladders
import ./saved_marks
import ./score
import ./shaping
import ./sitting { Insight, Triumph }
import ./speaker { Speaker }
import ./taste { Taste }

// As the page is left, whatever is unsaved is tried in this order.
pub live penciled = saved_marks.keeper()
live played = saved_diary.keeper(on.outside_change: drop_overtaken_call())
live ladders = saved_ladders.keeper()

// This is read once, so that play in another tab can't change which evening this one shows.
var opening_number = @played.diary.last_played
live number = number_in_address() else @opening_number

pub live tonight = Evening(@number)
pub live so_far = @played.diary.sitting(@number)
pub live latest = @so_far.latest_exchange(@tonight)

// This counts milliseconds since the latest call began.
pub var now = long_after
var calls_when_sent = 0

// An answer that the player has picked out, which is traced on the ladder.
pub data Study { from: Alp, phrase: Phrase }
pub var studied: Study? = none

pub live lit: List<Alp> = @latest?.lit_alps(@now) else []
live awaited: List<Alp> = @latest?.awaited_alps(@now) else []
pub live is_blowing = @latest is some(latest) and @now < exchange.length_ms(latest.call)
pub live is_heard_by_all = @latest?.is_heard_by_all(@now) else false
pub live is_harmony = @latest?.is_harmony(@now) else false
pub live is_waiting = @latest?.is_awaited(@now) else false
pub live is_echoing = carry.running

// This leaves out a call that's still crossing, so that its verdicts aren't given away early.
pub live judged_calls: List<Phrase> = if @latest is none or @is_heard_by_all {
  @so_far.calls
} else {
  @so_far.calls[..@so_far.calls.size - 1]
}

live first_win = @so_far.triumph(@tonight)

pub live triumph: Triumph? = if @first_win is some(won) and won.calls <= @judged_calls.size {
  won
} else {
  none
}

pub fn triumph_on(which: EveningNumber) -> Triumph? {
  if which == @number { @triumph } else { @played.diary.triumph(which) }
}

pub live best_so_far: Best? = best.among(@judged_calls, @tonight)

pub fn best_on(which: EveningNumber) -> Best? {
  if which == @number { @best_so_far } else { @played.diary.best(which) }
}

// The shadow takes five seconds to climb after each call.
pub live dusk = {
  still_to_climb = 1.0 - F64(min(@now / 100, 50)) / 50.0
  min((F64(@so_far.calls.size) - still_to_climb) / F64(sitting.calls_of_daylight), 1.0)
}

fn number_in_address() -> EveningNumber? { EveningNumber.of(try router.query("evening")?.to_int()) }

pub fn go_to(other: EveningNumber) { router.push("?evening={other}") }

task begin_evening {
  restart on @number

  settle()
  stop_studying()
}

// A browser may keep a page that's left, and show it again on Back.
task settle_on_return {
  loop {
    await Window.wait_for(["pagehide"])
    await Window.wait_for(["pageshow"])
    shaping.let_go()
    settle()
  }
}

task keep_draft {
  restart on @number

  tonight_number = @number
  last_sent = @so_far.calls.last().map(call => Draft.from_phrase(call))
  var kept = @ladders.newest(tonight_number) else last_sent else Draft()
  shaping.start_from(kept)
  loop {
    await until shaping.call.notes != kept.notes
    kept = shaping.call
    @ladders.set(tonight_number, kept)
  }
}

// If another tab has called on this evening, the call that's sounding here is no longer the latest.
fn drop_overtaken_call() {
  if carry.running and @so_far.calls.size != @calls_when_sent { settle() }
}

pub fn card_of(herder: Herder) -> Card {
  Card(@tonight, herder, @so_far, is_awaited: @awaited.has(herder.alp))
}

// A win reveals every taste.
pub fn insight(about: Alp) -> Insight {
  if @triumph is none { @so_far.insight(about) } else { :taste }
}

pub fn take_hint(about: Alp) {
  earlier = @so_far.hints_about(about)
  @played.record(() => :hint(@number, about, earlier))
}

pub fn study(answer: Study) {
  @studied = answer
  Speaker.play(:nearby, score.of_notes(answer.phrase, from: answer.from))
}

pub fn play_hidden_phrase() { Speaker.play(:nearby, score.of_notes(@tonight.hidden)) }

pub fn stop_studying() {
  @studied = none
  Speaker.play(:nearby, [])
}

pub fn clear_ladder() {
  shaping.start_from(Draft())
  stop_studying()
}

// Sends the call that's on the ladder.
pub fn send() {
  call = shaping.call.phrase() else return
  if @is_waiting { return }
  shaping.let_go()
  @played.record(() => :call(@number, call, standing_guesses()))
  @calls_when_sent = @so_far.calls.size
  stop_studying()
  carry()
}

fn standing_guesses() -> Map<Alp, Taste> {
  var standing = Map<Alp, Taste>()
  for herder in @tonight.herders {
    liking = @penciled.get(@number, herder.alp).standing_guess(card_of(herder)) else continue
    standing[herder.alp] = liking
  }

  standing
}

action carry() {
  restart if running

  crossing = @latest else return
  Speaker.play(:valley, score.of_exchange(crossing))
  end = crossing.ends_at()
  began = Clock.monotonic()
  @now = 0
  while @now < end {
    _ = await Window.next_frame()
    @now = (Clock.monotonic() - began).ms()
  }

  @now = long_after
}

// Jumps to when every answer has been heard.
pub fn settle() {
  carry.stop()
  Speaker.play(:valley, [])
  @now = long_after
}
