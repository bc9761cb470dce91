// The state of the call that's being shaped, and of the key or the finger that's shaping it.
import ./draft { Draft }
import ./exchange
import ./horn { Beats, Harmonic, Note }
import ./score
import ./speaker { Speaker }

// What's holding a note. Only the latest one counts, so letting go of an earlier one does nothing.
pub type Grip = key(Text) | pointer(Int)

pub var call = Draft()
pub var grip: Grip? = none

// Adds a note, which grows for as long as it's held.
pub fn blow(harmonic: Harmonic, held_by: Grip?) {
  let_go()
  if not @call.add(harmonic) { return }
  @grip = held_by
  sound(harmonic)
  if held_by is not none { swell() }
}

// A note that nothing is holding has to end by itself.
fn sound(harmonic: Harmonic) {
  beats: Beats = if @grip is none { 1 } else { horn.longest_note }
  Speaker.play(:nearby, score.of_notes([Note { harmonic, beats }]))
}

action swell() {
  restart if running

  for beats in 2..=horn.longest_note {
    await sleep(Duration.from_ms(exchange.beat_ms))
    @call.resize(beats)
  }
}

// Takes hold of a note that's already in the call.
pub fn grab(index: Int, harmonic: Harmonic, held_by: Grip) {
  choose(index)
  @call.retune(harmonic)
  @grip = held_by
  sound(harmonic)
}

pub fn release(held_by: Grip) {
  if @grip == held_by { let_go() }
}

pub fn let_go() {
  if @grip is none { return }
  swell.stop()
  @grip = none
  Speaker.release(:nearby)
}

// A key that's let go in another window is never reported.
task let_go_on_leaving {
  loop {
    await Window.wait_for(["blur"])
    let_go()
  }
}

pub fn choose(index: Int) {
  let_go()
  @call.choose(index)
}

pub fn retune(harmonic: Harmonic) {
  note = @call.chosen() else return
  if note.harmonic == harmonic { return }
  @call.retune(harmonic)
  sound(harmonic)
}

pub fn resize(beats: Int) {
  swell.stop()
  @call.resize(beats)
}

pub fn remove_note() {
  let_go()
  @call.remove()
}

pub fn start_from(take start: Draft) {
  let_go()
  @call = start
}
