// The state of the evening, and the clock that carries a call across the valley.
import ./evening { Alp, Evening }
import ./horn { Phrase }
import ./score
import ./sitting { Sitting }
import ./speaker { Speaker }
import ./exchange

// By this time, the last answer to any call has died away.
const long_after = 60_000

pub live tonight = Evening(1)
pub var so_far = Sitting {}
pub live latest = @so_far.latest_exchange(@tonight)

// This counts milliseconds since the latest call began.
pub var now = long_after

pub live lit: List<Alp> = @latest?.lit_alps(@now) else []
pub live is_blowing = @latest is some(latest) and @now < exchange.length_ms(latest.call)
pub live is_echoing = carry.running

// The shadow takes five seconds to climb after each call.
pub live dusk = {
  still_to_climb = 1.0 - F64(min(@now / 100, 50)) / 50.0
  min((F64(@so_far.calls.size) - still_to_climb) / F64(sitting.calls_of_daylight), 1.0)
}

pub fn send(call: Phrase) {
  // Pressing twice shouldn't spend two calls' worth of daylight.
  if @is_blowing and @so_far.calls.last() == call { return }
  @so_far.calls.push(call)
  carry()
}

action carry() {
  restart if running

  crossing = @latest else return
  Speaker.play(:valley, score.of_exchange(crossing))
  end = crossing.ends_at()
  began = Clock.monotonic()
  @now = 0
  while @now < end {
    _ = await Window.next_frame()
    @now = (Clock.monotonic() - began).ms()
  }

  @now = long_after
}

// Jumps to when every answer has been heard.
pub fn settle() {
  carry.stop()
  Speaker.play(:valley, [])
  @now = long_after
}
