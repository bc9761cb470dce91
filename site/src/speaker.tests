import test_tabs { open_tab }
import ./evening { Alp }
import ./playing { Silence, send, send_and_skip }

with test_tabs, Speaker = Silence {}

fn playing_on(channel: Channel) -> List<Tone> {
  latest = Speaker.play.calls.last_where(call => call.args.channel == channel) else return []
  latest.args.tones
}

test "the horn sounds while a note is held" {
  tab = open_tab("/")
  tab.hover("Blow harmonic 7")
  tab.pointer_down()
  expect playing_on(:nearby).map(tone => tone.harmonic) == [7]
  expect Speaker.release.calls.size == 0
  tab.pointer_up()
  expect Speaker.release.calls.size == 1
}

test "a call is heard as it was shaped, and each answer after its own delay" {
  tab = open_tab("/")
  send(tab, "4 10- 8")
  tones = playing_on(:valley)
  own = tones.filter(tone => tone.from is none)
  expect own.map(tone => (tone.harmonic, tone.starts_at, tone.length))
    == [(4, 0, 360), (10, 360, 720), (8, 1080, 360)]

  // Sound takes 4,372 ms to go the 750 meters to Ueli and back.
  from_ueli = tones.filter(tone => tone.from == :ueli)
  expect from_ueli.map(tone => tone.harmonic) == [5, 6, 7, 8, 9]
  expect from_ueli[0].starts_at == 1440 + 4372
  tab.click("Skip ahead")
  expect playing_on(:valley) == []
}

// When a herder begins, and what they play.
fn heard_from(alp: Alp) -> (Int, Text) {
  tones = playing_on(:valley).filter(tone => tone.from == alp)
  notes = tones.map(tone => "{tone.harmonic}{"-".repeat(tone.length / 360 - 1)}")
  (tones[0].starts_at, notes.join(" "))
}

test "each of five herders plays their own next answer, when sound has gone there and back" {
  tab = open_tab("/?evening=3")
  send_and_skip(tab, "9 9 9")
  send(tab, "7 7 7")
  expect Alp.all.map(heard_from) == [
    (1080 + 1456, "10 6 4 5 7---"),
    (1080 + 4372, "5 8 12 10 6 4-"),
    (1080 + 7288, "4 10- 8 6---"),
    (1080 + 10_204, "12-- 10- 8 7 5"),
    (1080 + 13_118, "9 12--- 10--- 7 5"),
  ]
}

test "a retuned note is heard at its new pitch" {
  tab = open_tab("/")
  tab.press("a")
  tab.press("up")
  expect playing_on(:nearby) == [Tone { harmonic: 5, starts_at: 0, length: 360 }]
}

test "the hidden phrase can be heard once the evening is won" {
  tab = open_tab("/")
  send_and_skip(tab, "4 10 8--")
  tab.click("Hear the hidden phrase")
  expect playing_on(:nearby).map(tone => tone.harmonic) == [5, 12, 10, 6]
}
