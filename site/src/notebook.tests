import test_tabs { css, open_tab, wait }
import ./notation { notes }
import ./playing { Silence, answer_counts, on_ladder, send, send_and_skip }
import ./speaker { Speaker }

with test_tabs, Speaker = Silence {}

test "verdicts and answers are noted only once they arrive" {
  tab = open_tab("/")
  expect tab.texts(css(".verdict")) == [] and answer_counts(tab) == [0, 0, 0]
  send(tab, "4 10 8")
  wait(3.5s)
  expect tab.texts(css(".verdict")) == ["lit", "unmoved", "listening…"]
  expect answer_counts(tab) == [1, 0, 0]
  expect tab.texts(css(".progress")) == ["Your call is crossing the valley…"]
  wait(5s)
  expect tab.texts(css(".verdict")) == ["lit", "unmoved", "lit"]
  expect answer_counts(tab) == [1, 1, 1]
  expect tab.texts(css(".progress")) == ["2 of 3 peaks lit"]
}

test "each miss earns another answer, up to four" {
  tab = open_tab("/")
  for expected in [1, 2, 3, 4, 4] {
    send_and_skip(tab, "4 4 4")
    expect answer_counts(tab) == [expected, expected, expected]
  }
}

test "an answer is sketched with its own pitches and lengths" {
  tab = open_tab("/")
  send_and_skip(tab, "4 4 4")
  expect tab.texts(css(".alp-ueli .tile text")) == ["5", "6", "7", "8", "9"]

  // The third note is harmonic 7. It starts after three beats, and lasts for four.
  third = css(".alp-ueli .tile rect:nth-of-type(3)")
  expect ["x", "y", "width"].map(name => tab.attribute(third, name)) == ["31", "36", "38"]
}

test "an answer can be heard again and traced, and the player's notes are left alone" {
  tab = open_tab("/")
  send_and_skip(tab, "4 4 4")
  tab.click("Ladina’s answer 1")
  heard = Speaker.play.calls.last() else panic("nothing was played")
  expect heard.args.tones.map(tone => tone.harmonic) == [9, 12, 10, 6]
  expect tab.texts(css(".traced")) == ["9", "12", "10", "6"]
  expect on_ladder(tab) == "4, 4, 4"
  tab.click("Clear")
  expect tab.count(css(".traced")) == 0
}

test "a first hint names the feature, and a second spells out the taste" {
  tab = open_tab("/")
  send_and_skip(tab, "4 4 4")
  tab.click("Hint about Ueli")
  expect tab.texts(css(".about"))
    == ["Gemsstock, 250 m away", "Listens to how a call ends", "Piz Alv, 1,250 m away"]
  tab.click("Reveal Ueli’s taste")
  expect tab.texts(css(".alp-ueli .about")) == ["Wants a last note of 3 beats or more"]
  expect tab.texts(css(".hint")) == ["Hint", "Hint"]
}

test "hints are offered once the first call is sent, whether it will win or miss" {
  tab = open_tab("/")
  expect tab.texts(css(".hint")) == []
  send(tab, each("4 10 8--", "4 4 4"))
  expect tab.texts(css(".hint")) == ["Hint", "Hint", "Hint"]
}

test "a double click doesn't give a taste away" {
  tab = open_tab("/")
  send_and_skip(tab, "4 4 4")
  tab.double_click("Hint about Ueli")
  expect tab.texts(css(".alp-ueli .about")) == ["Listens to how a call ends"]
}

test "a traced note is drawn on its own rung and beats" {
  tab = open_tab("/")
  send_and_skip(tab, "4 4 4")
  tab.click("Ladina’s answer 1")
  expect tab.attribute(css(".traced", text: "10"), "style") == "grid-area: 3 / 9 / auto / span 3;"
}

test "a winning call neither adds an answer nor hides one" {
  tab = open_tab("/")
  send_and_skip(tab, "4 4 4")
  send(tab, "4 10 8--")
  expect answer_counts(tab) == [1, 1, 1]
  tab.click("Skip ahead")
  expect answer_counts(tab) == [1, 1, 1]
}

test "each of five herders has their own hints, and their own answer to hear again" {
  tab = open_tab("/?evening=3")
  send_and_skip(tab, "9 9 9")
  names = ["Vreni", "Ueli", "Ladina", "Sepp", "Odile"]
  for name in names { tab.click("Hint about {name}") }
  expect tab.texts(css(".about")) == [
    "Listens to the rhythm",
    "Listens to how a call begins",
    "Listens to how far each note is from the next",
    "Listens to how a call ends",
    "Listens to the shape of the whole call",
  ]

  for name in names { tab.click("Reveal {name}’s taste") }
  expect tab.texts(css(".about")) == [
    "Wants three 1-beat notes in a row",
    "Wants a start on 4 or 5",
    "Wants a leap of 5 rungs or more",
    "Wants an ending on 4 or 5",
    "Wants an arch: only up, and then only down",
  ]

  answers = ["5 8 10 8-- 6", "4 5 6--- 6", "10--- 6 10 5--- 8", "8 10--- 6--- 4", "7- 11 9--- 6"]
  for i, name in names {
    tab.click("{name}’s answer 1")
    heard = Speaker.play.calls.last() else panic("nothing was played")
    expect heard.args.tones.map(tone => (tone.harmonic, tone.length))
      == notes(answers[i]).map(note => (note.harmonic, 360 * note.beats))
  }
}
