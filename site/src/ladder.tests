import test_tabs { BrowserTab, css, open_blank_tab, open_tab, wait }
import ./playing { Silence, blow, on_ladder }
import ./pointing { spot_of }
import ./speaker { Speaker }

with test_tabs, Speaker = Silence {}

fn point_at(tab: BrowserTab, beat: Int, harmonic: Int) {
  (x, y) = spot_of(tab, beat, harmonic)
  tab.point_at(css("main"), x, y)
}

fn drag_across(tab: BrowserTab, from: (Int, Int), to: (Int, Int)) {
  point_at(tab, from.0, from.1)
  tab.pointer_down()
  point_at(tab, to.0, to.1)
  tab.pointer_up()
}

test "a note is as long as it's held, until the breath runs out" {
  tab = open_tab("/")
  blow(tab, "4 8--")
  expect tab.texts(css(".breath")) == ["Add 1 more note to make a call"]
  blow(tab, "6---")
  expect tab.texts(css(".breath")) == ["4 beats of breath left"]
  blow(tab, "5- 7--- 9")
  expect on_ladder(tab) == "4, 8 for 3 beats, 6 for 4 beats, 5 for 2 beats, 7 for 2 beats"
  expect tab.has_text(css(".breath"), "Out of breath")
}

test "notes can be removed one at a time, or all together" {
  tab = open_tab("/")
  blow(tab, "4 5 6")
  tab.click("Remove note")
  expect on_ladder(tab) == "4, 5"
  tab.click("Clear")
  expect on_ladder(tab) == "" and tab.is_disabled("Remove note")
}

test "a pad adds one note, whether it's clicked or pressed from the keyboard" {
  tab = open_tab("/")
  tab.click("Blow harmonic 7")
  tab.press_in("Blow harmonic 9", "enter")
  wait(2s)
  expect on_ladder(tab) == "7, 9"
}

test "notes are placed, moved and stretched on the ladder, and drawn where they belong" {
  tab = open_tab("/")
  drag_across(tab, (1, 4), (1, 4))
  drag_across(tab, (6, 12), (8, 12))
  drag_across(tab, (9, 6), (9, 6))
  expect on_ladder(tab) == "4, 12 for 3 beats, 6"
  drag_across(tab, (1, 7), (1, 7))
  drag_across(tab, (4, 12), (3, 10))
  point_at(tab, 8, 5)
  expect on_ladder(tab) == "7, 10 for 2 beats, 6"

  roll = tab.bounding_box(css(".roll"))
  bar = tab.bounding_box(css(".bar", text: "10"))
  expect ((bar.x - roll.x) / roll.width * 12.0).round() == 1.0
  expect (bar.width / roll.width * 12.0).round() == 2.0
  expect ((bar.y - roll.y) / roll.height * 9.0).round() == 2.0
}

test "a note stops growing when its touch is interrupted" {
  tab = open_blank_tab()
  tab.add_touch_screen()
  tab.visit("/")
  tab.tap("Blow harmonic 5")
  tab.finger_down("Blow harmonic 8", 5.0, 5.0)
  wait(400ms)
  tab.cancel_touch()
  wait(2s)
  expect on_ladder(tab) == "5, 8 for 2 beats"
}

test "every pad and every rung blows the harmonic that's written beside it" {
  set_time_limit(120s)
  tab = open_tab("/")
  for harmonic in 4..=12 {
    tab.click("Blow harmonic {harmonic}")
    expect Speaker.play.calls.last()?.args.tones[0].harmonic == harmonic
  }

  expect on_ladder(tab) == "4, 5, 6, 7, 8, 9, 10, 11, 12"
  for beat in 1..=9 { drag_across(tab, (beat, 13 - beat), (beat, 13 - beat)) }
  expect on_ladder(tab) == "12, 11, 10, 9, 8, 7, 6, 5, 4"
  expect tab.texts(css(".pad b")).join(", ") == on_ladder(tab)
  expect tab.texts(css(".pad .letter")).join("") == "LKJHGFDSA"
  pads = tab.bounding_boxes(css(".pad"))
  for i, bar in tab.bounding_boxes(css(".bar")) {
    expect pads[i].y < bar.y + bar.height / 2.0 < pads[i].y + pads[i].height
  }
}

test "a drag goes on outside the ladder, can be taken back, and ends where it's let go" {
  set_time_limit(120s)
  tab = open_tab("/?evening=17")
  tab.resize(1280, 800)
  blow(tab, "4 6 8")
  outside = tab.bounding_box(css(".roll")).width + 100.0
  point_at(tab, 2, 6)
  tab.pointer_down()
  tab.point_at(css(".roll"), outside, -100.0)
  expect on_ladder(tab) == "4, 12 for 4 beats, 8"
  point_at(tab, 2, 6)
  expect on_ladder(tab) == "4, 6, 8"
  tab.point_at(css(".roll"), outside, -100.0)
  tab.pointer_up()
  point_at(tab, 2, 5)
  expect on_ladder(tab) == "4, 12 for 4 beats, 8"
}
