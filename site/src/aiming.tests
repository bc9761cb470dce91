// A press takes no hint, and adds or changes no note, that the player didn't aim at.
import test_tabs { BoundingBox, BrowserTab, css, wait }
import ./evening { Alp }
import ./playing {
  Silence, blow, clear_by_keys, guess, on_ladder, send, send_and_skip, send_and_skip_by_keys,
}
import ./pointing { open_with, spot_of }
import ./speaker { Speaker }

with test_tabs, Speaker = Silence {}

// Taps this many pixels right of an element's middle, and below it.
fn tap_off_middle(tab: BrowserTab, target: Str, right: F64, down: F64) {
  box = tab.bounding_box(target)
  tab.finger_down(target, box.width / 2.0 + right, box.height / 2.0 + down)
  tab.finger_up()
}

test "a tap on met or unmet takes no hint" {
  set_time_limit(240s)
  tab = open_with(:finger, 17, each(360, 390, 430, 768))
  send_and_skip(tab, "4 10 8")
  for alp in Alp.all { guess(tab, alp.herder, :bowl) }
  for alp in Alp.all {
    for down in [0.0, -3.0] {
      tap_off_middle(tab, css(".alp-{alp.name} .check"), 0.0, down)
    }
  }

  expect tab.texts(css(".hint")) == List.filled(5, "Hint")
  send_and_skip(tab, "12 6 5 4")
  expect tab.count(css(".outcome .earned")) == 2
}

test "a tap on Hint takes it" {
  tab = open_with(:finger, 17, 390)
  send_and_skip(tab, "4 10 8")
  tab.tap("Hint about Vreni")
  expect tab.texts(css(".alp-vreni .about")) == ["Listens to how a call begins"]
}

// The middle of a box, and of its edges, and its corners, from its own top left corner.
fn spots_in(box: BoundingBox) -> List<(F64, F64)> {
  [2.0, box.width / 2.0, box.width - 2.0].flat_map(
    x => [2.0, box.height / 2.0, box.height - 2.0].map(y => (x, y))
  )
}

// The page mustn't be scrolled. The pause keeps this from being half of a double tap.
fn tap_at(tab: BrowserTab, x: F64, y: F64) {
  tab.finger_down(css("main"), x, y)
  tab.finger_up()
  wait(1s)
}

fn tap_all_over(tab: BrowserTab, target: Str) {
  for box in tab.bounding_boxes(target) {
    for (x, y) in spots_in(box) {
      tap_at(tab, box.x + x, box.y + y)

      // A herder's name is meant to reach over the words beside it.
      if tab.count(css(".herder-card")) == 1 { tab.press("escape") }
    }
  }
}

// The window is tall enough for the whole page. Ueli's row has others above it and below it.
test "a tap on anything that isn't a control takes no hint, plays nothing and changes no note" {
  set_time_limit(240s)
  tab = open_with(:finger, 17, each(320, 768, 1180), height: 1600)
  blow(tab, "4 10")
  tap_all_over(tab, css(".breath, .panel:has(#ladder) h2, .panel .row :disabled"))
  expect on_ladder(tab) == "4, 10"

  for _ in 0..4 { send_and_skip(tab, "4 10 8") }
  guess(tab, "Vreni", :few_notes)
  guess(tab, "Ueli", :bowl)
  sounds = Speaker.play.calls.size
  tap_all_over(tab, css(".check"))
  expect Speaker.play.calls.size == sounds
  tap_all_over(tab, css(".progress, .alp-ueli .guess, .alp-ladina .about"))
  expect tab.texts(css(".hint")) == List.filled(5, "Hint") and on_ladder(tab) == "4, 10, 8"
}

test "a tap well off the middle of Hint still takes it, with a label beside it" {
  set_time_limit(240s)
  tab = open_with(:finger, 17, each(360, 1180), height: 1600)
  send_and_skip(tab, "4 10 8")
  offsets = [(-14.0, 0.0), (14.0, 0.0), (0.0, -10.0), (0.0, 8.0), (12.0, 8.0)]
  for index, alp in Alp.all {
    guess(tab, alp.herder, :few_notes)
    tap_off_middle(tab, "Hint about {alp.herder}", offsets[index].0, offsets[index].1)
  }

  expect tab.texts(css(".hint")) == List.filled(5, "Reveal")
}

test "a tap anywhere in a rung's first beat moves the first note there" {
  set_time_limit(240s)
  tab = open_with(:finger, 17, 320)
  blow(tab, "4 10")
  roll = tab.bounding_box(css(".roll"))
  cell = BoundingBox { ..roll, width: roll.width / 12.0, height: roll.height / 9.0 }
  for rung, (x, y) in spots_in(cell) {
    tap_at(tab, cell.x + x, cell.y + cell.height * F64(rung) + y)
    expect on_ladder(tab) == "{12 - rung}, 10"
  }
}

test "a first note stays on its rung, and the pad stays under the finger" {
  set_time_limit(120s)
  (width, height) = each((320, 640), (360, 740))
  tab = open_with(:finger, 17, width, height: height)
  (x, y) = spot_of(tab, 1, 8)
  tab.finger_down(css("main"), x, y)
  tab.finger_move(css("main"), x + 1.0, y)
  tab.finger_up()
  expect on_ladder(tab) == "8"
  for pause in [0s, 1s] {
    clear_by_keys(tab)
    for _ in 0..3 {
      tab.finger_down(css("main"), 30.0, y)
      tab.finger_up()
      wait(pause)
    }

    expect on_ladder(tab) == "8, 8, 8"
  }
}

test "a note that's being touched when the win shows stays as it is" {
  set_time_limit(120s)
  tab = open_with(:finger, 17, 390)
  send(tab, "12 6 5 4")
  wait(7s)
  (x, y) = spot_of(tab, 2, 6)
  tab.finger_down(css("main"), x, y)
  expect tab.count(css(".outcome")) == 0
  wait(2s)
  tab.finger_move(css("main"), x + 1.0, y)
  tab.finger_up()
  expect on_ladder(tab) == "12, 6, 5, 4" and tab.count(css(".outcome .earned")) == 2
}

// The widths include both sides of each change in the layout.
test "the ladder and its buttons never move during an evening, nor a hint during a call" {
  set_time_limit(240s)
  tab = open_with(:finger, 17, each(320, 360, 390, 576, 577, 768, 992, 993, 1280), height: 1600)
  controls = css("#ladder, .panel .row button")
  places = tab.bounding_boxes(controls)
  for _ in 0..12 {
    tab.press("a")
    expect tab.bounding_boxes(controls) == places
  }

  tab.press("enter")
  hints = tab.bounding_boxes(css(".hint"))
  for _ in 0..3 {
    wait(7s)
    expect tab.bounding_boxes(controls) == places and tab.bounding_boxes(css(".hint")) == hints
  }

  tab.press_in("Vreni’s answer 1", "enter")
  tab.press_in("Hint about Vreni", "enter")
  expect tab.bounding_boxes(controls) == places
  send_and_skip_by_keys(tab, "12 6 5 4")
  expect tab.is_visible("You lit the whole range") and tab.bounding_boxes(controls) == places
}

test "three taps on one spot of a pad blow that note, though the ladder's foot is out of sight" {
  set_time_limit(120s)
  tab = open_with(:finger, 17, 375, height: 553)
  (_, y) = spot_of(tab, 1, 11)
  for _ in 0..3 {
    page = tab.bounding_box(css("main"))
    tab.finger_down(css("main"), 30.0, y - page.y)
    tab.finger_up()
  }

  expect on_ladder(tab) == "11, 11, 11" and tab.is_focused(css("#ladder"))
}

test "a drag follows the finger alone, whatever moves the ladder meanwhile" {
  set_time_limit(120s)
  tab = open_with(:finger, 17, 768, height: 1000)
  blow(tab, "4 6 8")
  (x, y) = spot_of(tab, 2, 6)
  tab.finger_down(css("main"), x, y)
  tab.resize(each(500, 1280), 1000)
  tab.finger_move(css("main"), x + 1.0, y)
  expect on_ladder(tab) == "4, 6, 8"
  tab.finger_move(css("main"), x, y - 64.0)
  expect on_ladder(tab) == "4, 8, 8"
}
