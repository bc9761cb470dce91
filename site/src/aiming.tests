// A press takes no hint, and adds or changes no note, that the player didn't aim at.
import test_tabs { BrowserTab, css, open_blank_tab }
import ./evening { Alp }
import ./playing { Silence, guess, send_and_skip }
import ./speaker { Speaker }

with test_tabs, Speaker = Silence {}

fn open_by_touch(night: Int, width: Int, height: Int) -> BrowserTab {
  tab = open_blank_tab()
  tab.add_touch_screen()
  tab.resize(width, height)
  tab.visit("/?evening={night}")
  tab.set_reduced_motion(true)
  tab.set_frame_rate(2)
  tab
}

// Taps this many pixels right of an element's middle, and below it.
fn tap_off_middle(tab: BrowserTab, target: Str, right: F64, down: F64) {
  box = tab.bounding_box(target)
  tab.finger_down(target, box.width / 2.0 + right, box.height / 2.0 + down)
  tab.finger_up()
}

test "a tap on met or unmet takes no hint" {
  set_time_limit(240s)
  tab = open_by_touch(17, each(360, 390, 430, 768), 800)
  send_and_skip(tab, "4 10 8")
  for alp in Alp.all { guess(tab, alp.herder, :bowl) }
  for alp in Alp.all {
    for down in [0.0, -3.0] {
      tap_off_middle(tab, css(".alp-{alp.name} .check"), 0.0, down)
    }
  }

  expect tab.texts(css(".hint")) == List.filled(5, "Hint")
  send_and_skip(tab, "12 6 5 4")
  expect tab.count(css(".outcome .earned")) == 2
}

test "a tap on Hint takes it" {
  tab = open_by_touch(17, 390, 800)
  send_and_skip(tab, "4 10 8")
  tab.tap("Hint about Vreni")
  expect tab.texts(css(".alp-vreni .about")) == ["Listens to how a call begins"]
}
