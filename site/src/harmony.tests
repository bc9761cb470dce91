import test_tabs { BoundingBox, BrowserTab, css, open_tab, wait }
import ./evening { Evening }
import ./notation { written }
import ./playing { Silence, lit_peaks, send, send_and_skip }
import ./pointing { is_inside }
import ./speaker { Speaker }

with test_tabs, Speaker = Silence {}

test "the evening is won when the last peak lights, and all is then revealed" {
  tab = open_tab("/")
  send(tab, "4 10 8--")
  wait(5.3s)
  expect not tab.is_visible("You lit the whole range") and tab.count(css(".waves")) == 0
  expect not tab.has_text(css(".about"), "Wants")
  wait(0.3s)
  expect tab.is_visible("You lit the whole range") and tab.count(css(".waves path")) == 3
  expect lit_peaks(tab) == [:vreni, :ueli, :ladina]
  expect tab.is_visible("In 1 call and with no hints, before nightfall.")
  expect tab.texts(css(".hidden-phrase text")) == ["5", "12", "10", "6"]
  expect tab.texts(css(".about")) == [
    "Wants a leap of 5 rungs or more",
    "Wants a last note of 3 beats or more",
    "Wants an arch: only up, and then only down",
  ]
}

test "the hidden phrase wins, and playing on changes the peaks but not the outcome" {
  tab = open_tab("/")
  send_and_skip(tab, "4 4 4")
  tab.click("Hint about Vreni")
  send_and_skip(tab, "5-- 12--- 10 6--")
  send_and_skip(tab, "4 5 6--")
  expect lit_peaks(tab) == [:ueli] and tab.count(css(".waves")) == 0
  expect tab.is_visible("In 2 calls and with 1 hint, before nightfall.")
}

test "night falls with the eighth call, and the evening can still be won" {
  set_time_limit(120s)
  (misses, words) = each(
    (6, "In 7 calls and with no hints, before nightfall."),
    (7, "In 8 calls and with no hints, by starlight."),
  )
  tab = open_tab("/")
  tab.set_frame_rate(4)
  for _ in 0..misses { send_and_skip(tab, "4 4 4") }
  send_and_skip(tab, "4 10 8--")
  expect tab.is_visible(words)
}

fn signs_of_a_win(tab: BrowserTab) -> List<Bool> {
  [
    tab.count(css(".peak:not(.lit)")) == 0,
    tab.count(css(".outcome")) == 1,
    tab.count(css(".waves")) == 1,
    tab.count(css(".stars, .naming")) > 0,
    tab.has_text(css(".about"), "Wants"),
    tab.count(css(".evenings .won[aria-current=true]")) == 1,
    tab.name_of(css(".evenings [aria-current=true]")).ends_with(", lit"),
  ]
}

test "every sign of a win comes when the call reaches the farthest herder, and none sooner" {
  set_time_limit(120s)
  (night, call, arrival) = each(
    (1, "4 10 8--", 1800ms + 3644ms),
    (2, "12 4 5--", 1800ms + 5102ms),
    (3, "4 11 5", 1080ms + 6559ms),
  )
  tab = open_tab("/?evening={night}")
  tab.set_frame_rate(20)
  send(tab, call)
  tab.click("Evening {night}")
  for second in 0..=9 {
    expect signs_of_a_win(tab) == List.filled(7, 1s * second >= arrival)
    wait(1s)
  }
}

// Names each thing in the valley that the outcome or the header covers.
fn collisions(tab: BrowserTab, has_skipped: Bool = false) -> List<Text> {
  var found = List<Text>()
  for cover in [".outcome, .outcome h2", "h1, .aim, main > header button"] {
    boxes = tab.bounding_boxes(css(cover))
    for part in [".pasture > svg", ".pasture > span", ".beacon", ".skip"] {
      if has_skipped and part == ".skip" { continue }
      for index, box in tab.bounding_boxes(css(part)) {
        // A fire flickers up by an eighth of its height.
        reach = if part == ".beacon" { box.height / 8.0 } else { 0.0 }
        tallest = BoundingBox { ..box, y: box.y - reach, height: box.height + reach }
        if boxes.any(other => other.overlaps(tallest)) { found.push("{cover} on {part} {index}") }
      }
    }
  }

  found
}

// The answers are still sounding, so Skip ahead is there too.
fn open_won(night: Int, call: Str) -> BrowserTab {
  tab = open_tab("/?evening={night}")
  tab.set_reduced_motion(true)
  tab.set_frame_rate(1)
  send(tab, call)
  wait(12s)
  tab
}

test "a win on a laptop or a phone covers no herder, name or fire" {
  set_time_limit(120s)
  tab = open_won(3, "4 11 5")
  for (width, height) in [(1366, 650), (1000, 620), (1280, 800), (390, 800)] {
    tab.resize(width, height)
    expect tab.texts(css(".pasture > span")) == ["Vreni", "Ueli", "Ladina", "Sepp", "Odile"]
    expect (width, collisions(tab)) == (width, [])
  }
}

test "the outcome with its stars covers nothing either, after four misses" {
  set_time_limit(120s)
  tab = open_tab("/?evening=17")
  tab.set_reduced_motion(true)
  tab.set_frame_rate(1)
  for call in List.filled(4, "4 4 4") + ["12 6 5 4"] { send_and_skip(tab, call) }
  for (width, height) in [(1280, 800), (390, 800), (1366, 650), (1000, 620)] {
    tab.resize(width, height)
    expect tab.count(css(".stars li")) == 3
      and (width, collisions(tab, has_skipped: true)) == (width, [])
  }
}

// The first two evenings space their herders differently, and no summit is higher than the 54th's.
// The widths include both sides of each change in the layout.
test "nothing in the valley is covered, whatever the window's size and the evening's mountains" {
  set_time_limit(480s)
  night = each(1, 2, 54)
  tab = open_won(night, written(Evening(night).hidden))
  for width in [320, 390, 768, 769, 880, 992, 993, 1100, 1280, 1366, 1600, 1920, 2560] {
    for height in [400, 720, 800, 1200] {
      tab.resize(width, height)
      expect (width, height, collisions(tab)) == (width, height, [])
    }
  }
}

test "the outcome lies in the valley, but on a narrow screen all but its heading is below the ladder" {
  set_time_limit(120s)
  tab = open_won(17, "12 6 5 4")
  for (width, is_narrow) in [(390, true), (992, true), (993, false)] {
    tab.resize(width, 800)
    valley = tab.bounding_box(css(".valley"))
    button = tab.bounding_box("Call across the valley")
    vreni = tab.bounding_box(css(".entry.alp-vreni"))
    expect is_inside(tab.bounding_box(css("h2", text: "You lit the whole range")), valley)
    for box in [tab.bounding_box(css(".outcome .stars")), tab.bounding_box("Next evening")] {
      if is_narrow {
        expect box.y >= button.y + button.height and box.y + box.height <= vreni.y
      } else {
        expect is_inside(box, valley)
      }
    }
  }
}
