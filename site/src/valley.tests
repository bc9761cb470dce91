import test_tabs { BrowserTab, css, open_tab, wait }
import ./playing { Silence, blow, lit_peaks, send, send_and_skip }
import ./speaker { Speaker }

with test_tabs, Speaker = Silence {}

fn shadow_line(tab: BrowserTab) -> F64? { tab.attribute(css("#alpenglow"), "y2")?.to_float() }

test "a call needs three notes" {
  tab = open_tab("/")
  blow(tab, "4 5")
  expect tab.is_disabled("Call across the valley")
  blow(tab, "6")
  expect tab.is_enabled("Call across the valley")
}

// The call ends at 1.08 s. It reaches Vreni at 1.81 s, Ueli at 3.27 s and Ladina at 4.72 s.
test "a peak lights when the call arrives, and the answer comes back later" {
  set_time_limit(120s)
  tab = open_tab("/")
  send(tab, "4 10 8")
  wait(1.7s)
  expect lit_peaks(tab) == []
  wait(0.3s)
  expect lit_peaks(tab) == [:vreni] and tab.count(css(".bubble")) == 0
  wait(0.7s)
  expect tab.texts(css(".alp-vreni .bubble text")) == ["4"]
  wait(1.8s)
  expect tab.texts(css(".alp-vreni .bubble text")) == ["4", "8", "6"]
  expect lit_peaks(tab) == [:vreni]
  wait(0.4s)
  expect lit_peaks(tab) == [:vreni, :ladina]
  wait(10s)
  expect lit_peaks(tab) == [:vreni, :ladina] and tab.count(css(".beacon")) == 2
  expect tab.count(css(".bubble")) == 0 and not tab.is_visible("Skip ahead")
}

test "the peaks follow the latest call alone, even if it cuts the last answer short" {
  set_time_limit(120s)
  tab = open_tab("/")
  tab.set_frame_rate(4)
  send(tab, "4 10 8")

  // Ladina's answer begins at 8.4 s, and lasts until 12.7 s.
  wait(9s)
  expect lit_peaks(tab) == [:vreni, :ladina] and tab.count(css(".alp-ladina .bubble")) == 1
  send(tab, "4 5 6--")
  expect lit_peaks(tab) == []
  wait(6s)
  expect lit_peaks(tab) == [:ueli]
}

test "the shadow climbs the peaks with each call, and a double click is one call" {
  set_time_limit(120s)
  tab = open_tab("/")
  expect shadow_line(tab) == 410.0
  send_and_skip(tab, "4 5 6")
  tab.double_click("Call across the valley")
  wait(6s)
  expect shadow_line(tab) == 332.5
}

// Reads the number from a style such as "left: 40%".
fn percent(tab: BrowserTab, selector: Str) -> F64 {
  style = tab.attribute(css(selector), "style") else panic("{selector} has no style")
  style.cut('%').0.cut(':').1?.trim().to_float() else panic("{style} has no percentage")
}

test "the playhead keeps time, and the wavefront passes a herder as they hear the call" {
  set_time_limit(120s)
  tab = open_tab("/")
  send(tab, "4- 5- 6-")
  wait(1080ms)
  expect (percent(tab, ".playhead") - 25.0).abs() < 1.0

  // The call ends 1,080 ms later, and takes 2,186 ms to reach Ueli.
  wait(3266ms)
  expect (percent(tab, ".wavefront") - percent(tab, ".pasture.alp-ueli")).abs() < 1.0
}

test "a fire burns above each pleased herder, and above no other" {
  tab = open_tab("/?evening=3")
  send_and_skip(tab, "6- 12 8")
  fires = tab.bounding_boxes(css(".beacon"))
  pleased = tab.bounding_boxes(css(".pasture.alp-ladina, .pasture.alp-odile"))
  expect fires.size == 2
  for i, fire in fires {
    expect pleased[i].x < fire.x + fire.width / 2.0 < pleased[i].x + pleased[i].width
    expect fire.y < pleased[i].y
  }
}

test "a call goes on crossing while its tab is hidden, as its sound does" {
  tab = open_tab("/")
  send(tab, "4 10 8")
  tab.hide()
  wait(4s)
  tab.show()
  wait(0.6s)
  expect lit_peaks(tab) == [:vreni]
  wait(0.2s)
  expect lit_peaks(tab) == [:vreni, :ladina]
}
