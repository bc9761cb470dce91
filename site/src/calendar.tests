import test_tabs { css, open_blank_tab, open_tab, wait }
import ./evening { Evening }
import ./notation { written }
import ./playing { Silence, lit_peaks, on_ladder, send, send_and_skip }
import ./speaker { Speaker }

with test_tabs, Speaker = Silence {}

test "the next evening starts afresh and in silence, and the last one stays lit" {
  tab = open_tab("/")
  send(tab, "4 10 8--")
  wait(6s)
  tab.click("Next evening")
  expect tab.is_visible("Evening 2") and tab.address() == "/?evening=2"
  expect tab.count(css(".entry")) == 4 and lit_peaks(tab) == [] and on_ladder(tab) == ""
  expect not tab.is_visible("Skip ahead")
  expect Speaker.play.calls.last_where(call => call.args.channel == :valley)?.args.tones == []
  tab.click("Evening 2")
  expect tab.texts(css(".won")) == ["1"]
  tab.click("Go to evening 1, lit")
  expect lit_peaks(tab) == [:vreni, :ueli, :ladina] and on_ladder(tab) == "4, 10, 8 for 3 beats"
}

test "coming back finds the evening as it was left, even in the middle of a call" {
  tab = open_tab("/?evening=3")
  send_and_skip(tab, "8- 8- 8-")
  tab.click("Hint about Vreni")
  send(tab, "4 10 8")
  tab.visit("/")
  expect tab.is_visible("Evening 3") and on_ladder(tab) == "4, 10, 8"
  expect lit_peaks(tab) == [:vreni, :ueli, :ladina, :odile]
  expect tab.is_visible("Listens to the rhythm") and tab.count(css(".alp-sepp .tile")) == 2
  tab.click("Evening 3")
  expect tab.texts(css(".won")) == []
}

test "an address that names no evening opens the first" {
  tab = open_tab("/?evening={each("0", "101", "dusk", "")}")
  expect tab.is_visible("Evening 1")
}

test "two tabs that play at once keep each other's calls" {
  (one, other, elsewhere) = (open_tab("/"), open_tab("/"), open_tab("/?evening=2"))
  send(elsewhere, "4--- 5--- 6---")
  send(one, "4 10 8")
  send(other, "4 5 6--")
  wait(6s)
  expect one.texts(css(".admirers")) == ["Vreni Ladina", "Ueli"]
  expect lit_peaks(one) == [:ueli] and lit_peaks(other) == [:ueli]
  expect not one.is_visible("Skip ahead") and elsewhere.is_visible("Skip ahead")
}

test "a saved call is refused if the horn couldn't play it" {
  tab = open_tab("/")
  send_and_skip(tab, "4 12 8")
  for key in ["alphorn", "alphorn-drafts"] {
    saved = tab.stored(:local, key) else panic("nothing was saved")
    tab.store(:local, key, saved.replace("12", "13"))
  }

  tab.reload()
  expect on_ladder(tab) == "" and lit_peaks(tab) == []
}

test "the game can be played when nothing can be saved" {
  tab = open_blank_tab()
  tab.set_storage_full(true)
  tab.visit("/")
  send_and_skip(tab, "4 4 4")
  send_and_skip(tab, "4 10 8")
  expect tab.texts(css(".admirers")) == ["No peak lit", "Vreni Ladina"]
}

test "after the last evening, the summer begins again" {
  tab = open_tab("/?evening=100")
  send_and_skip(tab, written(Evening(100).hidden))
  tab.click("Next evening")
  expect tab.is_visible("Evening 1")
}

test "an evening isn't gold while its winning call is still being blown" {
  tab = open_tab("/")
  send(tab, "4 10 8--")
  tab.click("Evening 1")
  expect tab.texts(css(".won")) == []
}
