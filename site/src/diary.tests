import test_tabs { BrowserTab, css, open_blank_tab, open_tab }
import ./playing { Silence, blow, on_ladder, send_and_skip }
import ./speaker { Speaker }

with test_tabs, Speaker = Silence {}

fn saved(tab: BrowserTab, key: Str) -> Text {
  tab.stored(:local, key) else panic("nothing is saved as {key}")
}

fn notices(tab: BrowserTab) -> List<Text> { tab.texts(css(".toast")) }

// Changes the first 7 that's saved under this key to a 13, which the horn can't play.
fn damage_a_seven(tab: BrowserTab, key: Str) -> Text {
  text = saved(tab, key)
  (before, after) = text.cut('7')
  damaged = "{before}13{after else panic("{text} has no 7")}"
  tab.store(:local, key, damaged)
  damaged
}

test "a damaged note loses its own evening and no other, and the player is told once" {
  tab = open_tab("/")
  send_and_skip(tab, "4 10 8--")
  tab.click("Next evening")
  send_and_skip(tab, "7 7 7")
  damaged = damage_a_seven(tab, "alphorn")
  tab.visit("/?evening=1")
  expect tab.is_visible("In 1 call and with no hints, before nightfall.")
  tab.visit("/?evening=2")
  expect notices(tab) == ["Your saved play on evening 2 couldn’t be read, so it starts afresh."]
  expect tab.count(css(".past")) == 0

  send_and_skip(tab, "4 4 4")
  tab.reload()
  expect notices(tab) == [] and tab.texts(css(".past text")) == ["4", "4", "4"]
  expect saved(tab, "alphorn.unread") == damaged
  tab.visit("/?evening=1")
  expect tab.is_visible("In 1 call and with no hints, before nightfall.")
}

test "a diary that has no evenings in it starts the summer over, with a notice to dismiss" {
  tab = open_blank_tab()
  tab.store(:local, "alphorn", "oops")
  tab.visit("/")
  expect notices(tab) == ["Your saved summer couldn’t be read, so it starts over."]
  tab.click("Dismiss")
  send_and_skip(tab, "4 10 8--")
  expect tab.is_visible("Evening 1") and tab.is_visible("You lit the whole range")
  expect notices(tab) == [] and saved(tab, "alphorn.unread") == "oops"
}

test "a damaged ladder loses no other evening's" {
  tab = open_tab("/?evening=1")
  blow(tab, "4 5")
  tab.visit("/?evening=2")
  blow(tab, "7 7")
  damaged = damage_a_seven(tab, "alphorn-drafts")
  tab.reload()
  expect on_ladder(tab) == ""
  blow(tab, "9")
  tab.visit("/?evening=1")
  expect on_ladder(tab) == "4, 5" and saved(tab, "alphorn-drafts.unread") == damaged
}
