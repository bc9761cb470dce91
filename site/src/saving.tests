// While there's room, whatever is played in any tab is saved.
import test_tabs { BrowserTab, css, open_blank_tab, open_tab, wait }
import ./diary_text { diary_of, entry_text }
import ./playing {
  Silence, figures, go_to, guess, lit_peaks, on_ladder, open_saved, send, send_and_skip,
  send_and_skip_by_keys, send_by_keys, type_call,
}
import ./speaker { Speaker }
import ./taste { Taste }

with test_tabs, Speaker = Silence {}

fn past_calls(tab: BrowserTab) -> List<Text> {
  List.filled_by(tab.count(css(".past li")), index => {
    tab.texts(css(".past li:nth-child({index + 1}) text")).join(" ")
  })
}

const failure = "Your changes couldn't be saved on this device."

test "a tab that once failed to save shows another's play, and saves its own beside it" {
  set_time_limit(120s)
  one = open_tab("/?evening=17")
  one.set_storage_full(true)
  send_and_skip_by_keys(one, "4 10 8")
  expect one.is_visible(failure)
  one.set_storage_full(false)
  one.press_in("Dismiss", "enter")
  send_and_skip_by_keys(open_tab("/?evening=2"), "12 4 8")
  expect figures(one) == ["2 3/4", "17 2/5"]

  send_and_skip_by_keys(one, "12 6 5 4")
  go_to(one, 18)
  send_and_skip_by_keys(one, "7 7 7")
  one.reload()
  expect past_calls(one) == ["7 7 7"]
  go_to(one, 17)
  expect past_calls(one) == ["4 10 8", "12 6 5 4"] and one.count(css(".outcome .earned")) == 2
  go_to(one, 2)
  expect past_calls(one) == ["12 4 8"]
}

test "a tab that once failed to save a ladder saves it beside another tab's" {
  one = open_tab("/?evening=17")
  one.set_storage_full(true)
  type_call(one, "4 5 6")
  one.set_storage_full(false)
  type_call(open_tab("/?evening=2"), "7 8 9")
  type_call(one, "10 11 12")
  one.reload()
  expect on_ladder(one) == "10, 11, 12"
  go_to(one, 2)
  expect on_ladder(one) == "7, 8, 9"
}

type Deed = call | hint | shape | mark_vreni | mark_ueli

// All that's kept of an evening, as the page shows it.
data Night {
  calls: List<Text> = ["4 4 4"],
  is_hinted: Bool = false,
  ladder: Text = "4 4 4",
  vreni: List<Text> = [],
  ueli: List<Text> = [],
}

fn night_on(tab: BrowserTab) -> Night {
  // Nobody in these tests asks for a second hint.
  expect not tab.has_text(css(".entry"), "Wants")
  Night {
    calls: past_calls(tab),
    is_hinted: tab.texts(css(".alp-vreni .hint")) == ["Reveal"],
    ladder: on_ladder(tab).replace(",", ""),
    vreni: tab.texts(css(".alp-vreni .guess")),
    ueli: tab.texts(css(".alp-ueli .guess")),
  }
}

// Each tab has a call and a guess of its own.
table Player | call: Str | liking: Taste {
  first      | "5 5 5"   | :arch
  second     | "6 6 6"   | :bowl
}

fn Night.play(edit self, tab: BrowserTab, player: Player, deed: Deed) {
  match deed {
    :call => {
      send_and_skip_by_keys(tab, player.call)

      // The calls that were saved come first.
      @calls.insert(1, player.call)
    }
    :hint => {
      tab.press_in("Hint about Vreni", "enter")
      @is_hinted = true
    }
    :shape => type_call(tab, player.call)
    :mark_vreni => {
      guess(tab, "Vreni", player.liking)
      @vreni = ["Guess: {player.liking.wish}"]
    }
    :mark_ueli => {
      guess(tab, "Ueli", player.liking)
      @ueli = ["Guess: {player.liking.wish}"]
    }
  }

  if deed is :call | :shape { @ladder = player.call }
}

fn open_begun() -> BrowserTab {
  entries = [1, 2, 3].map(night => entry_text(night, ["4 4 4"]))
  open_saved(diary_of(entries, last_played: 17), address: "/?evening=1")
}

test "whatever one tab couldn't save, and another then played, both are kept once there's room" {
  set_time_limit(120s)
  unsaved = each(Deed.call, Deed.hint, Deed.shape, Deed.mark_vreni)
  (other_deed, other_night, plays_on) = (each(Deed.all), each(1, 2), each(true, false))
  var nights = List.filled(3, Night {})
  one = open_begun()
  one.set_storage_full(true)
  nights[0].play(one, :first, unsaved)
  one.set_storage_full(false)
  other = open_tab("/?evening={other_night}")
  nights[other_night - 1].play(other, :second, other_deed)

  // An open ladder doesn't follow another tab's.
  expect Night { ..night_on(one), ladder: nights[0].ladder } == nights[0]
  if plays_on {
    go_to(one, 2)
    expect night_on(one) == nights[1]
    go_to(one, 3)
    nights[2].play(one, :first, unsaved)
  } else {
    one.reload()
  }

  for index, night in nights {
    other.visit("/?evening={index + 1}")
    expect night_on(other) == night
  }
}

test "an unsaved win keeps its guesses, and follows the calls that another tab has saved" {
  one = open_tab("/?evening=3")
  one.set_storage_full(true)
  guess(one, "Odile", :arch)
  send_and_skip_by_keys(one, "4 11 5")
  one.set_storage_full(false)
  send_and_skip_by_keys(open_tab("/?evening=3"), "7 7 7")
  one.reload()
  expect past_calls(one) == ["7 7 7", "4 11 5"] and one.texts(css(".naming-right")).size == 1
  expect one.is_visible("In 2 calls and with no hints, before nightfall.")
}

test "another tab's call ends the wait for an unsaved one only if it's on the same evening" {
  one = open_tab("/?evening=1")
  one.set_storage_full(true)
  send_by_keys(one, "5 5 5")
  one.set_storage_full(false)
  night = each(1, 2)
  send_and_skip_by_keys(open_tab("/?evening={night}"), "6 6 6")
  expect one.is_visible("Skip ahead") == (night == 2)
}

test "the evening last called on opens, whichever tab's call was saved last" {
  one = open_tab("/?evening=17")
  one.set_storage_full(true)
  send_and_skip_by_keys(one, "5 5 5")
  one.set_storage_full(false)
  is_overtaken = each(true, false)
  if is_overtaken { send_and_skip_by_keys(open_tab("/?evening=2"), "6 6 6") }
  one.press_in("Hint about Vreni", "enter")
  expect not one.is_visible(failure)
  expect open_tab("/").is_visible(if is_overtaken { "Evening 2" } else { "Evening 17" })
}

test "unsaved play is added to a diary that the tab hasn't heard of, even a damaged one" {
  one = open_begun()
  one.set_storage_full(true)
  send_and_skip_by_keys(one, "5 5 5")
  one.set_storage_full(false)
  is_damaged = each(false, true)
  var entries: List<Text> = [entry_text(1, ["4 4 4", "6 6 6"])]
  if is_damaged { entries.push("[9,3]") }
  text = diary_of(entries)
  one.store(:local, "alphorn", text, is_heard: false)
  send_and_skip_by_keys(one, "7 7 7")
  one.reload()
  expect past_calls(one) == ["4 4 4", "6 6 6", "5 5 5", "7 7 7"]
  expect (one.stored(:local, "alphorn.unread") == text) == is_damaged
}

test "three tabs that all failed to save keep one another's calls" {
  set_time_limit(120s)
  tabs = [open_begun(), open_tab("/?evening=1"), open_tab("/?evening=1")]
  for index, tab in tabs {
    tab.set_storage_full(true)
    send_and_skip_by_keys(tab, "{5 + index} 4 4")
  }

  for tab in tabs { tab.set_storage_full(false) }
  for index, tab in tabs { send_and_skip_by_keys(tab, "{5 + index} 9 9") }
  for tab in tabs {
    expect past_calls(tab) == ["4 4 4", "5 4 4", "5 9 9", "6 4 4", "6 9 9", "7 4 4", "7 9 9"]
  }
}

fn outcome(tab: BrowserTab) -> (List<Text>, List<Text>) {
  (tab.texts(css(".outcome p")), tab.texts(css(".outcome .earned")))
}

test "unsaved hints are added to another tab's, and one that both took counts once" {
  one = open_tab("/?evening=17")
  send_and_skip_by_keys(one, "4 10 8")
  one.set_storage_full(true)
  for hint in ["Hint about Vreni", "Reveal Vreni’s taste"] { one.press_in(hint, "enter") }
  one.set_storage_full(false)
  other = open_tab("/?evening=17")
  for hint in ["Hint about Vreni", "Hint about Ueli"] { other.press_in(hint, "enter") }
  send_and_skip_by_keys(one, "12 6 5 4")
  one.reload()
  expect outcome(one)
    == (["In 2 calls and with 3 hints, before nightfall."], ["Earned: before nightfall"])
}

test "an unsaved win loses its star for daylight if another tab saves seven misses" {
  set_time_limit(120s)
  one = open_tab("/?evening=17")
  one.set_storage_full(true)
  send_and_skip_by_keys(one, "12 6 5 4")
  expect one.count(css(".outcome .earned")) == 2
  one.set_storage_full(false)
  other = open_tab("/?evening=17")
  for _ in 0..7 { send_and_skip_by_keys(other, "7 7 7") }
  by_starlight = outcome(one)
  expect by_starlight == (["In 8 calls and with no hints, by starlight."], ["Earned: no hints"])
  one.reload()
  expect outcome(one) == by_starlight
}

test "unsaved marks on two evenings bring no notice, and each is saved to its own" {
  tab = open_tab("/?evening=17")
  tab.set_storage_full(true)
  guess(tab, "Vreni", :high_first)
  go_to(tab, 2)
  guess(tab, "Ueli", :few_notes)
  expect tab.count(css(".toast")) == 0
  tab.set_storage_full(false)
  tab.reload()
  expect tab.texts(css(".alp-ueli .guess")) == ["Guess: just 3 notes"]
  expect tab.count(css(".guess")) == 1
  go_to(tab, 17)
  expect tab.texts(css(".alp-vreni .guess")) == ["Guess: a start on 11 or 12"]
  expect tab.count(css(".guess")) == 1
}

test "coming back finds the evening as it was left, even in the middle of a call" {
  tab = open_tab("/?evening=3")
  send_and_skip(tab, "8- 8- 8-")
  tab.click("Hint about Vreni")
  send(tab, "4 10 8")
  tab.visit("/")
  expect tab.is_visible("Evening 3") and on_ladder(tab) == "4, 10, 8"
  expect lit_peaks(tab) == [:vreni, :ueli, :ladina, :odile]
  expect tab.is_visible("Listens to the rhythm") and tab.count(css(".alp-sepp .tile")) == 2
  tab.click("Evening 3")
  expect tab.texts(css(".won")) == []
}

test "two tabs that play at once keep each other's calls" {
  (one, other, elsewhere) = (open_tab("/"), open_tab("/"), open_tab("/?evening=2"))
  send(elsewhere, "4--- 5--- 6---")
  send(one, "4 10 8")
  send(other, "4 5 6--")
  wait(6s)
  expect one.texts(css(".admirers")) == ["Vreni Ladina", "Ueli"]
  expect lit_peaks(one) == [:ueli] and lit_peaks(other) == [:ueli]
  expect not one.is_visible("Skip ahead") and elsewhere.is_visible("Skip ahead")
}

test "the game can be played when nothing can be saved" {
  tab = open_blank_tab()
  tab.set_storage_full(true)
  tab.visit("/")
  send_and_skip(tab, "4 4 4")
  send_and_skip(tab, "4 10 8")
  expect tab.texts(css(".admirers")) == ["No peak lit", "Vreni Ladina"]
}
