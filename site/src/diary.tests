import test_tabs { BrowserTab, css, open_blank_tab, open_tab }
import ./diary_text { diary_of, entry_text }
import ./playing { Silence, blow, lit_peaks, on_ladder, open_saved, send_and_skip, send_by_keys }
import ./speaker { Speaker }

with test_tabs, Speaker = Silence {}

fn saved(tab: BrowserTab, key: Str) -> Text {
  tab.stored(:local, key) else panic("nothing is saved as {key}")
}

fn notices(tab: BrowserTab) -> List<Text> {
  tab.texts(css(".toast")).map(it => it.replace(" ×", ""))
}

// Changes the first 7 that's saved under this key to a 13, which the horn can't play.
fn damage_a_seven(tab: BrowserTab, key: Str) -> Text {
  text = saved(tab, key)
  (before, after) = text.cut('7')
  damaged = "{before}13{after else panic("{text} has no 7")}"
  tab.store(:local, key, damaged)
  damaged
}

test "a damaged note loses its own evening and no other, and the player is told once" {
  tab = open_tab("/")
  send_and_skip(tab, "4 10 8--")
  tab.click("Next evening")
  send_and_skip(tab, "7 7 7")
  damaged = damage_a_seven(tab, "alphorn")
  tab.visit("/?evening=1")
  expect tab.is_visible("In 1 call and with no hints, before nightfall.")
  tab.visit("/?evening=2")
  expect notices(tab) == ["Your saved play on evening 2 couldn’t be read, so it starts afresh."]
  expect tab.count(css(".past")) == 0

  send_and_skip(tab, "4 4 4")
  tab.reload()
  expect notices(tab) == [] and tab.texts(css(".past text")) == ["4", "4", "4"]
  expect saved(tab, "alphorn.unread") == damaged
  tab.visit("/?evening=1")
  expect tab.is_visible("In 1 call and with no hints, before nightfall.")
}

test "a saved call is refused if the horn couldn't play it" {
  tab = open_tab("/")
  send_and_skip(tab, "4 12 8")
  for key in ["alphorn", "alphorn-drafts"] {
    tab.store(:local, key, saved(tab, key).replace("12", "13"))
  }

  tab.reload()
  expect on_ladder(tab) == "" and lit_peaks(tab) == []
}

test "a diary that has no evenings in it starts the summer over, with a notice to dismiss" {
  tab = open_saved("oops")
  expect notices(tab) == ["Your saved summer couldn’t be read, so it starts over."]
  tab.click("Dismiss")
  send_and_skip(tab, "4 10 8--")
  expect tab.is_visible("Evening 1") and tab.is_visible("You lit the whole range")
  expect notices(tab) == [] and saved(tab, "alphorn.unread") == "oops"
}

test "a damaged ladder loses no other evening's" {
  tab = open_tab("/?evening=1")
  blow(tab, "4 5")
  tab.visit("/?evening=2")
  blow(tab, "7 7")
  damaged = damage_a_seven(tab, "alphorn-drafts")
  tab.reload()
  expect on_ladder(tab) == ""
  blow(tab, "9")
  tab.visit("/?evening=1")
  expect on_ladder(tab) == "4, 5" and saved(tab, "alphorn-drafts.unread") == damaged
}

// Each of these spoils an evening's text. After the last five, the diary isn't even JSON.
table Harm         | from: Str      | to: Str {
  off_the_horn     | `"harmonic":7` | `"harmonic":13`
  too_long         | `"beats":4`    | `"beats":5`
  out_of_breath    | `"beats":1`    | `"beats":4`
  too_few_notes    | `{"harmonic":7,"beats":4},{"harmonic":8,"beats":4},` | ""
  unknown_herder   | "ueli"         | "heidi"
  wrong_type       | `["ueli"]`     | "3"
  blanked          | `["ueli"]`     | "null"
  misspelled_calls | "calls"        | "cills"
  misspelled_beats | `"beats":4`    | `"beets":4`
  letter_for_note  | `"harmonic":7` | `"harmonic":x`
  lost_quote       | `"calls"`      | `"calls`
  lost_opening     | "[["           | "["
  lost_closing     | "]]"           | "]"
  extra_closing    | `"beats":4}`   | `"beats":4}]]`
}

// The last note tells the evenings apart.
fn entry(night: Int) -> Text {
  entry_text(night, ["7--- 8--- 9- {4 + night}"], hints: ["ueli"])
}

data Night { harm: Harm? }
type Nights = List<Night> where 1 <= it.size <= 5

test "however evenings are damaged, the rest are kept exactly and the lost are named" (
  nights: Nights,
  last: Size,
) {
  set_time_limit(120s)
  var all = List<Text>(), kept = List<Text>(), lost = List<Int>()
  for index, night in nights {
    text = entry(index + 1)
    all.push(if night.harm is some(harm) { text.replace(harm.from, harm.to) } else { text })
    if night.harm is none { kept.push(text) } else { lost.push(index + 1) }
  }

  last_played = last % nights.size + 1
  tab = open_saved(diary_of(all, last_played: last_played))
  expect tab.is_visible("Evening {if lost.has(last_played) { 1 } else { last_played }}")
  named = notices(tab).join(" ").replace(",", "").words().list().filter_map(word => word.to_int())
  expect named == lost and notices(tab).size == min(lost.size, 1)

  // A call on some other evening saves all that the page has kept.
  tab.visit("/?evening=9")
  send_by_keys(tab, "4 4 4")
  called = entry_text(9, ["4 4 4"])
  expect saved(tab, "alphorn") == diary_of(kept + [called], last_played: 9)
  expect tab.stored(:local, "alphorn.unread")
    == if lost.is_empty() { none } else { some(diary_of(all, last_played: last_played)) }
  tab.reload()
  expect notices(tab) == []
}

test "damage that comes while the page is open costs nothing that it knew, or that can be read" {
  tab = open_saved(diary_of([entry(1), entry(2)], last_played: 1))

  // The page never hears of evenings 3 and 4 until they come with the damage.
  damaged = diary_of(
    [entry(1), entry(2).replace("7", "13"), entry(3), entry(4).replace("7", "13")],
    last_played: 4,
  )
  tab.store(:local, "alphorn", damaged)
  tab.click(each("Hint about Vreni", "Call across the valley"))
  expect notices(tab) == ["Your saved play on evening 4 couldn’t be read, so it starts afresh."]
  expect saved(tab, "alphorn").ends_with(",{entry(2)},{entry(3)}]\}")
  expect saved(tab, "alphorn.unread") == damaged
}

test "two tabs that open the same damage keep each other's calls, and set it aside once" {
  (one, other) = (open_blank_tab(), open_blank_tab())
  damaged = diary_of([entry(1), entry(2).replace("7", "13")], last_played: 1)
  one.store(:local, "alphorn", damaged)
  for tab in [one, other] { tab.visit("/") }
  send_and_skip(one, "4 4 4")
  send_and_skip(other, "5 5 5")
  expect one.count(css(".admirers")) == 3 and notices(one).size == 1 and notices(other).size == 1
  expect one.stored_keys(:local) == ["alphorn", "alphorn-drafts", "alphorn.unread"]
  expect saved(one, "alphorn.unread") == damaged
}

test "a damaged diary is left as it is if there's no room to set it aside, and play goes on" {
  tab = open_blank_tab()
  damaged = diary_of([entry(1), entry(2).replace("7", "13")], last_played: 1)
  tab.store(:local, "alphorn", damaged)
  tab.set_storage_full(true)
  tab.visit("/")
  for call in ["4 4 4", "5 5 5"] { send_and_skip(tab, call) }
  expect tab.count(css(".admirers")) == 3 and saved(tab, "alphorn") == damaged
}
