// Plays generated evenings with marks, hints and calls, and compares the rows, the cards and the
// stars with a plain model. The page works them out afresh, while this keeps them up as things
// happen.
import test_tabs { BrowserTab, css, open_tab, wait }
import ./evening { Evening, EveningNumber, Herder }
import ./horn { Phrase }
import ./notation { phrase, written }
import ./playing { Silence, evidence, lit_peaks, row, send_by_keys, skip_by_keys, type_call }
import ./repertoire { answers_of }
import ./speaker { Speaker }
import ./taste { Taste }

with test_tabs, Speaker = Silence {}

data Heard { name: Text, phrase: Phrase, is_liked: Bool }

data Page {
  herder: Herder,
  heard: List<Heard> = [],
  guess: Taste? = none,
  fallen: Taste? = none,
  crossed: Set<Taste> = Set(),
  tried: Set<Taste> = Set(),
  hints: Int = 0,
  is_awaited: Bool = false,
  naming: Text = "",
}

fn Page.reason(self, liking: Taste) -> Text? {
  against = @heard.filter(it => @tried.has(liking) and liking.is_met_by(it.phrase) != it.is_liked)
  against.first().map(it => it.name)
}

data Model {
  evening: Evening,
  pages: List<Page>,
  ladder: Phrase,
  calls: List<Phrase> = [],
  ms_since_call: Int = 0,
  first_win: Int? = none,
  is_won: Bool = false,
}

fn Model.wins(self, call: Phrase) -> Bool { @pages.all(it => it.herder.taste.is_met_by(call)) }

fn Model.has_crossed(self, place: Int, times: Int) -> Bool {
  call = @calls.last() else return false
  one_way_ms = [728, 2186, 3644, 5102, 6559][place]
  @ms_since_call >= 360 * call.sum(note => note.beats) + times * one_way_ms
}

fn Model.is_revealed(self, place: Int) -> Bool { @is_won or @pages[place].hints == 2 }

fn Model.pass(edit self, ms: Int) {
  @ms_since_call += ms
  call = copy (@calls.last() else return)
  if @wins(call) and @has_crossed(@pages.size - 1, 1) { @is_won = true }
  (is_miss, misses) = (not @wins(call), @calls.count(it => not @wins(it)))
  for place in 0..@pages.size {
    has_answered = @has_crossed(place, 2)
    edit page = @pages[place]
    if page.is_awaited and has_answered {
      page.is_awaited = false
      is_liked = page.herder.taste.is_met_by(call)
      page.heard.push(Heard { name: "call {@calls.size}", phrase: call, is_liked })
      if is_miss and misses <= 4 {
        answer = answers_of(page.herder, @evening)[misses - 1]
        page.heard.push(Heard { name: "answer {misses}", phrase: answer, is_liked: true })
      }
    }

    if page.guess is some(liking) and page.reason(liking) is not none {
      page.fallen = page.guess.take()
    }
  }
}

fn Model.send(edit self, tab: BrowserTab, call: Phrase) {
  send_by_keys(tab, written(call))
  @ladder = call
  if @pages.any(page => page.is_awaited) { return }
  @calls.push(call)
  @ms_since_call = 0
  is_first_win = @first_win is none and @wins(call)
  if is_first_win { @first_win = @calls.size }
  for edit page in @pages {
    page.is_awaited = true
    if page.guess is some(liking) { page.tried.add(liking) }
    if is_first_win {
      page.naming = match page.guess {
        some(liking) => if liking == page.herder.taste { "guess right" } else { "guess wrong" }
        none => "guess missing"
      }
    }
  }
}

// Presses a taste on the card, or the button beside it.
fn Model.mark(edit self, tab: BrowserTab, place: Int, liking: Taste, is_cross: Bool) {
  is_revealed = @is_revealed(place)
  edit page = @pages[place]
  is_ruled_out = page.reason(liking) is not none
  beside = if page.crossed.has(liking) { "Restore" } else { "Cross off" }
  verb = if is_cross and not is_ruled_out { beside } else { "Guess" }
  playing.press_on_card(tab, page.herder.alp.herder, "{verb} {liking.wish}")
  if is_revealed or is_ruled_out { return }

  was_guess = page.guess == liking
  if was_guess { page.guess = none }
  if verb == "Cross off" { page.crossed.add(liking) } else { _ = page.crossed.swap_remove(liking) }
  if verb == "Guess" and not was_guess {
    page.guess = liking
    page.fallen = none
  }
}

fn Model.expect_rows(self, tab: BrowserTab) {
  for place, page in @pages {
    var words = List<Text>()
    if not @is_won and page.guess is some(liking) { words.push("Guess: {liking.wish}") }
    if not @is_won and page.fallen is some(liking) { words.push("Ruled out: {liking.wish}") }
    checked = if @is_revealed(place) { some(page.herder.taste) } else { page.guess }
    if checked is some(liking) {
      words.push(if liking.is_met_by(@ladder) { "met" } else { "unmet" })
    }

    expect row(tab, page.herder.alp) == words
  }

  lit = @evening.herders.filter(
    it => @has_crossed(Int(it.alp), 1) and it.taste.is_met_by(@calls[@calls.size - 1])
  )
  expect lit_peaks(tab) == lit.map(herder => herder.alp)
  expect tab.texts(css(".naming")) == @pages.filter(_ => @is_won).map(page => page.naming)
  stars = [
    @first_win is some(number) and number <= 7,
    @pages.all(page => page.hints == 0),
    @pages.all(page => page.naming == "guess right"),
  ]
  expect tab.texts(css(".stars li")).map(it => it.starts_with("Earned"))
    == stars.filter(_ => @is_won)
}

fn Page.expect_card(self, tab: BrowserTab) {
  tab.press_in("{@herder.alp.herder}’s card", "enter")
  calls = @heard.filter(it => it.name.starts_with("call"))
  lit = calls.filter(it => it.is_liked).map(it => it.name.replace("call", "Call"))
  unmoved = calls.filter(it => not it.is_liked).map(it => it.name.replace("call", "Call"))
  expect evidence(tab) == (lit, unmoved, @heard.size - calls.size)
  expect tab.texts(css(".reason")).map(it => Text(it.cut(',').0))
    == Taste.all.filter_map(liking => @reason(liking).map(name => "Ruled out by {name}"))
  for (class, tastes) in [
    ("ruled-out", Taste.all.filter(it => @reason(it) is not none)),
    ("crossed", Taste.all.filter(it => @crossed.has(it) and @reason(it) is none)),
    ("guessed", Taste.all.filter(it => @guess == it)),
  ] {
    expect tab.texts(css(".{class} .wish")) == tastes.map(liking => "{liking.wish}")
  }

  expect tab.count(css(".hinted")) == min(@hints, 1) and @reason(@herder.taste) is none
  tab.press("escape")
}

// With few herders and few tastes, steps often meet.
type Who = nearest | farthest
type Which = truth | common | rare
type Seconds = Int where 1 <= it <= 8

type Step =
  | guess(Who, Which)
  | cross(Who, Which)
  | hint(Who)
  | call(Phrase)
  | win
  | listen(Seconds)
  | skip
  | reload

type Steps = List<Step> where it.size <= 10

fn Model.place_of(self, who: Who) -> Int {
  if who == :nearest { 0 } else { @pages.size - 1 }
}

fn play_out(night: EveningNumber, steps: [Step]) {
  tab = open_tab("/?evening={night}")
  tab.set_frame_rate(1)
  evening = Evening(night)
  pages = evening.herders.map(herder => Page { herder })
  var model = Model { evening, pages, ladder: phrase("4 4 4") }
  type_call(tab, "4 4 4")
  for step in steps {
    match step {
      :guess(who, which) | :cross(who, which) => {
        place = model.place_of(who)
        liking = [evening.herders[place].taste, :wide_leap, :steady][Int(which)]
        model.mark(tab, place, liking, step is :cross(_, _))
      }
      :hint(who) => {
        place = model.place_of(who)
        if not model.calls.is_empty() and not model.is_revealed(place) {
          tab.press_in(css(".alp-{evening.herders[place].alp.name} .hint"), "enter")
          model.pages[place].hints += 1
        }
      }
      :call(call) => model.send(tab, call)
      :win => model.send(tab, evening.hidden)
      :listen(seconds) => wait(1s * seconds)
      :skip => skip_by_keys(tab)
      :reload => tab.reload()
    }

    model.pass(match step {
      :listen(seconds) => 1000 * seconds
      :skip | :reload => 3_600_000
      else => 0
    })

    model.expect_rows(tab)
  }

  for who in Who.all { model.pages[model.place_of(who)].expect_card(tab) }
}

test "any marks, hints and calls follow the model" (
  night: EveningNumber,
  near: Which,
  far: Which,
  first: Phrase,
  steps: Steps,
) {
  set_time_limit(120s)
  play_out(night, [Step.guess(:nearest, near), :guess(:farthest, far), :call(first)] + steps)
}

test "guesses follow the model second by second, through a miss and through a win" {
  set_time_limit(120s)
  guesses = [Step.guess(:nearest, :common), :guess(:farthest, :rare)]
  play_out(
    17,
    guesses + [each(Step.call(phrase("4 10 8")), Step.win)] + List.filled(16, Step.listen(1)),
  )
}
