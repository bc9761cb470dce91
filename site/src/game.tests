// Plays generated evenings on the page, and compares what it shows and sounds with a plain model.
// The model borrows the tastes' rules and the clues, which have their own tests, and nothing else.
import test_tabs { BrowserTab, css, open_tab, wait }
import ./evening { Herder }
import ./notation { phrase }
import ./playing {
  Silence, answer_counts, clear_by_keys, figures, hold_key, labeled_best, lit_peaks, skip_by_keys,
}
import ./repertoire { answers_of }

with test_tabs, Speaker = Silence {}

const frame_ms = 250
const an_hour_ms = 3_600_000

data Model { evening: Evening, ladder: Phrase, calls: List<Phrase> = [], ms_since_call: Int = 0 }

data Screen {
  peaks: List<Alp>,
  beacons: Int,
  verdicts: List<Text>,
  answering: List<Alp>,
  answers_noted: List<Int>,
  admirers: List<Text>,
  labeled_best: List<Text>,
  figures: List<Text>,
  is_won: Bool,
  can_send: Bool,
  says_to_wait: Bool,
}

fn duration_ms(call: Phrase) -> Int { 360 * call.sum(note => note.beats) }
fn one_way_ms(herder: Herder) -> Int { [728, 2186, 3644, 5102, 6559][Int(herder.alp)] }

fn Model.call(self) -> Phrase { @calls[@calls.size - 1] }
fn Model.misses(self) -> Int { @calls.count(call => not @wins(call)) }

// This is negative once every answer has arrived.
fn Model.ms_to_wait(self) -> Int {
  call = @calls.last() else return -an_hour_ms
  duration_ms(call) + 2 * one_way_ms(@evening.herders[@evening.herders.size - 1]) - @ms_since_call
}

fn Model.wins(self, call: Phrase) -> Bool {
  @evening.herders.all(herder => herder.taste.is_met_by(call))
}

fn Model.answer(self, herder: Herder) -> Phrase {
  if @wins(@call()) { @call() } else { answers_of(herder, @evening)[(@misses() - 1) % 4] }
}

fn Model.admirers(self, call: Phrase) -> Text {
  pleased = @evening.herders.filter(herder => herder.taste.is_met_by(call))
  if pleased.is_empty() {
    "No peak lit"
  } else {
    pleased.map(herder => herder.alp.herder).join(" ")
  }
}

fn Model.screen(self, answers: [Phrase], ms_ago: Int) -> Screen {
  herders = @evening.herders
  since_end = @ms_since_call - ms_ago - duration_ms(@call())
  reached = herders.filter(herder => since_end >= one_way_ms(herder))
  pleased = reached.filter(herder => herder.taste.is_met_by(@call()))
  judged = if reached == herders { @calls[..] } else { @calls[..@calls.size - 1] }
  counts = judged.map(call => herders.count(herder => herder.taste.is_met_by(call)))
  best = [counts.max()].filter_map(most => most).filter(most => most < herders.size)
  Screen {
    peaks: pleased.map(herder => herder.alp),
    beacons: pleased.size,
    verdicts: herders.map(herder => {
      if pleased.has(herder) {
        "lit"
      } else if reached.has(herder) {
        "unmoved"
      } else {
        "listening…"
      }
    }),
    answering: herders
      .filter(
        herder => 0 <= since_end - 2 * one_way_ms(herder) < duration_ms(answers[Int(herder.alp)])
      )
      .map(herder => herder.alp),
    answers_noted: herders.map(herder => {
      is_awaited = not @wins(@call()) and since_end < 2 * one_way_ms(herder)
      min(if is_awaited { @misses() - 1 } else { @misses() }, 4)
    }),
    admirers: judged.map(call => @admirers(call)),
    labeled_best: best
      .filter(most => most > 0)
      .filter_map(most => counts.find(most).map(index => "Call {index + 1}")),
    figures: best.map(most => "{@evening.number} {most}/{herders.size}"),
    is_won: judged.any(call => @wins(call)),
    can_send: @ms_to_wait() + ms_ago <= 0,
    says_to_wait: @ms_to_wait() + ms_ago > 0,
  }
}

fn read_screen(tab: BrowserTab) -> Screen {
  Screen {
    peaks: lit_peaks(tab),
    beacons: tab.count(css(".beacon")),
    verdicts: tab.texts(css(".verdict")),
    answering: Alp.all.filter(alp => tab.count(css(".alp-{alp.name} .bubble")) == 1),
    answers_noted: answer_counts(tab),
    admirers: tab.texts(css(".admirers")),
    labeled_best: labeled_best(tab),
    figures: figures(tab),
    is_won: tab.count(css(".outcome")) == 1,
    can_send: tab.is_enabled("Call across the valley"),
    says_to_wait: tab.has_text(css(".panel .row"), "skip ahead"),
  }
}

fn Model.expect_on(self, tab: BrowserTab) {
  answers = @evening.herders.map(herder => @answer(herder))
  shown = read_screen(tab)

  // The page shows the moment of its latest frame.
  moments = List.filled_by(frame_ms + 1, ms_ago => @screen(answers, ms_ago))
  expect shown == moments[moments.find(shown) else 0]
  for alp in shown.answering {
    drawn = tab.texts(css(".alp-{alp.name} .bubble text"))
    expect drawn.size > 0
    expect drawn == answers[Int(alp)][..drawn.size].map(note => "{note.harmonic}")
  }
}

fn Model.pass(edit self, ms: Int) {
  wait(1ms * ms)
  @ms_since_call += ms
}

fn Model.shape(edit self, tab: BrowserTab, call: Phrase) {
  clear_by_keys(tab)
  for note in call { @ms_since_call += hold_key(tab, note).ms() }
  @ladder = call
}

fn Model.send_from(edit self, tab: BrowserTab) {
  // The page learns that the wait is over at its next frame.
  if -frame_ms < @ms_to_wait() <= 0 { @pass(frame_ms) }
  (diary, sounds) = (tab.stored(:local, "alphorn"), Speaker.play.calls.size)
  tab.press_in(css("#ladder"), "enter")
  if @ms_to_wait() > 0 {
    expect tab.stored(:local, "alphorn") == diary and Speaker.play.calls.size == sounds
    return
  }

  call = copy @ladder
  @calls.push(call)
  @ms_since_call = 0
  heard = Speaker.play.calls.last_where(play => play.args.channel == :valley)?.args.tones else []
  expect heard[..call.size].map(tone => (tone.harmonic, tone.length))
    == call.map(note => (note.harmonic, 360 * note.beats))
  for herder in @evening.herders {
    answer = @answer(herder)
    tones = heard.filter(tone => tone.from == herder.alp)
    expect tones[0].starts_at == duration_ms(call) + 2 * one_way_ms(herder)
    expect tones[..answer.size].map(tone => (tone.harmonic, tone.length))
      == answer.map(note => (note.harmonic, 360 * note.beats))
  }
}

type Seconds = Int where 1 <= it <= 8
type Step = call(Phrase) | win | send_again | listen(Seconds) | skip_ahead | escape | reload
type Steps = List<Step> where it.size <= 8

fn play_out(evening_number: EveningNumber, first: Phrase, steps: [Step]) {
  tab = open_tab("/?evening={evening_number}")
  tab.set_frame_rate(1000 / frame_ms)
  var model = Model { evening: Evening(evening_number), ladder: first }
  for step in [Step.call(first)] + steps {
    match step {
      :call(call) => model.shape(tab, call)
      :win => model.shape(tab, copy model.evening.hidden)
      :send_again => {}
      :listen(seconds) => model.pass(1000 * seconds)
      :skip_ahead => if tab.count(css(".skip")) == 1 { tab.press_in(css(".skip"), "enter") }
      :escape => skip_by_keys(tab)
      :reload => tab.reload()
    }

    if step is :call(_) | :win | :send_again { model.send_from(tab) }
    if step is :skip_ahead | :escape | :reload { model.ms_since_call = an_hour_ms }
    model.expect_on(tab)
  }
}

test "any evening follows the model" (evening_number: EveningNumber, first: Phrase, steps: Steps) {
  set_time_limit(120s)
  play_out(evening_number, first, steps + [:skip_ahead])
}

test "five herders follow the model second by second, through a miss and through a win" {
  set_time_limit(120s)
  play_out(3, phrase(each("4 10 8", "9- 7 5", "4 11 5")), List.filled(20, Step.listen(1)))
}

test "a player who keeps pressing Enter follows the model, with three herders, four or five" {
  set_time_limit(120s)
  (night, call) = each((1, "4 10 8--"), (2, "7 7 7"), (3, "4 11 5"))
  play_out(night, phrase(call), List.filled(16, [Step.listen(1), :send_again]).flat_map(it => it))
}

test "the same call counts twice only once the first has been answered" {
  set_time_limit(120s)
  play_out(1, phrase("4 4 4"), [:escape, :win, :win, :listen(4), :win, :listen(4), :win, :escape])
}
