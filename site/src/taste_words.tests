// Judges calls by the words that the page shows, as a player would. The reader never sees which
// taste the words belong to, and takes each number from the words themselves.
import random
import ./composer { compose }
import ./horn { Note, Phrase }
import ./taste { Feature, Taste }

// "a start on 4 or 5" has the form "a start on # or #", and the numbers 4 and 5.
data Wording { form: Text = "", numbers: List<Int> = [] }

fn wording_of(words: Str) -> Wording {
  var wording = Wording {}
  for letter in words.chars {
    digit = letter.to_digit(10) else {
      wording.form.push_char(letter)
      continue
    }

    if not wording.form.ends_with("#") {
      wording.form.add("#")
      wording.numbers.push(0)
    }

    last = wording.numbers.size - 1
    wording.numbers[last] = 10 * wording.numbers[last] + digit
  }

  wording
}

// A letter for each move: u for up, d for down and s for the same.
fn outline(steps: [Int]) -> Text {
  steps.map(step => if step > 0 { "u" } else if step < 0 { "d" } else { "s" }).join("")
}

fn Wording.describes(self, call: Phrase) -> Bool {
  n = @numbers
  end = call.size - 1
  rungs = call.map(note => Int(note.harmonic))
  beats = call.map(note => Int(note.beats))
  steps = List.filled_by(end, i => rungs[i + 1] - rungs[i])
  moves = outline(steps)
  (ups, downs) = (steps.count(step => step > 0), steps.count(step => step < 0))
  match @form {
    "an arch: only up, and then only down" =>
      ups * downs > 0 and moves == "u".repeat(ups) + "d".repeat(downs)
    "a bowl: only down, and then only up" =>
      ups * downs > 0 and moves == "d".repeat(downs) + "u".repeat(ups)
    "every note higher than the one before" => ups == end
    "every note lower than the one before" => downs == end
    "a zigzag of # notes or more, turning at each" =>
      call.size >= n[0] and "ud".repeat(call.size).contains(moves)
    "a leap of # rungs or more" => steps.any(step => step.abs() >= n[0])
    "no step of more than # rung" => not steps.any(step => step.abs() > n[0])
    "the same harmonic twice in a row" => moves.contains("s")
    "a last note of # beats or more" => beats[end] >= n[0]
    "an ending on # or #" => n.has(rungs[end])
    "an ending on the harmonic it began with" => rungs[end] == rungs[0]
    "a first note of # beats or more" => beats[0] >= n[0]
    "a start on # or #" => n.has(rungs[0])
    "every note the same length" => Set.of(beats).size == 1
    "three #-beat notes in a row" =>
      beats.map(length => "{length}").join("").contains("{n[0]}".repeat(3))
    "both ends of the horn, # and #" => rungs.has(n[0]) and rungs.has(n[1])
    "at most # rungs from lowest to highest" => rungs.sorted()[end] - rungs.sorted()[0] <= n[0]
    "just # notes" => call.size == n[0]
    "# notes or more" => call.size >= n[0]
    "the #th harmonic, the alphorn’s own “fa”" => rungs.has(n[0])
    "only even-numbered harmonics" => not rungs.any(rung => rung % 2 == 1)
    else => panic("the reader doesn't yet know what this means: {@form}")
  }
}

// The words by which a player would judge this call differently from the herder.
fn misleading_words(call: Phrase) -> List<Str> {
  Taste.all
    .filter(liking => wording_of(liking.wish).describes(call) != liking.is_met_by(call))
    .map(liking => liking.wish)
}

test "a taste's words and its rule agree on any call" (call: Phrase) {
  expect misleading_words(call) == []
}

// Generated calls seldom have a shape. composer.tests shows that these meet and miss every taste.
test "a taste's words and its rule agree on a thousand tuneful calls" {
  var rng = random.new(1)
  for _ in 0..1000 { expect misleading_words(compose(edit rng)) == [] }
}

test "a taste's words and its rule agree on every three rungs" {
  for first in 4..=12 {
    for middle in 4..=12 {
      for last in 4..=12 {
        call = Phrase.of([first, middle, last].map(harmonic => Note { harmonic }))
        expect misleading_words(call else panic("three notes can be played")) == []
      }
    }
  }
}

test "a first hint and a heading in the help are true of the tastes that they stand for" {
  groups = Feature.all.map(feature => {
    tastes = Taste.all.filter(liking => liking.feature == feature).map(liking => liking.name)
    "{feature.title}, {feature.clue}: {tastes.join(" ")}"
  })

  expect groups == [
    "Shape, the shape of the whole call: arch bowl climb descent zigzag",
    "Motion, how far each note is from the next: wide_leap small_steps repeat",
    "Ending, how a call ends: long_last low_last high_last homecoming",
    "Opening, how a call begins: long_first low_first high_first",
    "Rhythm, the rhythm: steady quick_run",
    "Range, how much of the horn a call spans: wide_range narrow_range",
    "Count, how many notes there are: few_notes many_notes",
    "Color, which harmonics are used: alphorn_fa all_even",
  ]
}
