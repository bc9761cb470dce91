import ./diary_text { diary_of, entry_text }
import ./evening { Alp, Herder }
import ./horn { Phrase }
import ./notation { phrase }
import ./taste { Taste }

fn guesses_of(guessed: [Herder]) -> Map<Alp, Taste> { Map.of(guessed, it => (it.alp, it.taste)) }

// Just evening 41 has guesses.
fn sample() -> Diary {
  var played = Diary()
  for (night, call) in [(30, "4 10 8--"), (41, "7 7 7"), (41, "12 5- 6"), (52, "9 8 7")] {
    played.add_call(
      night,
      phrase(call),
      guesses_of(if night == 41 { [Herder { alp: :ueli, taste: :arch }] } else { [] }),
    )
    played.add_hint(night, :ueli)
  }

  played
}

fn evenings_in(salvaged: Salvage) -> List<Int> { salvaged.diary.sittings.keys() }

type Play = call(EveningNumber, Phrase, List<Herder>) | hint(EveningNumber, Alp)

test "any diary that the page could save reads back as it was" (plays: List<Play>) {
  var played = Diary()
  for play in plays {
    match play {
      :call(night, call, guessed) => played.add_call(night, call, guesses_of(guessed))
      :hint(night, alp) => played.add_hint(night, alp)
    }
  }

  text = json.encode(played)
  expect undamaged_diary(text) == played and of_diary(text) == Salvage { diary: played }
  expect undamaged_diary(json.pretty(text)) == played
}

test "a field that's left out, or one from a later build, isn't damage" {
  call = `[{"harmonic":4},{"harmonic":5,"beats":2,"loud":true},{"harmonic":6}]`
  text = each(
    `{}`,
    `{"last_played":7}`,
    "\{\"sittings\":[[3,\{\"calls\":[{call}]\}]]\}",
    "\{\"last_played\":3,\"sittings\":[[3,\{\"calls\":[{call}],\"hints\":[],\"at\":1\}]],\"v\":2\}",
  )
  expect undamaged_diary(text) is not none and undamaged_diary(text) == json.try_decode<Diary>(text)
}

test "a diary with no guesses is saved just as it was before there were any" {
  var played = Diary()
  played.add_call(3, phrase("4 5 6"), Map())
  expect json.encode(played) == diary_of([entry_text(3, ["4 5 6"])], last_played: 3)
}

test "damage to the guesses costs their evening and no other, with a notice" {
  guesses = `[{"call":1,"alp":"ueli","taste":"arch"},{"call":2,"alp":"ueli","taste":"arch"}]`
  (from, to) = each(
    ("guesses", "gueses"),
    (guesses, "null"),
    (guesses, "3"),
    ("arch", "arc"),
    ("taste", "tast"),
    (`"alp":"ueli",`, ""),
    (`"call":1`, `"call":0`),
    (`"call":2`, `"call":3`),
    (`"call":2`, `"call":1`),
  )
  damaged = json.encode(sample()).replace(from, to)
  expect evenings_in(of_diary(damaged)) == [30, 52] and of_diary(damaged).lost == [41]
  expect undamaged_diary(damaged) is none
}

test "two entries with one number lose both, even if only their guesses differ" {
  entry = json.encode((41, sample().sitting(41)))
  salvaged = of_diary(diary_of([entry, entry.replace("arch", "bowl")]))
  expect evenings_in(salvaged) == [] and salvaged.lost == [41]
}

test "a slip of one character in an evening costs no other, and is never a silent loss" {
  set_time_limit(120s)
  played = sample()
  text = json.encode(played)
  night = each(30, 41, 52)
  own = json.encode((night, played.sitting(night)))
  start = text.find_bytes(own) else panic("the evening wasn't saved")
  slip = each("", "x", "é", "1", "\"", "[", "]", "\{", "\}", ",")
  for at in start..start + own.size {
    for removed in [0, 1] {
      damaged = "{text[..at]}{slip}{text[at + removed..]}"
      salvaged = of_diary(damaged)
      for other in [30, 41, 52].filter(other => other != night) {
        expect salvaged.diary.sitting(other) == played.sitting(other)
      }

      // A slip that gives another note or another evening can't be told from play.
      if evenings_in(salvaged).size < 3 {
        expect salvaged.notice() is not none and undamaged_diary(damaged) is none
      } else if slip != "1" and not text[at].is_digit() {
        expect salvaged.diary == played
      }
    }
  }
}

test "a diary that's cut short keeps the evenings before the cut, and says that more may be lost" {
  played = sample()
  text = json.encode(played)
  for size in 0..text.size {
    salvaged = of_diary(text[..size])
    before_cut =
      played.sittings.filter((night, sat) => text[..size].contains(json.encode((night, sat))))
    expect salvaged.diary.sittings == before_cut and salvaged.has_unnamed_loss
  }
}

test "the notice says as much as the damage allows" {
  (from, to, kept, words) = each(
    (
      "ueli",
      "x",
      List<Int>(),
      "Your saved play on evenings 30, 41 and 52 couldn’t be read, so they start afresh.",
    ),
    (
      "[41,",
      "[x,",
      [30, 52],
      "Part of your saved summer couldn’t be read. The damage hides which evenings it held.",
    ),
    (
      "[41,",
      "[101,",
      [30, 52],
      "Part of your saved summer couldn’t be read. The damage hides which evenings it held.",
    ),
    ("[41,", "[30,", [52], "Your saved play on evening 30 couldn’t be read, so it starts afresh."),
    (
      "]\}]]\}",
      "",
      [30, 41],
      "Your saved play on evening 52 couldn’t be read, so it starts afresh. Other evenings may have been lost too.",
    ),
  )
  salvaged = of_diary(json.encode(sample()).replace(from, to))
  expect evenings_in(salvaged) == kept and salvaged.notice() == words
}

test "text with no evenings in it starts the summer over" {
  text = each("", "oops", "null", "7", "[]", `{"sittings":null}`, `{"sittings":[7]}`, `{"x":[]}`)
  expect of_diary(text).diary == Diary() and undamaged_diary(text) is none
  expect of_diary(text).notice() == "Your saved summer couldn’t be read, so it starts over."
}

test "damage outside the evenings loses no play, though it may hide which was last" {
  (from, to, last) = each((":52", ":520", 1), (":52", ":x", 1), ("sittings", "sitings", 52))
  damaged = json.encode(sample()).replace(from, to)
  expect of_diary(damaged) == Salvage { diary: Diary.of(last, sample().sittings) }
  expect undamaged_diary(damaged) is none
}

test "a ladder outlasts damage to its neighbors, even if the text is no longer JSON" {
  draft = Draft.from_phrase(phrase("4 5 6"))
  spoiled = json.encode(draft).replace("5", each("13", "x", "["))
  drafts = of_drafts("[[1,{spoiled}],[2,{json.encode(draft)}],[3,{spoiled}]]")
  expect drafts.keys() == [2] and drafts.get(2) == draft
}
