// People have played these evenings, and their saved calls are judged afresh on each visit. So
// golden/summer.txt is a promise to them: if a test here fails, mend the code and leave that file.
import test_tabs { css }
import ./diary_text { diary_of, entry_text }
import ./evening { Evening, EveningNumber, summer_evenings }
import ./horn { Phrase }
import ./notation { phrase, written }
import ./playing { Silence, open_saved }
import ./repertoire { answers_of }
import ./speaker { Speaker }

const record: Str = embed "golden/summer.txt"

// An entry has a line for the hidden phrase, and then one for each herder's taste and answers.
fn entries() -> List<Str> { record.trim().split_text("\n\n").list() }

fn entry_for(number: EveningNumber) -> Text {
  tonight = Evening(number)
  herders = tonight.herders.map(herder => {
    answers = answers_of(herder, tonight).map(answer => written(answer))
    "{herder.alp.name} {herder.taste.name}: {answers.join(", ")}"
  })

  "evening {number}: {written(tonight.hidden)}\n{herders.join("\n")}"
}

test "all hundred evenings have the hidden phrase, the tastes and the answers on record" {
  set_time_limit(120s)
  expect entries().size == 100 and summer_evenings == 100
  for index, entry in entries() { expect entry_for(index + 1) == entry }
}

fn phrases_on(line: Str) -> List<Phrase> {
  calls = line.cut(':').1 else panic("{line} has no phrases")
  calls.split(',').list().map(call => phrase(call))
}

// On each evening, this player copied Vreni's four answers, took a hint, and then won.
fn diary_of_a_whole_summer() -> Text {
  var sittings = List<Text>()
  for index, entry in entries() {
    lines = entry.lines()
    calls = (phrases_on(lines[1]) + phrases_on(lines[0])).map(call => written(call))
    sittings.push(entry_text(index + 1, calls, hints: ["ueli"]))
  }

  diary_of(sittings, last_played: 1)
}

// The test above runs as native code, and this one runs the JavaScript that people get.
test "a summer that was saved is still won on the page, with the answers on record"
    with test_tabs, Speaker = Silence {} {
  set_time_limit(120s)
  tab = open_saved(diary_of_a_whole_summer())
  for entry in entries() {
    phrases = entry.lines().flat_map(line => phrases_on(line))
    expect tab.texts(css(".hidden-phrase text, .answers text"))
      == phrases.flat_map(call => call.map(note => "{note.harmonic}"))
    expect tab.texts(css(".outcome p")) == ["In 5 calls and with 1 hint, before nightfall."]
    tab.click(css(".outcome .primary"))
  }
}
