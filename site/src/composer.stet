// Makes up phrases from a seeded generator. Notes drawn one by one would seldom form an arch or a
// smooth line, so each phrase follows a contour.
import random { Rng }
import ./horn { Beats, Harmonic, Note, Phrase }

type Contour = rising | falling | over | under | strolling | roaming

const all_harmonics: List<Harmonic> = [4, 5, 6, 7, 8, 9, 10, 11, 12]

// These make the major chord that most real alphorn calls keep to.
const chord_harmonics: List<Harmonic> = [4, 5, 6, 8, 10, 12]

const sizes = [3, 4, 4, 4, 5, 5, 5, 6, 6, 7, 8]

pub fn compose(edit rng: Rng) -> Phrase {
  harmonics = draw_line(edit rng, size: pick(edit rng, sizes))
  lengths = draw_rhythm(edit rng, size: harmonics.size)
  notes = List.filled_by(harmonics.size, i => Note { harmonic: harmonics[i], beats: lengths[i] })
  Phrase.of(notes) else panic("a rhythm always fits in one breath")
}

fn draw_line(edit rng: Rng, size: Int) -> List<Harmonic> {
  palette = if size <= chord_harmonics.size and rng.below(2) == 0 {
    chord_harmonics
  } else {
    all_harmonics
  }

  ladder = rng.sample(palette, size).sorted()
  match pick(edit rng, Contour.all) {
    :rising => ladder
    :falling => ladder.reversed()
    :over => there_and_back(edit rng, ladder)
    :under => there_and_back(edit rng, ladder.reversed())
    :strolling => stroll(edit rng, size)
    :roaming => List.filled_by(size, _ => pick(edit rng, palette))
  }
}

// Goes to the last of the stops, visiting some of the others on the way and the rest coming back.
fn there_and_back(edit rng: Rng, stops: [Harmonic]) -> List<Harmonic> {
  var there = List<Harmonic>(), back = List<Harmonic>()
  var is_outward = rng.below(2) == 0
  for stop in stops {
    if is_outward { there.push(stop) } else { back.push(stop) }
    if rng.below(4) > 0 { is_outward = not is_outward }
  }

  there + back.reversed()
}

fn stroll(edit rng: Rng, size: Int) -> List<Harmonic> {
  var here = pick(edit rng, all_harmonics)
  var line = List<Harmonic>()
  for _ in 0..size {
    line.push(here)
    step = pick(edit rng, [-1, -1, 0, 1, 1])
    here = Harmonic.of(here + step) else (here - step)
  }

  line
}

fn draw_rhythm(edit rng: Rng, size: Int) -> List<Beats> {
  if rng.below(6) == 0 {
    return List.filled(size, Beats(1 + rng.below(horn.breath_beats / size)))
  }

  var lengths = List.filled(size, Beats(1))
  var spare = horn.breath_beats - size
  for _ in 0..=rng.below(4) {
    i = rng.below(size)
    extra = min(1 + rng.below(3), min(spare, horn.longest_note - lengths[i]))
    lengths[i] += extra
    spare -= extra
  }

  lengths
}

fn pick<T: Copy>(edit rng: Rng, choices: [T]) -> T { choices[rng.below(choices.size)] }
