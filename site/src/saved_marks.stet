// Each herder's marks, by evening. Each evening's are saved under a key of their own, so that no
// damage to them can reach another's. They have no slot, which would set damaged text aside.
import json { Json }
import ./evening { Alp, EveningNumber, summer_evenings }
import ./marks { Marks, Stroke }
import ./overlay { Overlay }
import ./saving
import ./taste { Taste }

const key_prefix = "alphorn-marks-"

// One evening's marks.
data Slate { marks: Map<Alp, Marks> }

Slate is Json { is_saved = true }

pub helper keeper() {
  var at_opening = read_saved()

  live penciled =
    saving.map_routine(key_prefix, @at_opening, () => read_saved(), on.write: write(value))

  pub fn get(number: EveningNumber, alp: Alp) -> Marks { @penciled.get((number, alp)) else Marks() }

  pub fn apply(number: EveningNumber, alp: Alp, stroke: Stroke, liking: Taste) {
    @penciled.change((number, alp), earlier => {
      var marked = earlier else Marks()
      marked.apply(stroke, liking)
      marked
    })
  }
}

fn read_saved() -> Map<(Int, Alp), Marks> {
  var found = Map<(Int, Alp), Marks>()
  for number in 1..=summer_evenings {
    text = Storage.get(:local, "{key_prefix}{number}") else continue

    // Marks that aren't just as the page wrote them are damaged, and are dropped.
    if json.try_decode<Slate>(text) is some(slate) and json.encode(slate) == text {
      for alp, marked in slate.marks { found[(number, alp)] = marked }
    }
  }

  found
}

// Writes each evening that has unsaved marks. If that fails, they stay unsaved.
fn write(kept: Overlay<(Int, Alp), Marks>) {
  for number in Set.of(kept.unsaved.keys().map(key => key.0)) {
    var slate = Slate { marks: Map() }
    for key, marked in kept.all() {
      if key.0 == number { slate.marks[key.1] = marked }
    }

    _ = Storage.set(:local, "{key_prefix}{number}", json.encode(slate))
  }
}
