// The text of a saved diary. It's spelled out here, apart from the page's own writer, so that it
// stays the text that's in people's browsers.
import ./notation { notes }

fn call_text(call: Str) -> Text {
  played = notes(call).map(note => "\{\"harmonic\":{note.harmonic},\"beats\":{note.beats}\}")
  "[{played.join(",")}]"
}

// An evening with no guesses, which is saved just as it was before there were any.
pub fn entry_text(night: Int, calls: [Str], hints: [Str] = []) -> Text {
  sent = calls.map(call => call_text(call)).join(",")
  taken = hints.map(alp => "\"{alp}\"").join(",")
  "[{night},\{\"calls\":[{sent}],\"hints\":[{taken}]\}]"
}

pub fn diary_of(entries: [Text], last_played: Int? = none) -> Text {
  opening = if last_played is some(night) { "\"last_played\":{night}," } else { "" }
  "\{{opening}\"sittings\":[{entries.join(",")}]\}"
}
