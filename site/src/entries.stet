// A saved map of evenings is a list of entries such as [2,{…}]. Taking them one at a time keeps
// damage to one from costing another.
import json { Json }
import ./evening { EveningNumber }

const digits = ascii_set("0123456789")

// Either half is none if it can't be read.
pub data Entry<T> { number: EveningNumber?, value: T? }

pub fn Entry.is_in<T: Equal>(self, kept: Map<Int, T>) -> Bool {
  @number is some(number) and @value is some(value) and kept.get(number) == value
}

// Gives each entry's text. If the list isn't JSON any more, they're found by how they begin.
pub fn split(text: Str) -> List<Text> {
  if json.try_decode<List<json.RawJson>>(text) is some(items) { return items.map(it => it.json()) }
  var pieces = List<Text>(), end = text.size
  for start in reverse 0..text.size {
    if text[start] == '[' and label_of(text[start..end]) is not none {
      pieces.extend(pieces_of(text[start..end]).reversed())
      end = start
    }
  }

  // No list should have closed before the first entry that could be found.
  if pieces.is_empty() or text[..end].has(']') { pieces.push(text[..end]) }
  pieces.reversed()
}

// If an entry is still JSON, any words after it are what's left of one whose beginning was damaged.
fn pieces_of(stretch: Str) -> List<Text> {
  var depth = 0, size = 0
  for byte in stretch.bytes {
    if byte == '[' { depth += 1 }
    if byte == ']' { depth -= 1 }
    size += 1
    if depth == 0 { break }
  }

  (first, rest) = (stretch[..size], stretch[size..])
  if json.RawJson.read_json(first) is none { return [stretch] }
  if rest.bytes.all(byte => byte is ',' | ']' | '}') { [first] } else { [first, rest] }
}

fn label_of(piece: Str) -> Int? {
  rest = try piece.strip_prefix("[")
  size = rest.bytes.skip(0, digits)
  if rest.bytes.get(size) == ',' { rest[..size].to_int() } else { none }
}

pub fn read<T: Json + Copy + Owned>(piece: Str) -> Entry<T> {
  Entry {
    number: label_of(piece).map(label => EveningNumber.of(label)) else none,
    value: json.try_decode<(Int, T)>(piece).map(pair => pair.1),
  }
}

// If two entries give different accounts of one evening, there's no telling which is true.
pub fn keep<T: Equal + Copy + Owned>(entries: [Entry<T>]) -> Map<Int, T> {
  // Nothing is made up, or moved to another evening.
  claim every number, value in result {
    any entry in entries { entry.number == number and entry.value == value }
  }

  // An entry that can be read is kept, whatever has become of the other evenings.
  claim every entry in entries {
    if entry.number is some(number) and entry.value is some(value) {
      (result.get(number) == value) == every other in entries {
        other.number != number or other.value is none or other.value == value
      }
    }
  }

  var kept = Map<Int, T>()
  for entry in entries {
    number = entry.number else continue
    value = entry.value else continue
    is_disputed =
      entries.any(other => other.number == number and other.value is some(rival) and rival != value)
    if not is_disputed { kept[number] = value }
  }

  kept
}
