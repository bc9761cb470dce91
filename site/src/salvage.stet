// Reads what's saved in the browser, and keeps every evening that can be read in full.
//
// - An evening is *readable* if all of it can be read with nothing guessed. Any other is lost.
// - A diary is *undamaged* if its evenings are all readable, and so is the text around them. It may
//   still be laid out another way, leave a field out, or have a field from a later build.
// - An undamaged diary is *as written* if the page would write the very same text. Nearly all are,
//   and that's several times quicker to check, so it's tried first.
import json
import ./diary { Diary }
import ./draft { Draft }
import ./entries { Entry }
import ./evening { EveningNumber }
import ./sitting { Sitting }

const diary_fields: List<Str> = ["last_played", "sittings"]
const sitting_fields: List<Str> = ["calls", "hints", "guesses"]
const note_fields: List<Str> = ["harmonic", "beats"]

// Damage can also hide which evenings it took.
pub data Salvage { diary: Diary = Diary(), lost: List<Int> = [], has_unnamed_loss: Bool = false }

// This is none if there's any damage.
pub fn undamaged_diary(text: Str) -> Diary? {
  if diary_as_written(text) is some(written) { return written }
  salvaged = of_diary(text)
  is_undamaged = salvaged.notice() is none and json.try_decode<Diary>(text) == salvaged.diary
  if is_undamaged { salvaged.diary } else { none }
}

fn diary_as_written(text: Str) -> Diary? {
  written = try json.try_decode<Diary>(text)
  is_in_summer = written.sittings.all((number, _) => EveningNumber.of(number) is not none)
  if is_in_summer and json.encode(written) == text { written } else { none }
}

pub fn of_diary(text: Str) -> Salvage {
  if diary_as_written(text) is some(written) { return Salvage { diary: written } }
  doc = json.parse(text) catch _ { return of_broken_diary(text) }
  sittings = doc.at("sittings")
  if sittings.as_list() is none {
    is_unplayed = sittings.value() is :missing and has_readable_fields(doc.root(), diary_fields)
    if not is_unplayed { return of_broken_diary(text) }
  }

  pieces = items_of(sittings).map(item => item.json())
  gather(pieces.map(piece => read_sitting(piece)), doc.at("last_played").as_int())
}

// This goes by the way that the page lays its text out.
fn of_broken_diary(text: Str) -> Salvage {
  var found = entries.split(text).map(piece => read_sitting(piece))
  is_cut_short = not text.ends_with("]]\}")
  if is_cut_short { found.push(Entry { number: none, value: none }) }
  gather(found, text.strip_prefix(`{"last_played":`)?.cut(',').0.to_int())
}

// The entry has no value unless its evening is readable.
fn read_sitting(piece: Str) -> Entry<Sitting> {
  entry = entries.read<Sitting>(piece)
  doc = json.parse(piece) catch _ { return Entry { ..entry, value: none } }
  played = doc.root().item(1)
  notes = items_of(played.at("calls")).flat_map(call => items_of(call))
  is_readable = has_readable_fields(played, sitting_fields)
    and notes.all(note => has_readable_fields(note, note_fields))
  if is_readable { entry } else { Entry { ..entry, value: none } }
}

fn items_of(list: json.Node) -> List<json.Node> { (list.as_list() else json.no_items).list() }

// JSON's reader would give a default to a field that's null or misspelled, and that's a guess. So
// each field has to have a value, or be left out with no stray member that could be it.
fn has_readable_fields(record: json.Node, fields: [Str]) -> Bool {
  members = record.as_object() else return false
  for field in fields {
    if record.at(field).has_value() { continue }
    if record.at(field).value() is not :missing { return false }
    if members.list().any(it => not fields.has(it.name) and could_be(field, it)) { return false }
  }

  true
}

// The page itself leaves the guesses out when there are none. So a stray member beside them is
// taken for a later build's field, unless it's a list, as they are.
fn could_be(field: Str, stray: json.Member) -> Bool {
  field != "guesses" or stray.value.as_list() is not none
}

fn gather(found: [Entry<Sitting>], last_played: Int?) -> Salvage {
  claim result.diary.sittings == entries.keep(found)

  // No play is lost without a word.
  claim every entry in found {
    entry.is_in(result.diary.sittings)
      or result.has_unnamed_loss
      or (entry.number is some(number) and result.lost.has(number))
  }

  // An evening that's said to be lost really does start afresh.
  claim every number in result.lost { not result.diary.sittings.has(number) }

  kept = entries.keep(found)
  var lost = List<Int>(), has_unnamed_loss = false
  for entry in found {
    if entry.is_in(kept) { continue }
    if entry.number is some(number) and not kept.has(number) {
      if not lost.has(number) { lost.push(number) }
    } else {
      has_unnamed_loss = true
    }
  }

  // If the evening last played can't be read, the first one opens.
  last = EveningNumber.of(last_played else 1) else 1
  is_last_lost = lost.has(last) or (has_unnamed_loss and not kept.has(last))
  Salvage { diary: Diary.of(if is_last_lost { 1 } else { last }, kept), lost, has_unnamed_loss }
}

// Fills the gaps from a diary that was read before the damage.
pub fn Salvage.filled_from(self, earlier: Diary) -> Salvage {
  var sittings = copy earlier.sittings
  for number, played in @diary.sittings { sittings[number] = played }
  Salvage {
    ..self,
    diary: Diary.of(earlier.last_played, sittings),
    lost: @lost.filter(number => not sittings.has(number)),
  }
}

// What to tell the player, if any play was lost.
pub fn Salvage.notice(self) -> Text? {
  claim (result is none) == (@lost.is_empty() and not @has_unnamed_loss)

  numbers = @lost.sorted().map(number => "{number}")
  last = numbers.last() else {
    if not @has_unnamed_loss { return none }
    if @diary.sittings.is_empty() {
      return "Your saved summer couldn’t be read, so it starts over."
    }

    return "Part of your saved summer couldn’t be read. The damage hides which evenings it held."
  }

  earlier = numbers[..numbers.size - 1].join(", ")
  named = if numbers.size == 1 {
    "evening {last} couldn’t be read, so it starts"
  } else {
    "evenings {earlier} and {last} couldn’t be read, so they start"
  }

  more = if @has_unnamed_loss { " Other evenings may have been lost too." } else { "" }
  "Your saved play on {named} afresh.{more}"
}

pub fn of_drafts(text: Str) -> Map<Int, Draft> {
  entries.keep(entries.split(text).map(piece => entries.read<Draft>(piece)))
}
