// Reads what's saved in the browser, and keeps every evening that can be read in full.
import json
import ./diary { Diary }
import ./draft { Draft }
import ./entries { Entry }
import ./evening { EveningNumber }
import ./sitting { Sitting }

// Damage can also hide which evenings it took.
pub data Salvage { diary: Diary = Diary(), lost: List<Int> = [], has_unnamed_loss: Bool = false }

// Nearly every diary is just as the page wrote it, which is several times quicker to check.
fn untouched_diary(text: Str) -> Diary? {
  written = try json.try_decode<Diary>(text)
  is_in_summer = written.sittings.all((number, _) => EveningNumber.of(number) is not none)
  if is_in_summer and json.encode(written) == text { written } else { none }
}

pub fn of_diary(text: Str) -> Salvage {
  if untouched_diary(text) is some(untouched) { return Salvage { diary: untouched } }
  doc = json.parse(text) catch _ { return of_broken_diary(text) }
  sittings = doc.at("sittings")
  if sittings.as_list() is none {
    is_unplayed = sittings.value() is :missing and is_sound(doc.root(), ["last_played", "sittings"])
    if not is_unplayed { return of_broken_diary(text) }
  }

  pieces = items_of(sittings).map(item => item.json())
  gather(pieces.map(piece => read_sitting(piece)), doc.at("last_played").as_int())
}

// This goes by the way that the page lays its text out.
fn of_broken_diary(text: Str) -> Salvage {
  var found = entries.split(text).map(piece => read_sitting(piece))
  is_cut_short = not text.ends_with("]]\}")
  if is_cut_short { found.push(Entry { number: none, value: none }) }
  gather(found, text.strip_prefix(`{"last_played":`)?.cut(',').0.to_int())
}

fn read_sitting(piece: Str) -> Entry<Sitting> {
  entry = entries.read<Sitting>(piece)
  doc = json.parse(piece) catch _ { return Entry { ..entry, value: none } }
  played = doc.root().item(1)
  notes = items_of(played.at("calls")).flat_map(call => items_of(call))
  is_whole = is_sound_sitting(played) and notes.all(note => is_sound(note, ["harmonic", "beats"]))
  if is_whole { entry } else { Entry { ..entry, value: none } }
}

fn items_of(list: json.Node) -> List<json.Node> { (list.as_list() else json.no_items).list() }

// JSON's reader would give a default to a field that's misspelled or null, and that's a guess.
fn is_sound(record: json.Node, names: [Str]) -> Bool {
  members = record.as_object() else return false
  given = names.count(name => record.at(name).has_value())
  given == names.size or given == members.count()
}

// The guesses may be left out beside a later build's field, but a stray list may be them,
// misspelled.
fn is_sound_sitting(played: json.Node) -> Bool {
  if is_sound(played, ["calls", "hints", "guesses"]) { return true }
  members = played.as_object() else return false
  is_sound(played, ["calls", "hints"])
    and played.at("guesses").value() is :missing
    and members.list().count(member => member.value.as_list() is not none) == 2
}

fn gather(found: [Entry<Sitting>], last_played: Int?) -> Salvage {
  claim result.diary.sittings == entries.keep(found)

  // No play is lost without a word.
  claim every entry in found {
    entry.is_in(result.diary.sittings)
      or result.has_unnamed_loss
      or (entry.number is some(number) and result.lost.has(number))
  }

  // An evening that's said to be lost really does start afresh.
  claim every number in result.lost { not result.diary.sittings.has(number) }

  kept = entries.keep(found)
  var lost = List<Int>(), has_unnamed_loss = false
  for entry in found {
    if entry.is_in(kept) { continue }
    if entry.number is some(number) and not kept.has(number) {
      if not lost.has(number) { lost.push(number) }
    } else {
      has_unnamed_loss = true
    }
  }

  // If the evening last played can't be read, the first one opens.
  last = EveningNumber.of(last_played else 1) else 1
  is_last_lost = lost.has(last) or (has_unnamed_loss and not kept.has(last))
  Salvage { diary: Diary.of(if is_last_lost { 1 } else { last }, kept), lost, has_unnamed_loss }
}

// Fills the gaps from a diary that was read before the damage.
pub fn Salvage.over(self, earlier: Diary) -> Salvage {
  var sittings = copy earlier.sittings
  for number, played in @diary.sittings { sittings[number] = played }
  Salvage {
    ..self,
    diary: Diary.of(earlier.last_played, sittings),
    lost: @lost.filter(number => not sittings.has(number)),
  }
}

// What to tell the player, if any play was lost.
pub fn Salvage.notice(self) -> Text? {
  claim (result is none) == (@lost.is_empty() and not @has_unnamed_loss)

  numbers = @lost.sorted().map(number => "{number}")
  last = numbers.last() else {
    if not @has_unnamed_loss { return none }
    if @diary.sittings.is_empty() {
      return "Your saved summer couldn’t be read, so it starts over."
    }

    return "Part of your saved summer couldn’t be read. The damage hides which evenings it held."
  }

  earlier = numbers[..numbers.size - 1].join(", ")
  named = if numbers.size == 1 {
    "evening {last} couldn’t be read, so it starts"
  } else {
    "evenings {earlier} and {last} couldn’t be read, so they start"
  }

  more = if @has_unnamed_loss { " Other evenings may have been lost too." } else { "" }
  "Your saved play on {named} afresh.{more}"
}

// This is none if there's any damage.
pub fn whole_diary(text: Str) -> Diary? {
  if untouched_diary(text) is some(untouched) { return untouched }
  salvaged = of_diary(text)
  is_whole = salvaged.notice() is none and json.try_decode<Diary>(text) == salvaged.diary
  if is_whole { salvaged.diary } else { none }
}

pub fn of_drafts(text: Str) -> Map<Int, Draft> {
  entries.keep(entries.split(text).map(piece => entries.read<Draft>(piece)))
}
