// A sheet's text, which has a line for each zone, as in "Blue: A1 A2 A3 A4".
import ./floor { Aisle, Bay, bays_per_aisle }
import ./listing { Entry }
import ./sheet { Sheet, Zone }
import ./text_lines { BadText, explain_unknown_bay, is_blank }

type Fault =
  | no_colon
  | no_zone
  | unknown_zone(Text)
  | repeated_zone(Zone)
  | unknown_bay(Text)
  | repeated_bay(Bay)
  | split_aisle(Aisle)

pub fn write(sheet: Sheet) -> Text {
  listing.entries_of(sheet).map(entry => write_entry(entry)).join("\n")
}

fn write_entry(entry: Entry) -> Text {
  "{entry.zone.word}:{entry.bays.map(bay => " {bay.code()}").join("")}"
}

// Returns the sheet rearranged to follow the text, or fails with BadText.
pub fn applied(sheet: Sheet, text: Str) -> Sheet {
  claim if succeeds {
    parse(sheet, text) returns (given, _) and listing.follows(result, sheet, given)
  }

  (given, numbers) = parse(sheet, text)
  if listing.arranged(sheet, given) is some(after) { return after }

  // All that's left to go wrong is an aisle that no line names, coming between another's bays.
  // The completed entries begin with one for each line, and only those need looking at. The other
  // zones lose only whole aisles, since `parse_next` lets no line take part of one away.
  entries = listing.completed(sheet, given)
  for at, line_number in numbers {
    if first_split(entries[at].bays) is some(aisle) {
      fail BadText { line_number, reason: explain(:split_aisle(aisle)) }
    }
  }

  panic("whole aisles always make a sheet")
}

// Returns the entries, and the number of each one's line.
fn parse(sheet: Sheet, text: Str) -> (List<Entry>, List<Int>) {
  // The text is taken whole: each line that isn't blank gives one, in turn.
  spec entered = text.lines().filter(line => not is_blank(line))
  claim if succeeds { are_read_from(result.0, entered) }
  claim if succeeds { result.1.size == result.0.size }

  text_lines.read(
    text,
    (earlier, line) => parse_next(sheet, earlier, line),
    explain,
    "There are no zones. Enter at least one.",
  )
}

spec fn are_read_from(entries: [Entry], lines: [Str]) -> Bool {
  entries.size == lines.size
    and every i in 0..lines.size { parse_line(lines[i]) returns entry and entries[i] == entry }
}

// Refuses a line if no later one could make it good.
fn parse_next(sheet: Sheet, earlier: [Entry], line: Str) -> Entry {
  claim if succeeds { parse_line(line) returns whole and result == whole }

  entry = parse_line(line)
  if earlier.any(other => other.zone == entry.zone) { fail Fault.repeated_zone(entry.zone) }
  for at, bay in entry.bays {
    is_repeated = entry.bays[..at].has(bay) or earlier.any(other => other.bays.has(bay))
    if is_repeated { fail Fault.repeated_bay(bay) }
  }

  rest_of_aisles = sheet.bays_under(:zone(entry.zone)).filter(bay => {
    not entry.bays.has(bay) and entry.bays.any(named => named.aisle == bay.aisle)
  })

  if first_split(entry.bays + rest_of_aisles) is some(aisle) { fail Fault.split_aisle(aisle) }
  entry
}

fn parse_line(line: Str) -> Entry {
  (name, words) = text_lines.split(line) else fail Fault.no_colon
  if name.is_empty() { fail Fault.no_zone }
  zone = Zone.from_name(name.lower_ascii()) else fail Fault.unknown_zone(name)
  bays = words.map(word => {
    Bay.from_name(word.lower_ascii()) else fail Fault.unknown_bay(word)
  })

  Entry { zone, bays }
}

// The first aisle whose bays aren't all there, side by side. No bay may be listed twice.
fn first_split(bays: [Bay]) -> Aisle? {
  for run in bays.chunks(bays_per_aisle) {
    aisle = run[0].aisle
    if run.count(bay => bay.aisle == aisle) < bays_per_aisle { return aisle }
  }

  none
}

fn explain(fault: Fault) -> Text {
  match fault {
    :no_colon => "There’s no colon. Write a zone, a colon, and then the bays."
    :no_zone => "There’s no zone before the colon."
    :unknown_zone(name) => "“{name}” isn’t a zone. The zones are Blue, Green and Amber."
    :repeated_zone(zone) => "{zone.title} is given twice."
    :unknown_bay(word) => explain_unknown_bay(word)
    :repeated_bay(bay) => "Bay {bay.code()} is named twice."
    :split_aisle(aisle) => {
      "That would split aisle {aisle.letter}. Name all four of its bays together, on one line."
    }
  }
}
