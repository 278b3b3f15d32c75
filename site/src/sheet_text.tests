import random
import ./helpers { random_sheet }

// What the text makes of the original sheet. A slash stands for a line break.
fn outcome(text: Str) -> Text {
  after = applied(Sheet.original(), text.replace("/", "\n")) catch bad { return bad.message() }
  write(after).replace("\n", "/")
}

test outcome {
  "Blue:"                       => "Blue: A1 A2 A3 A4 B1 B2 B3 B4/Green: C1 C2 C3 C4 D1 D2 D3 D4/Amber: E1 E2 E3 E4 F1 F2 F3 F4"
  "Green: C4"                   => "Green: C4 C1 C2 C3 D1 D2 D3 D4/Blue: A1 A2 A3 A4 B1 B2 B3 B4/Amber: E1 E2 E3 E4 F1 F2 F3 F4"
  "Blue: B2/Amber: A1 A2 A3 A4" => "Blue: B2 B1 B3 B4/Amber: A1 A2 A3 A4 E1 E2 E3 E4 F1 F2 F3 F4/Green: C1 C2 C3 C4 D1 D2 D3 D4"
  "\u{feff} \u{a0}aMBER\t:c4,,C3\u{a0}c2\tC1 ,d1 D2 D3 D4,\r/ \u{a0}\r/" => "Amber: C4 C3 C2 C1 D1 D2 D3 D4 E1 E2 E3 E4 F1 F2 F3 F4/Blue: A1 A2 A3 A4 B1 B2 B3 B4/Green:"
  ""                            => "There are no zones. Enter at least one."
  " //"                         => "There are no zones. Enter at least one."
  "Blue: A1//Green: G1"         => "Line 3: “G1” isn’t a bay. The aisles are A to F, and their bays 1 to 4."
  "Blue: A1x2"                  => "Line 1: “A1x2” isn’t a bay. The aisles are A to F, and their bays 1 to 4."
  "Blue:/blue:"                 => "Line 2: Blue zone is given twice."
  "Red: A1"                     => "Line 1: “Red” isn’t a zone. The zones are Blue, Green and Amber."
  ": A1"                        => "Line 1: There’s no zone before the colon."
  "A1 A2"                       => "Line 1: There’s no colon. Write a zone, a colon, and then the bays."
  "Blue: A1 A2 a1"              => "Line 1: Bay A1 is named twice."
  "Blue: A1/Green: A1"          => "Line 2: Bay A1 is named twice."
  "Blue: F4"                    => "Line 1: That would split aisle F. Name all four of its bays together, on one line."
}

test "a line with two faults is refused for the first that's met" {
  expect outcome("Red: G1").starts_with("Line 1: “Red” isn’t a zone.")
  expect outcome("Blue: A1/blue: G1").starts_with("Line 2: “G1” isn’t a bay.")
  expect outcome("Blue: A1/Blue: A1") == "Line 2: Blue zone is given twice."
  expect outcome("Blue: A1 B1 A1") == "Line 1: Bay A1 is named twice."
}

test "a split aisle is named, at the line that splits it" {
  (text, number, aisle) = each(
    ("Blue: A1 B1 A2", 1, Aisle.a),
    ("Blue: A1 B1", 1, Aisle.a),
    ("Blue: A1 A2 A3 A4 C1\nRed:", 1, Aisle.c),
    ("Blue: A1 A2\nGreen: A3 A4", 2, Aisle.a),
    ("\nBlue: A1\n\nGreen: D4\nAmber: F1", 4, Aisle.d),
    ("\nBlue: B2\n\nGreen: C1", 2, Aisle.b),
  )
  expect applied(Sheet.original(), text) fails bad
    and bad == BadText { line_number: number, reason: explain(:split_aisle(aisle)) }
}

test "a line isn't blamed for a typing slip in the one that would make it good" {
  expect outcome("Blue: B2/Amber: A1 A2 A3 A5").starts_with("Line 2: “A5”")
}

test "a sheet's own text gives that sheet, whichever it's applied to" (seed: u64, other: u64) {
  sheet = random_sheet(seed)
  expect applied(random_sheet(other), write(sheet)) == sheet
}

// Applying entries, done on paper. The zones and bays that are named come first, and the rest
// follow in their present order, each bay in its present zone. Returns none if that splits an
// aisle.
fn wanted_text(sheet: Sheet, given: [Entry]) -> Text? {
  var zones = given.map(entry => entry.zone), lines = List<Text>(), aisles = List<Aisle>()
  for zone in sheet.zones {
    if not zones.has(zone) { zones.push(zone) }
  }

  for zone in zones {
    var bays = given.filter(entry => entry.zone == zone).flat_map(entry => entry.bays)
    for bay in sheet.route() {
      is_named = given.any(entry => entry.bays.has(bay))
      if not is_named and sheet.zone_of(bay.aisle) == zone { bays.push(bay) }
    }

    for at, bay in bays {
      if at == 0 or bays[at - 1].aisle != bay.aisle { aisles.push(bay.aisle) }
    }

    lines.push((["{zone.title.cut(' ').0}:"] + bays.map(bay => bay.code())).join(" "))
  }

  if aisles.size == Aisle.all.size { lines.join("\n") } else { none }
}

// Some of another sheet's entries, cut short, and now and then with two bays swapped.
fn random_entries(seed: u64) -> List<Entry> {
  var dice = random.new(seed)
  var entries = listing.entries_of(random_sheet(seed))
  entries.truncate(1 + dice.below(3))
  for edit entry in entries {
    size = entry.bays.size
    if size > 0 and dice.below(4) == 0 { entry.bays.swap(dice.below(size), dice.below(size)) }
    entry.bays.truncate(dice.below(size + 1))
    if dice.below(2) == 0 { entry.bays.truncate(entry.bays.size / 4 * 4) }
  }

  entries
}

test "text is followed to the letter, and is refused only if that would split an aisle" {
  var refused = 0, taken_with_part_of_an_aisle = 0
  for seed in 0..1000 {
    (sheet, given) = (random_sheet(u64(seed) + 1000), random_entries(u64(seed)))
    text = given.map(entry => write_entry(entry)).join("\n")
    wanted = wanted_text(sheet, given) else {
      expect applied(sheet, text) fails bad
        and bad.line_number is not none
        and bad.reason.starts_with("That would split aisle")
      refused += 1
      continue
    }

    after = applied(sheet, text)
    expect write(after) == wanted
    named = given.flat_map(entry => entry.bays)
    expect after.route().filter(bay => named.has(bay)) == named
    expect given.all(entry => entry.bays.all(bay => after.zone_of(bay.aisle) == entry.zone))
    if named.size % 4 != 0 { taken_with_part_of_an_aisle += 1 }
  }

  expect refused > 100 and taken_with_part_of_an_aisle > 20
}

test "any lines are taken or refused, without a panic" (seed: u64, given: List<Entry>) {
  _ = applied(random_sheet(seed), given.map(entry => write_entry(entry)).join("\n")) catch _ {
    return
  }
}
