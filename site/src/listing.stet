// The sheet seen as a list of zones, each with its bays as they're picked.
import ./floor { Aisle, Bay }
import ./sheet { Saved, Sheet, Zone, aisle_comes_with_its_zone, bay_comes_with_its_aisle }

part proofs/listing

pub data Line { zone: Zone, bays: List<Bay> }

spec fn bays_of(sheet: Sheet, zone: Zone) -> [Bay] {
  sheet.aisles_in(zone).flat_map(aisle => sheet.bays_in(aisle))
}

spec fn has_lines(sheet: Sheet, lines: [Line]) -> Bool {
  lines.map(line => line.zone) == sheet.zones
    and every line in lines { line.bays == bays_of(sheet, line.zone) }
}

pub fn lines_of(sheet: Sheet) -> List<Line> {
  claim has_lines(sheet, result)

  sheet.zones.map(zone => Line { zone, bays: sheet.bays_under(zone) })
}

spec fn unnamed_bays(sheet: Sheet, zone: Zone, given: [Line]) -> [Bay] {
  bays_of(sheet, zone).filter(bay => not given.flat_map(line => line.bays).has(bay))
}

// What's named comes first. The other zones follow, and the other bays stay in their zones, after
// any that are named there. Both keep the order that they had.
pub spec fn follows(after: Sheet, before: Sheet, given: [Line]) -> Bool {
  zones = given.map(line => line.zone)
  after.zones == zones + before.zones.filter(zone => not zones.has(zone))
    and (every line in given {
      bays_of(after, line.zone) == line.bays + unnamed_bays(before, line.zone, given)
    })
    and every zone: Zone {
      zones.has(zone) or bays_of(after, zone) == unnamed_bays(before, zone, given)
    }
}

// The sheet rearranged to follow the lines. Returns none if they give a zone or a bay twice, or if
// an aisle would be split.
pub fn arranged(sheet: Sheet, given: [Line]) -> Sheet? {
  // If any sheet follows the lines then that's the answer, and no other is ever given.
  claim every after: Sheet { (result == after) == follows(after, sheet, given) }

  // A sheet's own lines give exactly that sheet, whichever sheet they're applied to.
  claim every own: Sheet {
    if has_lines(own, given) { result == own }
  } by {
    if has_lines(own, given) { own_lines_are_followed(own, sheet, given) }
  }

  // The bays that she names are picked in her order, and under the zones that she gives.
  spec named = given.flat_map(line => line.bays)
  claim if result is some(after) { after.route().filter(bay => named.has(bay)) == named }
  claim if result is some(after) {
    every line in given {
      every bay in line.bays { after.zone_of(bay.aisle) == line.zone }
    }
  }

  lines = completed(sheet, given)
  prove every after: Sheet { has_lines(after, lines) == follows(after, sheet, given) } by {
    completed_lines_follow(after, sheet, given, lines)
  }

  after = try sheet_with(lines)
  proof named_bays_keep_their_order(after, sheet, given, lines)
  proof named_bays_are_in_their_zones(after, sheet, given)
  after
}

// The given lines, followed by the zones that they leave out. Each zone also gets those of its bays
// that no line names.
pub fn completed(sheet: Sheet, given: [Line]) -> List<Line> {
  claim is_completion(result, sheet, given)

  named = given.flat_map(line => line.bays)
  zones = given.map(line => line.zone)
  others = sheet.zones.filter(zone => not zones.has(zone))
  given.map(line => Line { ..line, bays: line.bays + left_out(sheet, line.zone, named) })
    + others.map(zone => Line { zone, bays: left_out(sheet, zone, named) })
}

fn left_out(sheet: Sheet, zone: Zone, named: [Bay]) -> List<Bay> {
  sheet.bays_under(zone).filter(bay => not named.has(bay))
}

// The sheet that has just these lines, if there is one.
fn sheet_with(lines: [Line]) -> Sheet? {
  claim every sheet: Sheet { (result == sheet) == has_lines(sheet, lines) }

  // A sheet can't hold a split aisle, so this may have gathered that one's bays together.
  sheet = try Sheet.restore(saved_form(lines))
  if lines_of(sheet) == lines { sheet } else { none }
}

fn saved_form(lines: [Line]) -> Saved {
  // Nothing about a sheet is lost in its lines.
  claim every sheet: Sheet {
    if has_lines(sheet, lines) { result == sheet.saved() }
  } by {
    if has_lines(sheet, lines) { lines_keep_everything(sheet, lines) }
  }

  route = lines.flat_map(line => line.bays)
  Saved {
    zones: lines.map(line => line.zone),
    zone_aisles: [aisles_in(lines, :blue), aisles_in(lines, :green), aisles_in(lines, :amber)],
    aisle_bays: [
      bays_in(route, :a),
      bays_in(route, :b),
      bays_in(route, :c),
      bays_in(route, :d),
      bays_in(route, :e),
      bays_in(route, :f),
    ],
  }
}

// Each aisle has just one bay 1, which stands for it here.
fn aisles_in(lines: [Line], zone: Zone) -> List<Aisle> {
  found = lines.first_where(line => line.zone == zone) else return []
  found.bays.filter(bay => bay.number == 1).map(bay => bay.aisle)
}

fn bays_in(route: [Bay], aisle: Aisle) -> List<Bay> { route.filter(bay => bay.aisle == aisle) }
