// The sheet seen as a list of zones, each with its bays as they're picked.
import ./floor { Aisle, Bay }
import ./sheet { Saved, Sheet, Zone }

pub data Line { zone: Zone, bays: List<Bay> }

pub fn lines_of(sheet: Sheet) -> List<Line> {
  sheet.zones.map(zone => Line { zone, bays: sheet.bays_under(zone) })
}

// The sheet rearranged to follow the lines. Returns none if they give a zone or a bay twice, or if
// an aisle would be split.
pub fn arranged(sheet: Sheet, given: [Line]) -> Sheet? { sheet_with(completed(sheet, given)) }

// The given lines, followed by the zones that they leave out. Each zone also gets those of its bays
// that no line names.
pub fn completed(sheet: Sheet, given: [Line]) -> List<Line> {
  named = given.flat_map(line => line.bays)
  others = sheet.zones.filter(zone => not given.any(line => line.zone == zone))
  (given + others.map(zone => Line { zone, bays: [] })).map(line => Line {
    zone: line.zone,
    bays: line.bays + sheet.bays_under(line.zone).filter(bay => not named.has(bay)),
  })
}

// The sheet that has just these lines, if there is one.
fn sheet_with(lines: [Line]) -> Sheet? {
  route = lines.flat_map(line => line.bays)
  var saved = Saved {
    zones: lines.map(line => line.zone),
    zone_aisles: [[], [], []],
    aisle_bays: [[], [], [], [], [], []],
  }

  for line in lines { saved.zone_aisles[Int(line.zone)] = aisles_of(line.bays) }
  for aisle in Aisle.all {
    saved.aisle_bays[Int(aisle)] = route.filter(bay => bay.aisle == aisle)
  }

  // A sheet can't hold a split aisle, so it would have gathered that one's bays together.
  sheet = try Sheet.restore(saved)
  if lines_of(sheet) == lines { sheet } else { none }
}

// Each aisle has just one bay 1, which stands for it here.
fn aisles_of(bays: [Bay]) -> List<Aisle> {
  bays.filter(bay => bay.number == 1).map(bay => bay.aisle)
}
