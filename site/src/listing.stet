// The sheet seen as a list of entries, each a zone with its bays as they're picked.
import ./floor { Aisle, Bay }
import ./sheet { Saved, Sheet, Zone, aisle_comes_with_its_zone, bay_comes_with_its_aisle }

part proofs/listing

pub data Entry { zone: Zone, bays: List<Bay> }

spec fn bays_of(sheet: Sheet, zone: Zone) -> [Bay] {
  sheet.aisles_in(zone).flat_map(aisle => sheet.bays_in(aisle))
}

spec fn has_entries(sheet: Sheet, entries: [Entry]) -> Bool {
  entries.map(entry => entry.zone) == sheet.zones
    and every entry in entries { entry.bays == bays_of(sheet, entry.zone) }
}

pub fn entries_of(sheet: Sheet) -> List<Entry> {
  claim has_entries(sheet, result)

  sheet.zones.map(zone => Entry { zone, bays: sheet.bays_under(:zone(zone)) })
}

spec fn unnamed_bays(sheet: Sheet, zone: Zone, given: [Entry]) -> [Bay] {
  bays_of(sheet, zone).filter(bay => not given.flat_map(entry => entry.bays).has(bay))
}

// What's named comes first. The other zones follow, and the other bays stay in their zones, after
// any that are named there. Both keep the order that they had.
pub spec fn follows(after: Sheet, before: Sheet, given: [Entry]) -> Bool {
  zones = given.map(entry => entry.zone)
  after.zones == zones + before.zones.filter(zone => not zones.has(zone))
    and (every entry in given {
      bays_of(after, entry.zone) == entry.bays + unnamed_bays(before, entry.zone, given)
    })
    and every zone: Zone {
      zones.has(zone) or bays_of(after, zone) == unnamed_bays(before, zone, given)
    }
}

// The sheet rearranged to follow the entries. Returns none if they give a zone or a bay twice, or
// if an aisle would be split.
pub fn arranged(sheet: Sheet, given: [Entry]) -> Sheet? {
  // If any sheet follows the entries then that's the answer, and no other is ever given.
  claim every after: Sheet { (result == after) == follows(after, sheet, given) }

  // A sheet's own entries give exactly that sheet, whichever sheet they're applied to.
  claim every own: Sheet {
    if has_entries(own, given) { result == own }
  } by {
    if has_entries(own, given) { own_entries_are_followed(own, sheet, given) }
  }

  // The bays that she names are picked in her order, and under the zones that she gives.
  spec named = given.flat_map(entry => entry.bays)
  claim if result is some(after) { after.route().filter(bay => named.has(bay)) == named }
  claim if result is some(after) {
    every entry in given {
      every bay in entry.bays { after.zone_of(bay.aisle) == entry.zone }
    }
  }

  entries = completed(sheet, given)
  prove every after: Sheet { has_entries(after, entries) == follows(after, sheet, given) } by {
    completed_entries_follow(after, sheet, given, entries)
  }

  after = try sheet_with(entries)
  proof named_bays_keep_their_order(after, sheet, given, entries)
  proof named_bays_are_in_their_zones(after, sheet, given)
  after
}

// The given entries, followed by the zones that they leave out. Each zone also gets those of its
// bays that no entry names.
pub fn completed(sheet: Sheet, given: [Entry]) -> List<Entry> {
  claim is_completion(result, sheet, given)

  named = given.flat_map(entry => entry.bays)
  zones = given.map(entry => entry.zone)
  others = sheet.zones.filter(zone => not zones.has(zone))
  given.map(entry => Entry { ..entry, bays: entry.bays + left_out(sheet, entry.zone, named) })
    + others.map(zone => Entry { zone, bays: left_out(sheet, zone, named) })
}

fn left_out(sheet: Sheet, zone: Zone, named: [Bay]) -> List<Bay> {
  sheet.bays_under(:zone(zone)).filter(bay => not named.has(bay))
}

// The sheet that has just these entries, if there is one.
fn sheet_with(entries: [Entry]) -> Sheet? {
  claim every sheet: Sheet { (result == sheet) == has_entries(sheet, entries) }

  // A sheet can't hold a split aisle, so this may have gathered that one's bays together.
  sheet = try Sheet.restore(saved_form(entries))
  if entries_of(sheet) == entries { sheet } else { none }
}

fn saved_form(entries: [Entry]) -> Saved {
  // Nothing about a sheet is lost in its entries.
  claim every sheet: Sheet {
    if has_entries(sheet, entries) { result == sheet.saved() }
  } by {
    if has_entries(sheet, entries) { entries_keep_everything(sheet, entries) }
  }

  route = entries.flat_map(entry => entry.bays)
  Saved {
    zones: entries.map(entry => entry.zone),
    zone_aisles: [
      listed_aisles(entries, :blue),
      listed_aisles(entries, :green),
      listed_aisles(entries, :amber),
    ],
    aisle_bays: [
      listed_bays(route, :a),
      listed_bays(route, :b),
      listed_bays(route, :c),
      listed_bays(route, :d),
      listed_bays(route, :e),
      listed_bays(route, :f),
    ],
  }
}

// Each aisle has just one bay 1, which stands for it here.
fn listed_aisles(entries: [Entry], zone: Zone) -> List<Aisle> {
  found = entries.first_where(entry => entry.zone == zone) else return []
  found.bays.filter(bay => bay.number == 1).map(bay => bay.aisle)
}

fn listed_bays(route: [Bay], aisle: Aisle) -> List<Bay> { route.filter(bay => bay.aisle == aisle) }
