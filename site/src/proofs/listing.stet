// The lemmas behind the claims about following a list of zones and their bays.
part of listing

proof fn zones_list_their_aisles_bays(sheet: Sheet, zones: [Zone]) {
  claim zones.flat_map(zone => bays_of(sheet, zone))
    == zones.flat_map(zone => sheet.aisles_in(zone)).flat_map(aisle => sheet.bays_in(aisle))

  if zones.last() is some(last) {
    others = zones[..zones.size - 1]
    zones_list_their_aisles_bays(sheet, others)
  }
}

spec fn all_aisles(sheet: Sheet) -> [Aisle] { sheet.zones.flat_map(zone => sheet.aisles_in(zone)) }

spec fn all_bays(sheet: Sheet) -> [Bay] {
  all_aisles(sheet).flat_map(aisle => sheet.bays_in(aisle))
}

proof fn route_is_the_entries(sheet: Sheet, entries: [Entry]) {
  require has_entries(sheet, entries)
  claim entries.flat_map(entry => entry.bays) == all_bays(sheet)

  zones_list_their_aisles_bays(sheet, sheet.zones)
  flat_map_same(entries, entry => entry.bays, sheet.zones, zone => bays_of(sheet, zone))
}

proof fn bays_are_under_their_aisle(sheet: Sheet, aisle: Aisle) {
  claim every bay in sheet.bays_in(aisle) { bay.aisle == aisle }
}

proof fn bays_are_under_their_zone(sheet: Sheet, zone: Zone) {
  claim every bay in bays_of(sheet, zone) { sheet.zone_of(bay.aisle) == zone }

  prove every aisle: Aisle {
    every bay in sheet.bays_in(aisle) { bay.aisle == aisle }
  }

  prove every bay in bays_of(sheet, zone) { sheet.aisles_in(zone).has(bay.aisle) }
}

proof fn bay_1_stands_for_its_aisle(sheet: Sheet, aisle: Aisle) {
  claim sheet.bays_in(aisle).filter(bay => bay.number == 1).map(bay => bay.aisle) == [aisle]

  first: Bay = match aisle {
    :a => :a1
    :b => :b1
    :c => :c1
    :d => :d1
    :e => :e1
    :f => :f1
  }

  filter_same(sheet.bays_in(aisle), bay => bay.number == 1, bay => bay == first)
  prove sheet.bays_in(aisle).count_of(first) == 1
  prove sheet.bays_in(aisle).filter(bay => bay == first) == [first]
}

proof fn bays_give_their_aisles(sheet: Sheet, aisles: [Aisle]) {
  bays = aisles.flat_map(aisle => sheet.bays_in(aisle))
  claim bays.filter(bay => bay.number == 1).map(bay => bay.aisle) == aisles

  if aisles.last() is some(last) {
    others = aisles[..aisles.size - 1]
    bays_give_their_aisles(sheet, others)
    bay_1_stands_for_its_aisle(sheet, last)
  }
}

proof fn route_has_an_aisles_bays(sheet: Sheet, aisles: [Aisle], wanted: Aisle) {
  require aisles.count_of(wanted) <= 1

  found = aisles.flat_map(aisle => sheet.bays_in(aisle)).filter(bay => bay.aisle == wanted)
  claim if aisles.count_of(wanted) == 1 { found == sheet.bays_in(wanted) } else { found.size == 0 }

  if aisles.last() is some(last) {
    others = aisles[..aisles.size - 1]
    route_has_an_aisles_bays(sheet, others, wanted)
    bays_are_under_their_aisle(sheet, last)
    above = others.flat_map(aisle => sheet.bays_in(aisle))
    prove aisles.flat_map(aisle => sheet.bays_in(aisle)) == above + sheet.bays_in(last)
    if last != wanted { filter_none(sheet.bays_in(last), bay => bay.aisle == wanted) }
  }
}

proof fn entries_keep_everything(sheet: Sheet, entries: [Entry]) {
  require has_entries(sheet, entries)
  claim every zone: Zone {
    entries.first_where(entry => entry.zone == zone) is some(found)
      and found.bays.filter(bay => bay.number == 1).map(bay => bay.aisle) == sheet.aisles_in(zone)
  } by {
    prove sheet.zones.has(zone)
    bays_give_their_aisles(sheet, sheet.aisles_in(zone))
  }

  claim every aisle: Aisle {
    entries.flat_map(entry => entry.bays).filter(bay => bay.aisle == aisle) == sheet.bays_in(aisle)
  } by {
    aisle_comes_with_its_zone(sheet, sheet.zones, aisle)
    route_has_an_aisles_bays(sheet, all_aisles(sheet), aisle)
  }

  route_is_the_entries(sheet, entries)
}

proof fn own_entries_are_followed(own: Sheet, before: Sheet, given: [Entry]) {
  require has_entries(own, given)
  claim follows(own, before, given)

  route_is_the_entries(own, given)
  prove every bay: Bay { given.flat_map(entry => entry.bays).has(bay) } by {
    aisle_comes_with_its_zone(own, own.zones, bay.aisle)
    bay_comes_with_its_aisle(own, all_aisles(own), bay)
  }

  prove every zone: Zone { unnamed_bays(before, zone, given).size == 0 }
}

spec fn is_completion(entries: [Entry], before: Sheet, given: [Entry]) -> Bool {
  zones = given.map(entry => entry.zone)
  entries.map(entry => entry.zone) == zones + before.zones.filter(zone => not zones.has(zone))
    and (every i in 0..given.size {
      entries[i].bays == given[i].bays + unnamed_bays(before, given[i].zone, given)
    })
    and every i in given.size..entries.size {
      entries[i].bays == unnamed_bays(before, entries[i].zone, given)
    }
}

proof fn completed_entries_follow(after: Sheet, before: Sheet, given: [Entry], entries: [Entry]) {
  require is_completion(entries, before, given)
  claim has_entries(after, entries) == follows(after, before, given)

  zones = given.map(entry => entry.zone)
  others = before.zones.filter(zone => not zones.has(zone))
  if has_entries(after, entries) {
    prove every zone in others { bays_of(after, zone) == unnamed_bays(before, zone, given) }
  }
}

proof fn named_bays_are_in_their_zones(after: Sheet, before: Sheet, given: [Entry]) {
  require follows(after, before, given)
  claim every entry in given {
    every bay in entry.bays { after.zone_of(bay.aisle) == entry.zone }
  } by {
    bays_are_under_their_zone(after, entry.zone)
  }
}

proof fn filter_goes_entry_by_entry(entries: [Entry], named: [Bay]) {
  claim entries.flat_map(entry => entry.bays).filter(bay => named.has(bay))
    == entries.flat_map(entry => entry.bays.filter(bay => named.has(bay)))

  if entries.last() is some(last) {
    others = entries[..entries.size - 1]
    filter_goes_entry_by_entry(others, named)
  }
}

proof fn named_bays_keep_their_order(
  after: Sheet,
  before: Sheet,
  given: [Entry],
  entries: [Entry],
) {
  require is_completion(entries, before, given) and has_entries(after, entries)

  named = given.flat_map(entry => entry.bays)
  claim all_bays(after).filter(bay => named.has(bay)) == named

  route_is_the_entries(after, entries)
  filter_goes_entry_by_entry(entries, named)
  prove every zone: Zone {
    unnamed_bays(before, zone, given).filter(bay => named.has(bay)).size == 0
  }

  prove every i in 0..given.size {
    entries[i].bays.filter(bay => named.has(bay)) == given[i].bays
  } by {
    filter_all(given[i].bays, bay => named.has(bay))
    filter_join(given[i].bays, unnamed_bays(before, given[i].zone, given), bay => named.has(bay))
  }

  (first, rest) = (entries[..given.size], entries[given.size..])
  flat_map_same(
    first,
    entry => entry.bays.filter(bay => named.has(bay)),
    given,
    entry => entry.bays,
  )
  prove rest.flat_map(entry => entry.bays.filter(bay => named.has(bay))).size == 0
  prove entries == first + rest
  flat_map_join(first, rest, entry => entry.bays.filter(bay => named.has(bay)))
}
