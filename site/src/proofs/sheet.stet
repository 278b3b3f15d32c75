// The lemmas behind the claims about reading the sheet from top to bottom.
part of sheet

pub proof fn aisle_comes_with_its_zone(sheet: Sheet, zones: [Zone], aisle: Aisle) {
  claim zones.flat_map(zone => sheet.aisles_in(zone)).count_of(aisle)
    == zones.count_of(sheet.zone_of(aisle))

  if zones.size > 0 {
    aisle_comes_with_its_zone(sheet, zones[..zones.size - 1], aisle)
  }
}

pub proof fn bay_comes_with_its_aisle(sheet: Sheet, aisles: [Aisle], bay: Bay) {
  claim aisles.flat_map(aisle => sheet.bays_in(aisle)).count_of(bay) == aisles.count_of(bay.aisle)

  if aisles.size > 0 {
    bay_comes_with_its_aisle(sheet, aisles[..aisles.size - 1], bay)
  }
}

proof fn rank_is_index<T: Key>(items: [T]) {
  require every item: T { items.count_of(item) <= 1 }
  claim every i in 0..items.size { rank(items, items[i]) == i + 1 }
}

// The aisles of the first `count` zones come in order.
proof fn aisles_come_in_order(sheet: Sheet, count: Int) {
  require 0 <= count <= sheet.zones.size

  aisles = sheet.zones[..count].flat_map(zone => sheet.aisles_in(zone))
  claim every aisle in aisles { sheet.zone_number(sheet.zone_of(aisle)) <= count }
  claim every later in 0..aisles.size {
    every earlier in 0..later { sheet.is_aisle_above(aisles[earlier], aisles[later]) }
  }

  if count > 0 {
    aisles_come_in_order(sheet, count - 1)
    last = sheet.zones[count - 1]
    rank_is_index(sheet.zones)
    rank_is_index(sheet.aisles_in(last))
    prove every aisle in sheet.aisles_in(last) { sheet.zone_of(aisle) == last }
  }
}

proof fn bays_come_in_order(sheet: Sheet, aisles: [Aisle]) {
  require every later in 0..aisles.size {
    every earlier in 0..later { sheet.is_aisle_above(aisles[earlier], aisles[later]) }
  }

  bays = aisles.flat_map(aisle => sheet.bays_in(aisle))
  claim every bay in bays { aisles.has(bay.aisle) }
  claim every later in 0..bays.size {
    every earlier in 0..later { sheet.is_bay_above(bays[earlier], bays[later]) }
  }

  if aisles.last() is some(last) {
    others = aisles[..aisles.size - 1]
    bays_come_in_order(sheet, others)
    rank_is_index(sheet.bays_in(last))
    prove every bay in sheet.bays_in(last) { bay.aisle == last }
    above = others.flat_map(aisle => sheet.bays_in(aisle))
    prove bays == above + sheet.bays_in(last)
  }
}
