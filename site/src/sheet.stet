// The route sheet: zones that hold aisles that hold bays, each in the order that it's visited.
// It has no positions, so no rearranging can move a rack.
import json { Json }
import ./floor { Aisle, Bay }

part proofs/sheet

// A zone is only a heading on the sheet, and any aisle can be put under it.
pub table Zone | title: Str   | word: Str {
  blue         | "Blue zone"  | "Blue"
  green        | "Green zone" | "Green"
  amber        | "Amber zone" | "Amber"
}

pub type Branch = zone(Zone) | aisle(Aisle) | bay(Bay)

// The branch goes under `into`, or to the top level, with `at` others before it there. If there
// are fewer than that, it goes last.
pub data Move { branch: Branch, into: Branch?, at: Size }

pub type Refusal = bay_leaves_aisle(Bay) | aisle_outside_zone(Aisle) | nested_zone(Zone)

spec fn once_if(is_listed: Bool) -> Int {
  if is_listed { 1 } else { 0 }
}

// `zone_aisles` has a list for each of `Zone.all`, and `aisle_bays` one for each of `Aisle.all`.
pub type Sheet {
  pub readonly zones: List<Zone>,
  zone_aisles: [List<Aisle>; 3],
  aisle_bays: [List<Bay>; 6],
}
  claim every zone: Zone { @zones.count_of(zone) == 1 }
  claim every aisle: Aisle { @zone_aisles.sum(aisles => aisles.count_of(aisle)) == 1 }
  // Every bay is listed once under its own aisle, and under no other.
  claim every aisle: Aisle {
    every bay: Bay {
      @aisle_bays[Int(aisle)].count_of(bay) == once_if(bay.aisle == aisle)
    }
  }

// A sheet as it's saved. It may have been edited by hand, so nothing is known about its lists.
pub data Saved is Json {
  zones: List<Zone>,
  zone_aisles: [List<Aisle>; 3],
  aisle_bays: [List<Bay>; 6],
}

pub fn Sheet.saved(self) -> Saved {
  claim Sheet.restore(result) == self

  Saved { zones: @zones, zone_aisles: @zone_aisles, aisle_bays: @aisle_bays }
}

// Returns none if what was saved breaks a rule.
pub fn Sheet.restore(saved: Saved) -> Sheet? {
  claim never panics
  claim terminates

  Saved { zones, zone_aisles, aisle_bays } = saved
  has_zones = Zone.all.all(zone => occurrences(zones, zone) == 1)
  has_aisles = Aisle.all.all(aisle => zone_aisles.sum(aisles => occurrences(aisles, aisle)) == 1)
  has_bays = Aisle.all.all(aisle => has_own_bays(aisle, aisle_bays[Int(aisle)]))
  if not (has_zones and has_aisles and has_bays) { return none }
  Sheet { zones, zone_aisles, aisle_bays }
}

pub fn read_saved(text: Str) -> Saved? {
  // What storage is told it has read can be shown, so it sets aside all that can't.
  claim if result is some(saved) { Sheet.restore(saved) is not none }

  // No good sheet is turned away.
  claim if json.try_decode<Saved>(text) is some(saved) and Sheet.restore(saved) is not none {
    result == saved
  }

  saved = try json.try_decode<Saved>(text)
  if Sheet.restore(saved) is none { none } else { saved }
}

fn has_own_bays(aisle: Aisle, bays: [Bay]) -> Bool {
  claim result == every bay: Bay { bays.count_of(bay) == once_if(bay.aisle == aisle) }

  Bay.all.all(bay => occurrences(bays, bay) == if bay.aisle == aisle { 1 } else { 0 })
}

fn occurrences<T: Key>(items: [T], item: T) -> Size {
  claim result == items.count_of(item)

  items.count(other => other == item)
}

// The sheet before any changes: the aisles from A to F, each walked from the front.
pub fn Sheet.original() -> Sheet {
  Sheet {
    zones: [:blue, :green, :amber],
    zone_aisles: [[:a, :b], [:c, :d], [:e, :f]],
    aisle_bays: [
      [:a1, :a2, :a3, :a4],
      [:b1, :b2, :b3, :b4],
      [:c1, :c2, :c3, :c4],
      [:d1, :d2, :d3, :d4],
      [:e1, :e2, :e3, :e4],
      [:f1, :f2, :f3, :f4],
    ],
  }
}

pub fn Sheet.aisles_in(self, zone: Zone) -> [Aisle] { @zone_aisles[Int(zone)] }
pub fn Sheet.bays_in(self, aisle: Aisle) -> [Bay] { @aisle_bays[Int(aisle)] }

// All the bays of a branch, as they're picked.
pub fn Sheet.bays_under(self, branch: Branch) -> List<Bay> {
  match branch {
    :zone(zone) => @aisles_in(zone).flat_map(aisle => @bays_in(aisle))
    :aisle(aisle) => @bays_in(aisle)
    :bay(bay) => [bay]
  }
}

pub fn Sheet.zone_of(self, aisle: Aisle) -> Zone {
  claim every zone: Zone { @aisles_in(zone).count_of(aisle) == once_if(zone == result) }

  Zone.all.first_where(zone => @aisles_in(zone).has(aisle)) else panic("every aisle has a zone")
}

// Where an item comes in a list, counting from 1.
spec fn rank<T: Equal>(items: [T], item: T) -> Int { (items.find(item) else items.size) + 1 }

// A bay on line 2.1.3 has the zone number 2, the aisle number 1 and the bay number 3.
pub spec fn Sheet.zone_number(self, zone: Zone) -> Int { rank(@zones, zone) }

pub spec fn Sheet.aisle_number(self, aisle: Aisle) -> Int {
  rank(@aisles_in(@zone_of(aisle)), aisle)
}

pub spec fn Sheet.bay_number(self, bay: Bay) -> Int { rank(@bays_in(bay.aisle), bay) }

spec fn Sheet.is_aisle_above(self, one: Aisle, other: Aisle) -> Bool {
  if @zone_of(one) == @zone_of(other) { return @aisle_number(one) < @aisle_number(other) }
  @zone_number(@zone_of(one)) < @zone_number(@zone_of(other))
}

// Whether the first bay has the lower line number.
pub spec fn Sheet.is_bay_above(self, one: Bay, other: Bay) -> Bool {
  if one.aisle == other.aisle { return @bay_number(one) < @bay_number(other) }
  @is_aisle_above(one.aisle, other.aisle)
}

// The aisles, from the top of the sheet to the bottom.
pub fn Sheet.aisles(self) -> List<Aisle> {
  claim every aisle: Aisle { result.count_of(aisle) == 1 }
  claim every later in 0..result.size {
    every earlier in 0..later { @is_aisle_above(result[earlier], result[later]) }
  }

  prove every aisle: Aisle {
    @zones.flat_map(zone => @aisles_in(zone)).count_of(aisle) == 1
  } by {
    aisle_comes_with_its_zone(self, @zones, aisle)
  }

  proof aisles_come_in_order(self, @zones.size)
  @zones.flat_map(zone => @aisles_in(zone))
}

// The bays, from the top of the sheet to the bottom.
pub fn Sheet.route(self) -> List<Bay> {
  // However the sheet is arranged, no bay is missed or visited twice.
  claim every bay: Bay { result.count_of(bay) == 1 }
  claim result.size <= Bay.all.size

  // The line numbers only go up, which leaves just one order for the bays to come in.
  claim every later in 0..result.size {
    every earlier in 0..later { @is_bay_above(result[earlier], result[later]) }
  }

  aisles = @aisles()
  prove every bay: Bay { aisles.flat_map(aisle => @bays_in(aisle)).count_of(bay) == 1 } by {
    bay_comes_with_its_aisle(self, aisles, bay)
  }

  proof bays_come_in_order(self, aisles)
  proof pigeonhole(aisles.flat_map(aisle => @bays_in(aisle)), bay => bay, Bay.all)
  aisles.flat_map(aisle => @bays_in(aisle))
}

pub spec fn keeps_outline(move: Move) -> Bool {
  match move.branch {
    :zone(_) => move.into is none
    :aisle(_) => move.into is some(:zone(_))
    :bay(bay) => move.into == Branch.aisle(bay.aisle)
  }
}

// The item is at `at`, or last, and the others are in the order that they had.
spec fn is_placed<T: Equal + Copy>(after: [T], before: [T], item: T, at: Int) -> Bool {
  after.get(min(at, after.size - 1)) == item
    and after.filter(other => other != item) == before.filter(other => other != item)
}

// The branch is where it was sent, and nothing else has changed places.
pub spec fn is_after_move(after: Sheet, before: Sheet, move: Move) -> Bool {
  match move.branch {
    :zone(zone) => is_placed(after.zones, before.zones, zone, move.at)
      and after.zone_aisles == before.zone_aisles
      and after.aisle_bays == before.aisle_bays
    :aisle(aisle) => after.zones == before.zones
      and after.aisle_bays == before.aisle_bays
      and every zone: Zone {
        if move.into == Branch.zone(zone) {
          is_placed(after.aisles_in(zone), before.aisles_in(zone), aisle, move.at)
        } else {
          after.aisles_in(zone) == before.aisles_in(zone).filter(other => other != aisle)
        }
      }
    :bay(bay) => after.zones == before.zones
      and after.zone_aisles == before.zone_aisles
      and is_placed(after.bays_in(bay.aisle), before.bays_in(bay.aisle), bay, move.at)
      and every other: Aisle {
        other == bay.aisle or after.bays_in(other) == before.bays_in(other)
      }
  }
}

pub fn Sheet.move(edit self, move: Move) {
  claim succeeds == keeps_outline(move)
  claim if fails { identical(self, old self) } else { is_after_move(self, old self, move) }

  match move.branch {
    :zone(zone) => {
      if move.into is not none { fail Refusal.nested_zone(zone) }
      @zones = placed(@zones, zone, move.at)
    }
    :aisle(aisle) => {
      some(:zone(zone)) = move.into else fail Refusal.aisle_outside_zone(aisle)
      for edit aisles in @zone_aisles { aisles.retain(other => other != aisle) }
      @zone_aisles[Int(zone)] = placed(@zone_aisles[Int(zone)], aisle, move.at)
    }
    :bay(bay) => {
      if move.into != Branch.aisle(bay.aisle) { fail Refusal.bay_leaves_aisle(bay) }
      @aisle_bays[Int(bay.aisle)] = placed(@aisle_bays[Int(bay.aisle)], bay, move.at)
    }
  }
}

fn placed<T: Key + Copy + Owned>(items: [T], item: T, at: Size) -> List<T> {
  claim is_placed(result, items, item, at)
  claim every other: T {
    result.count_of(other) == if other == item { 1 } else { items.count_of(other) }
  }

  var others = items.filter(other => other != item)
  others.insert(min(at, others.size), item)
  others
}

// The aisle's bays are in the opposite order, and nothing else has changed places.
pub spec fn is_after_reversal(after: Sheet, before: Sheet, aisle: Aisle) -> Bool {
  after.bays_in(aisle) == before.bays_in(aisle).reversed()
    and after.zones == before.zones
    and after.zone_aisles == before.zone_aisles
    and every other: Aisle {
      other == aisle or after.bays_in(other) == before.bays_in(other)
    }
}

pub fn Sheet.reverse(edit self, aisle: Aisle) {
  claim is_after_reversal(self, old self, aisle)

  @aisle_bays[Int(aisle)].reverse()
}
