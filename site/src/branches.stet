// The sheet seen as a tree: what each branch is called, and where it hangs.
import ./floor { Aisle, Bay }
import ./goods { good_in }
import ./sheet { Branch, Sheet, Zone }

// Such as "blue", "a" or "a1". Zones, aisles and bays share none.
pub fn slug_of(branch: Branch) -> Text {
  match branch {
    :zone(zone) => zone.name
    :aisle(aisle) => aisle.name
    :bay(bay) => bay.name
  }
}

pub fn from_slug(slug: Str) -> Branch? {
  if Zone.from_name(slug) is some(zone) { return :zone(zone) }
  if Aisle.from_name(slug) is some(aisle) { return :aisle(aisle) }
  :bay(try Bay.from_name(slug))
}

// The branch's name as it's written inside a sentence.
pub fn name_of(branch: Branch) -> Text {
  match branch {
    :zone(zone) => zone.title
    :aisle(aisle) => "aisle {aisle.letter}"
    :bay(bay) => "bay {bay.code()}"
  }
}

// What typing in the outline searches for.
pub fn title_of(branch: Branch) -> Text {
  match branch {
    :zone(zone) => zone.title
    :aisle(aisle) => aisle.title
    :bay(bay) => good_in(bay).title
  }
}

pub fn parent_of(sheet: Sheet, branch: Branch) -> Branch? {
  match branch {
    :zone(_) => none
    :aisle(aisle) => :zone(sheet.zone_of(aisle))
    :bay(bay) => :aisle(bay.aisle)
  }
}

// With no parent, these are the branches at the top level.
pub fn children_of(sheet: Sheet, parent: Branch?) -> List<Branch> {
  // The claims about drops and advice rest on this. `position_of`'s claim settles the order.
  claim every branch: Branch { result.has(branch) == (parent_of(sheet, branch) == parent) }

  match parent {
    none => sheet.zones.map(zone => Branch.zone(zone))
    some(:zone(zone)) => sheet.aisles_in(zone).map(aisle => Branch.aisle(aisle))
    some(:aisle(aisle)) => sheet.bays_in(aisle).map(bay => Branch.bay(bay))
    some(:bay(_)) => []
  }
}

// How many of its siblings come before the branch.
pub fn position_of(sheet: Sheet, branch: Branch) -> Size {
  claim result + 1 == match branch {
    :zone(zone) => sheet.zone_number(zone)
    :aisle(aisle) => sheet.aisle_number(aisle)
    :bay(bay) => sheet.bay_number(bay)
  }

  children_of(sheet, parent_of(sheet, branch)).find(branch) else panic("every branch is listed")
}

// The positions that lead from the top level to the branch. These sort as the sheet's lines do.
pub fn path_to(sheet: Sheet, branch: Branch) -> List<Size> {
  position = position_of(sheet, branch)
  parent = parent_of(sheet, branch) else return [position]
  path_to(sheet, parent) + [position]
}

// The branch's number on the sheet, such as "2.1.3".
pub fn number_of(sheet: Sheet, branch: Branch) -> Text {
  // These are the numbers that the route is proved to follow.
  claim result == match branch {
    :zone(zone) => "{sheet.zone_number(zone)}"
    :aisle(aisle) => "{sheet.zone_number(sheet.zone_of(aisle))}.{sheet.aisle_number(aisle)}"
    :bay(bay) => {
      zone = sheet.zone_of(bay.aisle)
      "{sheet.zone_number(zone)}.{sheet.aisle_number(bay.aisle)}.{sheet.bay_number(bay)}"
    }
  }

  number = position_of(sheet, branch) + 1
  parent = parent_of(sheet, branch) else return "{number}"
  "{number_of(sheet, parent)}.{number}"
}

pub table Direction | words: Str {
  forward           | "from the front"
  backward          | "from the far end"
  mixed             | "in mixed order"
}

// This is read off the order of the bays, so the two can't disagree.
pub fn direction_of(sheet: Sheet, aisle: Aisle) -> Direction {
  bays = sheet.bays_in(aisle)
  if bays == aisle.bays() { return :forward }
  if bays == aisle.bays().reversed() { :backward } else { :mixed }
}

test "a slug leads back to its branch" (branch: Branch) {
  expect from_slug(slug_of(branch)) == branch
}
