// Where a dropped branch lands, on every sheet and for every place of dropping.
part of changes

// A branch that's let go at its own level lands right there: just ahead of `before`, or else last.
pub proof fn drop_lands_in_place(sheet: Sheet, branch: Branch, into: Branch?, before: Branch?) {
  require keeps_outline(Move { branch, into, at: 0 })
  require if before is some(next) { next != branch and children_of(sheet, into).has(next) }

  move = dropped(sheet, branch, into, before)
  siblings = children_of(applied(sheet, :move(move)), into)
  claim siblings.get(move.at) == branch and siblings.get(move.at + 1) == before

  put_points_at_before(sheet, branch, into, before)
  move_inserts(sheet, applied(sheet, :move(move)), move)
}

// One that's let go inside another of its kind lands just before or after that, whichever is
// nearer.
pub proof fn drop_lands_at_nearer_end(
  sheet: Sheet,
  branch: Branch,
  into: Branch,
  before: Branch?,
  host: Branch,
) {
  require host_of(sheet, branch, into) == host and host != branch

  move = dropped(sheet, branch, into, before)
  siblings = children_of(applied(sheet, :move(move)), parent_of(sheet, host))
  above = lines_above(sheet, host, into, before)
  below = line_count(sheet, host) - above
  claim siblings.get(move.at) == branch
  claim siblings.get(if above <= below { move.at + 1 } else { move.at - 1 }) == host

  bays_agree_with_lines(sheet, branch, into, before, host)
  put_points_at_before(sheet, branch, parent_of(sheet, host), host)
  move_inserts(sheet, applied(sheet, :move(move)), move)
}

// How many lines of the unfolded sheet a branch takes, with its heading.
spec fn line_count(sheet: Sheet, branch: Branch) -> Int {
  match branch {
    :zone(zone) => 1 + sheet.aisles_in(zone).size * lines_per_aisle
    :aisle(_) => lines_per_aisle
    :bay(_) => 1
  }
}

const lines_per_aisle = 5

// How many of the host's lines are above the place of dropping.
spec fn lines_above(sheet: Sheet, host: Branch, into: Branch, before: Branch?) -> Int {
  children = children_of(sheet, into)
  passed = children.find_where(child => before == child) else children.size
  match (host, into) {
    (:zone(_), :aisle(aisle)) => 1 + (sheet.aisle_number(aisle) - 1) * lines_per_aisle + 1 + passed
    (:zone(_), _) => 1 + passed * lines_per_aisle
    else => 1 + passed
  }
}

// The rest are steps toward those two lemmas.

// The code finds the nearer end by counting bays, and that comes to the same as counting lines.
proof fn bays_agree_with_lines(
  sheet: Sheet,
  branch: Branch,
  into: Branch,
  before: Branch?,
  host: Branch,
) {
  require host_of(sheet, branch, into) == host and host != branch

  ahead = put(sheet, branch, parent_of(sheet, host), host)
  is_nearer_top = lines_above(sheet, host, into, before) * 2 <= line_count(sheet, host)
  claim dropped(sheet, branch, into, before).at == ahead.at + if is_nearer_top { 0 } else { 1 }

  children = children_of(sheet, into)
  passed = children.find_where(child => before == child) else children.size
  prove put(sheet, branch, into, before).at == passed
  if into is :aisle(aisle) { aisle_has_no_extra_bays(sheet, aisle) }
}

proof fn aisle_has_no_extra_bays(sheet: Sheet, aisle: Aisle) {
  bays = sheet.bays_in(aisle)
  claim bays.size <= bays_per_aisle

  prove every bay: floor.Bay { bays.count_of(bay) <= 1 }
  prove bays.all_distinct(bay => bay)
  pigeonhole_in_range(bays, bay => bay.number, 1, bays_per_aisle + 1)
}

spec fn others_in(sheet: Sheet, into: Branch?, branch: Branch) -> [Branch] {
  children_of(sheet, into).filter(other => other != branch)
}

proof fn put_points_at_before(sheet: Sheet, branch: Branch, into: Branch?, before: Branch?) {
  require if before is some(next) { next != branch and children_of(sheet, into).has(next) }

  at = put(sheet, branch, into, before).at
  others = others_in(sheet, into, branch)
  claim at <= others.size and others.get(at) == before

  children = children_of(sheet, into)
  passed = children.find_where(child => before == child) else children.size
  index_among_others(children, branch, passed)
}

proof fn index_among_others(items: [Branch], item: Branch, index: Int) {
  require 0 <= index <= items.size and items.get(index) != item

  others = items.filter(other => other != item)
  at = items[..index].count(other => other != item)
  claim at <= others.size and others.get(at) == items.get(index)

  if index < items.size - 1 { index_among_others(items[..items.size - 1], item, index) }
}

proof fn move_inserts(sheet: Sheet, after: Sheet, move: Move) {
  others = others_in(sheet, move.into, move.branch)

  require keeps_outline(move) and is_after_move(after, sheet, move) and move.at <= others.size

  siblings = children_of(after, move.into)
  claim siblings == others[..move.at] + [move.branch] + others[move.at..]

  if move.branch is :zone(zone) {
    wrapping_keeps_others(sheet.zones, zone, it => Branch.zone(it))
    wrapping_keeps_others(after.zones, zone, it => Branch.zone(it))
  }

  if move.branch is :aisle(aisle) and move.into is some(:zone(zone)) {
    wrapping_keeps_others(sheet.aisles_in(zone), aisle, it => Branch.aisle(it))
    wrapping_keeps_others(after.aisles_in(zone), aisle, it => Branch.aisle(it))
    prove after.zone_of(aisle) == zone
  }

  if move.branch is :bay(bay) {
    wrapping_keeps_others(sheet.bays_in(bay.aisle), bay, it => Branch.bay(it))
    wrapping_keeps_others(after.bays_in(bay.aisle), bay, it => Branch.bay(it))
  }

  prove others_in(after, move.into, move.branch) == others
  prove siblings.size == others.size + 1
  prove siblings[move.at] == move.branch
  others_surround(siblings, move.branch, move.at)
}

proof fn wrapping_keeps_others<T: Key + Copy + Owned>(items: [T], item: T, wrap: fn(T) -> Branch) {
  require every other in items { (wrap(other) == wrap(item)) == (other == item) }
  claim items.map(wrap).filter(other => other != wrap(item))
    == items.filter(other => other != item).map(wrap)
  claim items.filter(other => other != item).size == items.size - items.count_of(item)

  if items.size > 0 { wrapping_keeps_others(items[..items.size - 1], item, wrap) }
}

proof fn others_surround(items: [Branch], item: Branch, at: Int) {
  others = items.filter(other => other != item)

  require items.get(at) == item and items.size == others.size + 1

  claim items == others[..at] + [item] + others[at..]
}
