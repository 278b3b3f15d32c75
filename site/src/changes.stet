// The changes that the controls ask for, and the words that report them.
import ./branches { children_of, name_of, number_of, parent_of, position_of }
import ./floor { Aisle, bays_per_aisle }
import ./picking { Score }
import ./sheet { Branch, Move, Refusal, Sheet, is_after_move, is_after_reversal, keeps_outline }

part proofs/changes

pub type Change = move(Move) | reverse(Aisle)

pub spec fn is_allowed(change: Change) -> Bool {
  match change {
    :move(move) => keeps_outline(move)
    :reverse(_) => true
  }
}

// Returns the sheet with the change made, or fails with a Refusal.
pub fn applied(take sheet: Sheet, change: Change) -> Sheet {
  claim succeeds == is_allowed(change)
  claim if succeeds {
    match change {
      :move(move) => is_after_move(result, old sheet, move)
      :reverse(aisle) => is_after_reversal(result, old sheet, aisle)
    }
  }

  claim never panics
  claim terminates

  match change {
    :move(move) => sheet.move(move)
    :reverse(aisle) => sheet.reverse(aisle)
  }

  sheet
}

pub proof fn reversing_twice_restores(sheet: Sheet, aisle: Aisle) {
  claim identical(applied(applied(sheet, :reverse(aisle)), :reverse(aisle)), sheet)
}

pub type Way = up | down

// The move that takes a branch one place up or down, or none if it's at the end. An aisle at the
// edge of its zone goes on into the next.
pub fn step(sheet: Sheet, branch: Branch, way: Way) -> Move? {
  into = parent_of(sheet, branch)
  if next_position(sheet, branch, way) is some(at) { return Move { branch, into, at } }
  :aisle(aisle) = branch else return none
  zone = sheet.zones[try next_position(sheet, :zone(sheet.zone_of(aisle)), way)]
  Move { branch, into: :zone(zone), at: if way == :up { sheet.aisles_in(zone).size } else { 0 } }
}

fn next_position(sheet: Sheet, branch: Branch, way: Way) -> Size? {
  at = Int(position_of(sheet, branch)) + if way == :up { -1 } else { 1 }
  if 0 <= at < children_of(sheet, parent_of(sheet, branch)).size { at } else { none }
}

// The move that puts a branch under `into`, just ahead of `before`, or else last.
pub fn put(sheet: Sheet, branch: Branch, into: Branch?, before: Branch? = none) -> Move {
  children = children_of(sheet, into)
  ahead = children[..children.find_where(child => before == child) else children.size]
  Move { branch, into, at: ahead.count(other => other != branch) }
}

// Most lines of the sheet are bays, so that's where a dragged aisle or zone tends to be let go.
// This lifts such a move out to the nearer end of the aisle or the zone that it fell in.
fn lifted(sheet: Sheet, move: Move) -> Move {
  match (move.branch, move.into) {
    (:aisle(_), some(:aisle(aisle))) => beside(sheet, move, :aisle(aisle), bays_above: move.at)
    (:zone(_), some(:zone(zone))) => {
      beside(sheet, move, :zone(zone), bays_above: Int(move.at) * bays_per_aisle)
    }
    (:zone(_), some(:aisle(aisle))) => {
      bays_above = Int(position_of(sheet, :aisle(aisle))) * bays_per_aisle + move.at
      beside(sheet, move, :zone(sheet.zone_of(aisle)), bays_above)
    }
    else => move
  }
}

// `bays_above` is how many of the host's bays are above the place where the branch was let go.
fn beside(sheet: Sheet, move: Move, host: Branch, bays_above: Int) -> Move {
  if host == move.branch { return move }
  aisles = if host is :zone(zone) { sheet.aisles_in(zone).size } else { 1 }
  ahead = put(sheet, move.branch, parent_of(sheet, host), before: host)
  if bays_above * 2 < aisles * bays_per_aisle { ahead } else { Move { ..ahead, at: ahead.at + 1 } }
}

// The branch of its own kind that an aisle or a zone was let go inside, if any.
spec fn host_of(sheet: Sheet, branch: Branch, into: Branch?) -> Branch? {
  match (branch, into) {
    (:aisle(_), some(:aisle(_))) | (:zone(_), some(:zone(_))) => into
    (:zone(_), some(:aisle(aisle))) => Branch.zone(sheet.zone_of(aisle))
    else => none
  }
}

// The move for a branch that's let go under `into`, just ahead of `before`, or else last.
// proofs/changes.stet says where it lands.
pub fn dropped(sheet: Sheet, branch: Branch, into: Branch?, before: Branch?) -> Move {
  claim result.branch == branch

  // A bay is refused anywhere but in its own aisle. An aisle is refused outside every zone, and
  // nothing goes inside itself or a bay.
  claim keeps_outline(result) == match (branch, into) {
    (:bay(bay), _) => into == Branch.aisle(bay.aisle)
    (:aisle(_), none) | (_, some(:bay(_))) => false
    else => host_of(sheet, branch, into) != branch
  }

  lifted(sheet, put(sheet, branch, into, before))
}

// The move for a branch that's let go on the middle of a heading. That counts as the top of the
// heading's branch for one that was dragged up, and as its end for one that was dragged down.
pub fn dropped_on(sheet: Sheet, branch: Branch, heading: Branch) -> Move {
  claim result.branch == branch
  claim keeps_outline(result) == keeps_outline(dropped(sheet, branch, heading, none))

  is_dragged_up = branches.path_to(sheet, heading) < branches.path_to(sheet, branch)
  children = children_of(sheet, heading)
  dropped(sheet, branch, heading, if is_dragged_up { children.first() } else { none })
}

// Says what a change did, given the sheet that it left.
pub fn describe(change: Change, after: Sheet) -> Text {
  match change {
    :move(move) => "Moved {name_of(move.branch)} to {describe_place(after, move.branch)}"
    :reverse(aisle) => "Reversed {name_of(:aisle(aisle))}"
  }
}

// Says what a change would do, given the sheet that it would leave.
pub fn propose(change: Change, after: Sheet) -> Text {
  match change {
    :move(move) => "Try moving {name_of(move.branch)} to {describe_place(after, move.branch)}"
    :reverse(aisle) => "Try reversing {name_of(:aisle(aisle))}"
  }
}

fn describe_place(sheet: Sheet, branch: Branch) -> Text {
  place = "line {number_of(sheet, branch)}"
  if branch is :aisle(aisle) { "{place}, in {sheet.zone_of(aisle).title}" } else { place }
}

pub fn describe_effect(before: Score, after: Score) -> Text {
  crushed = difference(after.crushed - before.crushed, "fewer crushed", "more crushed")
  walked = difference(after.metres - before.metres, "m shorter", "m longer")
  "{crushed else "Same number crushed"}, {walked else "same distance"}."
}

fn difference(amount: Int, less: Str, more: Str) -> Text? {
  if amount == 0 { return none }
  "{amount.abs()} {if amount < 0 { less } else { more }}"
}

pub fn explain(refusal: Refusal) -> Text {
  match refusal {
    :bay_leaves_aisle(bay) => "Bay {bay.code()} has to stay in aisle {bay.aisle.letter}."
    :aisle_outside_zone(aisle) => "Aisle {aisle.letter} has to go directly under a zone."
    :nested_zone(zone) => "{zone.title} can’t go inside another branch."
  }
}
