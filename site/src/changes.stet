// The changes that the controls ask for, and the words that report them.
import ./branches { children_of, depth_of, name_of, number_of, parent_of, position_of }
import ./floor { Aisle }
import ./picking { Score }
import ./sheet { Branch, Move, Refusal, Sheet, is_after_move, is_after_reversal, keeps_outline }

pub type Change = move(Move) | reverse(Aisle)

pub spec fn is_allowed(change: Change) -> Bool {
  match change {
    :move(move) => keeps_outline(move)
    :reverse(_) => true
  }
}

// Returns the sheet with the change made, or fails with a Refusal.
pub fn applied(take sheet: Sheet, change: Change) -> Sheet {
  claim succeeds == is_allowed(change)
  claim if succeeds {
    match change {
      :move(move) => is_after_move(result, old sheet, move)
      :reverse(aisle) => is_after_reversal(result, old sheet, aisle)
    }
  }

  claim never panics
  claim terminates

  match change {
    :move(move) => sheet.move(move)
    :reverse(aisle) => sheet.reverse(aisle)
  }

  sheet
}

pub proof fn reversing_twice_restores(sheet: Sheet, aisle: Aisle) {
  claim identical(applied(applied(sheet, :reverse(aisle)), :reverse(aisle)), sheet)
}

pub type Way = up | down

// The move that takes a branch one place up or down, or none if it's at the end. An aisle at the
// edge of its zone goes on into the next.
pub fn step(sheet: Sheet, branch: Branch, way: Way) -> Move? {
  into = parent_of(sheet, branch)
  if next_position(sheet, branch, way) is some(at) { return Move { branch, into, at } }
  :aisle(aisle) = branch else return none
  zone = sheet.zones[try next_position(sheet, :zone(sheet.zone_of(aisle)), way)]
  Move { branch, into: :zone(zone), at: if way == :up { sheet.aisles_in(zone).size } else { 0 } }
}

fn next_position(sheet: Sheet, branch: Branch, way: Way) -> Size? {
  at = Int(position_of(sheet, branch)) + if way == :up { -1 } else { 1 }
  if 0 <= at < children_of(sheet, parent_of(sheet, branch)).size { at } else { none }
}

// The move that puts a branch under `into`, just ahead of `before`, or else last.
pub fn put(sheet: Sheet, branch: Branch, into: Branch?, before: Branch? = none) -> Move {
  others = children_of(sheet, into).filter(other => other != branch)
  Move { branch, into, at: others.find_where(other => before == other) else others.size }
}

// Most lines of the sheet are bays, so that's where a dragged aisle or zone tends to be let go.
// This lifts such a move out to the nearer end of the branch that it fell in.
pub fn lifted(sheet: Sheet, move: Move) -> Move {
  host = move.into else return move
  if depth_of(host) < depth_of(move.branch) or host == move.branch { return move }
  ahead = put(sheet, move.branch, parent_of(sheet, host), before: host)
  is_nearer_top = move.at * 2 < children_of(sheet, host).size
  lifted(sheet, if is_nearer_top { ahead } else { Move { ..ahead, at: ahead.at + 1 } })
}

// Says what a change did, given the sheet that it left.
pub fn describe(change: Change, after: Sheet) -> Text {
  match change {
    :move(move) => "Moved {name_of(move.branch)} to {describe_place(after, move.branch)}"
    :reverse(aisle) => "Reversed {name_of(:aisle(aisle))}"
  }
}

// Says what a change would do, given the sheet that it would leave.
pub fn propose(change: Change, after: Sheet) -> Text {
  match change {
    :move(move) => "Try moving {name_of(move.branch)} to {describe_place(after, move.branch)}"
    :reverse(aisle) => "Try reversing {name_of(:aisle(aisle))}"
  }
}

fn describe_place(sheet: Sheet, branch: Branch) -> Text {
  place = "line {number_of(sheet, branch)}"
  if branch is :aisle(aisle) { "{place}, in {sheet.zone_of(aisle).title}" } else { place }
}

pub fn describe_effect(before: Score, after: Score) -> Text {
  crushed = difference(after.crushed - before.crushed, "fewer crushed", "more crushed")
  walked = difference(after.metres - before.metres, "m shorter", "m longer")
  "{crushed else "Same number crushed"}, {walked else "same distance"}."
}

fn difference(amount: Int, less: Str, more: Str) -> Text? {
  if amount == 0 { return none }
  "{amount.abs()} {if amount < 0 { less } else { more }}"
}

pub fn explain(refusal: Refusal) -> Text {
  match refusal {
    :bay_leaves_aisle(bay) => "Bay {bay.code()} has to stay in aisle {bay.aisle.letter}."
    :aisle_outside_zone(aisle) => "Aisle {aisle.letter} has to go directly under a zone."
    :nested_zone(zone) => "{zone.title} can’t go inside another branch."
  }
}
