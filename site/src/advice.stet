// Finds the single change that would help the most.
import ./branches
import ./changes { Change }
import ./floor { Aisle, Bay }
import ./picking { Score, score }
import ./sheet { Branch, Move, Sheet, Zone }

// Saving goods comes first, and distance only breaks a tie.
fn is_better(one: Score, other: Score) -> Bool {
  (one.crushed, one.metres) < (other.crushed, other.metres)
}

// `after` is the sheet that the change would leave.
pub data Advice { change: Change, after: Sheet }

pub fn best_change(sheet: Sheet) -> Advice? {
  // Advice never crushes more goods, and only lengthens the walk in order to crush fewer.
  claim if result is some(advice) {
    (before, after) = (score(sheet), score(advice.after))
    after.crushed < before.crushed
      or (after.crushed == before.crushed and after.metres < before.metres)
  }

  var best: Advice? = none
  var best_score = score(sheet)
  for change in candidates(sheet) {
    after = changes.applied(sheet, change) catch _ { panic("every candidate keeps the outline") }
    after_score = score(after)
    if is_better(after_score, best_score) {
      best = Advice { change, after }
      best_score = after_score
    }
  }

  best
}

// The first of equals wins, so changes that keep an aisle's bays in a row come first.
fn candidates(sheet: Sheet) -> List<Change> {
  var found: List<Change> = Aisle.all.map(aisle => Change.reverse(aisle))
  for aisle in Aisle.all {
    for zone in Zone.all { found += moves_into(sheet, :aisle(aisle), :zone(zone)) }
  }

  for zone in Zone.all { found += moves_into(sheet, :zone(zone), none) }
  for bay in Bay.all { found += moves_into(sheet, :bay(bay), :aisle(bay.aisle)) }
  found
}

fn moves_into(sheet: Sheet, branch: Branch, into: Branch?) -> List<Change> {
  others = branches.children_of(sheet, into).count(other => other != branch)
  List.filled_by(others + 1, at => Change.move(Move { branch, into, at }))
}
