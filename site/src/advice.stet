// Finds the single change that would help the most.
import ./branches
import ./changes { Change }
import ./floor { Aisle, Bay }
import ./order_book { OrderBook }
import ./picking { Score, score }
import ./sheet { Branch, Move, Sheet, Zone }

// Saving goods comes first, and distance only breaks a tie.
fn is_better(one: Score, other: Score) -> Bool {
  (one.crushed, one.metres) < (other.crushed, other.metres)
}

spec fn is_no_better(one: Score, other: Score) -> Bool {
  one.crushed > other.crushed or (one.crushed == other.crushed and one.metres >= other.metres)
}

// Any reversal, or any allowed move to a place from first to last.
spec fn is_option(sheet: Sheet, change: Change) -> Bool {
  :move(move) = change else return true
  changes.is_allowed(change)
    and move.at <= branches.children_of(sheet, move.into).count(other => other != move.branch)
}

// `after` is the sheet that the change would leave.
pub data Advice { change: Change, after: Sheet }

pub fn best_change(sheet: Sheet, book: OrderBook) -> Advice? {
  // Advice never crushes more goods, and only lengthens the walk in order to crush fewer.
  claim if result is some(advice) {
    (before, after) = (score(sheet, book), score(advice.after, book))
    after.crushed < before.crushed
      or (after.crushed == before.crushed and after.metres < before.metres)
  }

  // "Do it" makes `change`, and the figures that were promised are those of `after`.
  claim if result is some(advice) { changes.applied(sheet, advice.change) == advice.after }

  // No single change does better. So if there's no advice, then none improves the sheet.
  claim every rival: Change {
    if is_option(sheet, rival) {
      is_no_better(
        score(changes.applied(sheet, rival), book),
        score(result?.after else sheet, book),
      )
    }
  }

  claim never panics

  var best: Advice? = none
  var best_score = score(sheet, book)
  options = candidates(sheet)
  for tried, change in options {
    invariant best_score == score(best?.after else sheet, book)
    invariant every rival in options[..tried] {
      is_no_better(score(changes.applied(sheet, rival), book), best_score)
    }

    after = changes.applied(sheet, change) catch _ { panic("every candidate keeps the outline") }
    after_score = score(after, book)
    if is_better(after_score, best_score) {
      best = Advice { change, after }
      best_score = after_score
    }
  }

  best
}

// The first of equals wins, so changes that keep an aisle's bays in a row come first.
fn candidates(sheet: Sheet) -> List<Change> {
  claim every change: Change { result.has(change) == is_option(sheet, change) }

  var found: List<Change> = Aisle.all.map(aisle => Change.reverse(aisle))
  for aisle in Aisle.all {
    for zone in Zone.all { found += moves_into(sheet, :aisle(aisle), :zone(zone)) }
  }

  for zone in Zone.all { found += moves_into(sheet, :zone(zone), none) }
  for bay in Bay.all { found += moves_into(sheet, :bay(bay), :aisle(bay.aisle)) }
  found
}

fn moves_into(sheet: Sheet, branch: Branch, into: Branch?) -> List<Change> {
  claim every change: Change {
    result.has(change)
      == (change is :move(move)
        and move.branch == branch
        and move.into == into
        and move.at <= branches.children_of(sheet, into).count(other => other != branch))
  }

  others = branches.children_of(sheet, into).count(other => other != branch)
  moves = List.filled_by(others + 1, at => Change.move(Move { branch, into, at }))
  prove every move: Move {
    if move.branch == branch and move.into == into and move.at <= others {
      moves[move.at] == Change.move(move)
    }
  }

  moves
}
