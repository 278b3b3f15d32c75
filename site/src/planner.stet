// The sheet that's being edited, and what follows from it.
import storage
import extra/undo { History }
import ./advice
import ./changes { Change }
import ./goods { Order }
import ./picking
import ./sheet { Branch, Sheet }

// What came of the last thing that was tried. Every change replaces it, so an `offer` can't go
// stale.
pub data Notice {
  headline: Text,
  detail: Text = "",
  is_refusal: Bool = false,
  offer: Change? = none,
}

pub const original_score = picking.score(Sheet.original())

live saved = storage.slot("sheet", Sheet.original().saved(), on.outside_change: forget_history())
var history = History<Sheet>.new()

pub var selected = Branch.aisle(:a)
pub var shown_order = Order.shop
pub var notice: Notice? = none

pub live current = Sheet.restore(@saved.value) else Sheet.original()
pub live can_undo = @history.can_undo()
pub live can_redo = @history.can_redo()
pub live totes = picking.pick_all(@current)
pub live shown_tote = @totes[Int(@shown_order)]
pub live score = picking.score(@current)

pub fn select(branch: Branch) { @selected = branch }

pub fn show_order(order: Order) { @shown_order = order }

pub fn make(change: Change) {
  after = changes.applied(@current, change) catch refusal {
    @notice = Notice {
      headline: changes.explain(refusal),
      detail: "The sheet is unchanged.",
      is_refusal: true,
    }

    return
  }

  if after == @current {
    @notice = Notice { headline: "That’s where it already is." }
    return
  }

  @selected = match change {
    :move(move) => move.branch
    :reverse(aisle) => :aisle(aisle)
  }

  @history.record(@current)
  switch_to(after, changes.describe(change, after))
}

pub fn suggest() {
  best = advice.best_change(@current) else {
    @notice = Notice {
      headline: "No single move improves this sheet.",
      detail: "A few together still might.",
    }

    return
  }

  @notice = Notice {
    headline: "{changes.propose(best.change, best.after)}.",
    detail: changes.describe_effect(@score, picking.score(best.after)),
    offer: best.change,
  }
}

pub fn start_over() {
  if @current == Sheet.original() { return }
  @history.record(@current)
  switch_to(Sheet.original(), "Back to the original sheet")
}

pub fn undo() {
  var earlier = copy @current
  if @history.undo(edit earlier) { switch_to(earlier, "Undone") }
}

pub fn redo() {
  var later = copy @current
  if @history.redo(edit later) { switch_to(later, "Redone") }
}

fn switch_to(after: Sheet, headline: Str) {
  detail = changes.describe_effect(@score, picking.score(after))
  @notice = Notice { headline: "{headline}.", detail }
  @saved.set(after.saved())
}

// Otherwise Undo would wipe out what was done in the other tab.
fn forget_history() {
  @history.clear()
  @notice = Notice { headline: "The sheet was changed in another tab." }
}
