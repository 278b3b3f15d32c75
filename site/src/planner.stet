// The sheet that's being edited, and what follows from it.
import ./changes { Change }
import ./goods { Order }
import ./picking
import ./sheet { Branch, Sheet }

// What came of the last thing that was tried.
pub data Notice { text: Text, is_refusal: Bool = false }

pub var current = Sheet.original()
pub var selected = Branch.aisle(:a)
pub var shown_order = Order.shop
pub var notice: Notice? = none

pub live totes = picking.pick_all(@current)
pub live shown_tote = @totes[Int(@shown_order)]
pub live score = picking.score(@current)

pub fn select(branch: Branch) { @selected = branch }

pub fn show_order(order: Order) { @shown_order = order }

pub fn make(change: Change) {
  after = changes.applied(@current, change) catch refusal {
    @notice = Notice {
      text: "{changes.explain(refusal)} The sheet is unchanged.",
      is_refusal: true,
    }

    return
  }

  if after == @current {
    @notice = Notice { text: "That’s where it already is." }
    return
  }

  effect = changes.describe_effect(@score, picking.score(after))
  @notice = Notice { text: "{changes.describe(change, after)}: {effect}." }
  @selected = match change {
    :move(move) => move.branch
    :reverse(aisle) => :aisle(aisle)
  }

  @current = after
}
