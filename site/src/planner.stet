// The sheet that's being edited, and what follows from it.
import storage
import extra/undo { History }
import ./advice
import ./changes { Change }
import ./floor { Bay }
import ./order_book
import ./picking
import ./sheet { Branch, Sheet, read_saved }

// What came of the last thing that was tried. Every change replaces it, so an `offer` can't go
// stale.
pub data Notice {
  headline: Text,
  detail: Text = "",
  is_refusal: Bool = false,
  offer: Change? = none,
}

live saved = storage.slot(
  "sheet",
  Sheet.original().saved(),
  from_text: read_saved,
  on.outside_change: catch_up(),
)

// The page works from this copy of what's saved, because a proof can't see into the storage.
var held = @saved.value
var history = History<Sheet>.new()

pub var selected = Branch.aisle(:a)
pub live book = order_book.samples
pub var chosen_name = @book.orders[0].name
pub var notice: Notice? = none

pub live current = Sheet.restore(@held) else panic("only a good sheet is read or saved")
pub live is_saved_unreadable = @saved.is_unreadable
pub live can_undo = @history.can_undo()
pub live can_redo = @history.can_redo()
pub live trolleys = picking.pick_all(@current, @book)
pub live score = picking.score(@current, @book)
pub live original_trolleys = picking.pick_all(Sheet.original(), @book)
pub live original_score = picking.score(Sheet.original(), @book)

live totes = @trolleys.flat_map(trolley => trolley.totes)

// These are for each of `Bay.all`.
pub live stamps = Bay.all.map(bay => picking.stamps(@totes, bay))

pub live chosen_index = @book.orders.find_where(order => order.name == @chosen_name)
  else panic("one of the orders is always chosen")

pub live chosen_trolley = @trolleys[@chosen_index]

pub fn select(branch: Branch) { @selected = branch }

pub fn choose(name: Str) { @chosen_name = name }

// Returns false if the press was dropped, to catch up with another tab.
pub fn make(change: Change) -> ignorable Bool {
  // The change that's asked for is the one that's carried out.
  claim if result and changes.is_allowed(change) {
    @held == changes.applied(old @current, change).saved()
  }

  claim if result and not changes.is_allowed(change) { @held == old @held }
  claim result or @held != old @held

  if not was_up_to_date() { return false }
  carry_out(change)
  true
}

// This is apart from `make` because claims about calls can't span a look at the storage.
fn carry_out(change: Change) {
  spec was = old @current
  spec has_effect = changes.is_allowed(change) and changes.applied(was, change) != was

  // A change that's refused, or that moves nothing, leaves the sheet, Undo and Redo alone.
  claim if not has_effect {
    switch_to never called and identical(@history, old @history) and @selected == old @selected
  }

  claim @notice is some(shown) and shown.is_refusal == not changes.is_allowed(change)

  // Any other switches to just the sheet that `applied` gives, as one step of Undo.
  claim if has_effect { switch_to.calls.size == 1 and History.record.calls.size == 1 }
  claim before switch_to(after, _) { changes.applied(was, change) returned after }
  claim before History<Sheet>.record(_, earlier) { earlier == was }

  after = changes.applied(@current, change) catch refusal {
    @notice = Notice {
      headline: changes.explain(refusal),
      detail: "The sheet is unchanged.",
      is_refusal: true,
    }

    return
  }

  if after == @current {
    @notice = Notice { headline: "That’s where it already is." }
    return
  }

  @history.record(@current)
  @selected = match change {
    :move(move) => move.branch
    :reverse(aisle) => :aisle(aisle)
  }

  switch_to(after, changes.describe(change, after))
}

pub fn suggest() {
  claim before advice.best_change(sheet, book) { sheet == old @current and book == old @book }
  claim any advice.best_change returned found { @notice?.offer == found?.change }
  claim switch_to never called and identical(@history, old @history)

  // The effect that's promised compares this sheet with the one on offer.
  claim before changes.describe_effect(from, to) {
    from == picking.score(old @current, old @book) and any advice.best_change returned found {
      found is some(best) and to == picking.score(best.after, old @book)
    }
  }

  best = advice.best_change(@current, @book) else {
    @notice = Notice {
      headline: "No single move improves this sheet.",
      detail: "A few together still might.",
    }

    return
  }

  @notice = Notice {
    headline: "{changes.propose(best.change, best.after)}.",
    detail: changes.describe_effect(@score, picking.score(best.after, @book)),
    offer: best.change,
  }
}

pub fn start_over() {
  if not was_up_to_date() or @current == Sheet.original() { return }
  @history.record(@current)
  switch_to(Sheet.original(), "Back to the original sheet")
}

pub fn undo() {
  if not was_up_to_date() { return }
  var earlier = copy @current
  if @history.undo(edit earlier) { switch_to(earlier, "Undone") }
}

pub fn redo() {
  if not was_up_to_date() { return }
  var later = copy @current
  if @history.redo(edit later) { switch_to(later, "Redone") }
}

fn switch_to(after: Sheet, headline: Str) {
  claim @held == after.saved()

  // An offer is for one sheet, and lapses with it.
  claim @notice?.offer is none
  claim @notice is some(shown) and not shown.is_refusal

  detail = changes.describe_effect(@score, picking.score(after, @book))
  @saved.set(after.saved())
  @held = after.saved()
  @notice = Notice { headline: "{headline}.", detail }
}

// A tab that was frozen hasn't heard what the others saved meanwhile. If so, this takes that in,
// and the press is dropped, since it was meant for the old sheet.
fn was_up_to_date() -> Bool {
  claim result == (@held == old @held)

  shown = copy @held
  @saved.read_again()
  @held == shown
}

// Takes in another tab's work. The history goes, or Undo would wipe that out.
fn catch_up() {
  claim not @history.can_undo() and not @history.can_redo() and @notice?.offer is none

  @held = @saved.value
  @history.clear()
  @notice = Notice { headline: "The sheet was changed in another tab." }
}
