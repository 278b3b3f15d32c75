// The sheet and the orders that are being edited, and what follows from them.
import storage
import extra/undo { History }
import ./advice
import ./changes { Change }
import ./floor { Bay }
import ./order_book { OrderBook }
import ./picking
import ./sheet { Branch, Saved, Sheet, read_saved }
import ./sheet_text

// What came of the last thing that was tried. Every change replaces it, so an `offer` can't go
// stale.
pub data Notice {
  headline: Text,
  detail: Text = "",
  is_refusal: Bool = false,
  offer: Change? = none,
}

// What came of asking for a change. With `:caught_up`, this tab was behind another, so it took in
// that one's work and dropped the request, which was meant for the old sheet and orders.
pub type Outcome = changed | unchanged | refused | caught_up

// One step of Undo, which changes either the sheet or the orders.
pub data Plan { sheet: Saved, book: OrderBook }

// These are saved apart, so that damage to one doesn't cost the other.
live saved_sheet = storage.slot(
  "sheet",
  Sheet.original().saved(),
  from_text: read_saved,
  on.outside_change: adopt_saved_plan("The sheet was changed in another tab."),
)

live saved_book = storage.slot(
  "orders",
  order_book.samples,
  on.outside_change: adopt_saved_plan("The orders were changed in another tab."),
)

// The page works from this copy of what's saved, because a proof can't see into the storage.
pub var plan = Plan { sheet: @saved_sheet.value, book: @saved_book.value }

var history = History<Plan>.new()

pub var selected = Branch.aisle(:a)
pub var chosen_name = @plan.book.orders[0].name
pub var notice: Notice? = none

// How many moves and reversals have been made here. Each one selects its branch.
pub var move_count = 0

pub live current = Sheet.restore(@plan.sheet) else panic("only a good sheet is read or saved")
pub live book = @plan.book
pub live has_samples = @book == order_book.samples
pub live is_sheet_unreadable = @saved_sheet.is_unreadable
pub live is_book_unreadable = @saved_book.is_unreadable
pub live can_undo = @history.can_undo()
pub live can_redo = @history.can_redo()
pub live trolleys = picking.pick_all(@current, @book)
pub live score = picking.score(@current, @book)
pub live original_trolleys = picking.pick_all(Sheet.original(), @book)
pub live original_score = picking.score(Sheet.original(), @book)

live totes = @trolleys.flat_map(trolley => trolley.totes)

// These are for each of `Bay.all`.
pub live stamps = Bay.all.map(bay => picking.stamps(@totes, bay))

pub live chosen_index = @book.orders.find_where(order => order.name == @chosen_name)
  else panic("one of the orders is always chosen")

pub live chosen_trolley = @trolleys[@chosen_index]

pub fn select(branch: Branch) { @selected = branch }

pub fn choose(name: Str) { @chosen_name = name }

// Moves or reverses a branch, unless the sheet refuses.
pub fn try_change(change: Change) -> ignorable Outcome {
  // The change that's asked for is the one that's carried out.
  claim if result != :caught_up and changes.is_allowed(change) {
    @plan.sheet == changes.applied(old @current, change).saved()
  }

  claim if result != :caught_up and not changes.is_allowed(change) { @plan == old @plan }
  claim result != :caught_up or @plan != old @plan

  // Rearranging the sheet never changes the orders.
  claim if result != :caught_up { @plan.book == old @plan.book }

  if catch_up() == :was_behind { return :caught_up }
  change_or_refuse(change)
}

// This is apart from `try_change` because claims about calls can't span a look at the storage.
fn change_or_refuse(change: Change) -> Outcome {
  spec was = old @current
  spec has_effect = changes.is_allowed(change) and changes.applied(was, change) != was

  claim (result == :changed) == has_effect
  claim (result == :refused) == not changes.is_allowed(change)
  claim result != :caught_up

  // A change that's refused, or that moves nothing, leaves the sheet, Undo and Redo alone.
  claim if not has_effect {
    save_and_announce never called
      and identical(@history, old @history)
      and @selected == old @selected
  }

  claim @notice is some(shown) and shown.is_refusal == not changes.is_allowed(change)

  // Any other saves just the sheet that `applied` gives, as one step of Undo.
  claim if has_effect {
    save_and_announce.calls.size == 1 and History.record.calls.size == 1
  }

  claim before save_and_announce(after, _) {
    after.sheet == changes.applied(was, change).saved() and after.book == old @plan.book
  }

  claim before History<Plan>.record(_, earlier) { earlier == old @plan }

  after = changes.applied(@current, change) catch refusal {
    @notice = Notice {
      headline: changes.explain(refusal),
      detail: "The sheet is unchanged.",
      is_refusal: true,
    }

    return :refused
  }

  if after == @current {
    @notice = Notice { headline: "That’s where it already is." }
    return :unchanged
  }

  @selected = match change {
    :move(move) => move.branch
    :reverse(aisle) => :aisle(aisle)
  }

  @move_count += 1
  record_step(Plan { ..@plan, sheet: after.saved() }, changes.describe(change, after))
}

pub fn suggest() {
  claim before advice.best_change(sheet, book) { sheet == old @current and book == old @book }
  claim any advice.best_change returned found { @notice?.offer == found?.change }
  claim save_and_announce never called and identical(@history, old @history)

  // The effect that's promised compares this sheet with the one on offer.
  claim before changes.describe_effect(from, to) {
    from == picking.score(old @current, old @book) and any advice.best_change returned found {
      found is some(best) and to == picking.score(best.after, old @book)
    }
  }

  best = advice.best_change(@current, @book) else {
    @notice = Notice {
      headline: "No single move improves this sheet.",
      detail: "A few together still might.",
    }

    return
  }

  @notice = Notice {
    headline: "{changes.propose(best.change, best.after)}.",
    detail: changes.describe_effect(@score, picking.score(best.after, @book)),
    offer: best.change,
  }
}

// Text that's refused fails with BadText.
pub fn apply_orders(text: Str) -> Outcome {
  // Orders are taken whole or not at all, and never change the sheet.
  claim if fails { @plan == old @plan and identical(@history, old @history) }
  claim if succeeds and result != :caught_up {
    order_book.parse(text) returns whole and @plan.book == whole
  }

  claim if succeeds and result != :caught_up { @plan.sheet == old @plan.sheet }
  claim if succeeds { result != :caught_up or @plan != old @plan }

  entered = order_book.parse(text)
  if catch_up() == :was_behind { return :caught_up }
  record_step(Plan { ..@plan, book: entered }, "Changed the orders")
}

// Text that's refused fails with BadText.
pub fn apply_sheet(text: Str) -> Outcome {
  // The text is followed whole or not at all, and never changes the orders.
  claim if fails { @plan == old @plan and identical(@history, old @history) }
  claim if succeeds and result != :caught_up {
    sheet_text.applied(old @current, text) returns wanted and @plan.sheet == wanted.saved()
  }

  claim if succeeds and result != :caught_up { @plan.book == old @plan.book }
  claim if succeeds { result != :caught_up or @plan != old @plan }

  after = sheet_text.applied(@current, text)
  if catch_up() == :was_behind { return :caught_up }
  record_step(Plan { ..@plan, sheet: after.saved() }, "Changed the sheet")
}

pub fn start_over() -> ignorable Outcome {
  claim if result != :caught_up {
    @plan == Plan { sheet: Sheet.original().saved(), book: old @plan.book }
  }

  claim result != :caught_up or @plan != old @plan

  if catch_up() == :was_behind { return :caught_up }
  record_step(Plan { ..@plan, sheet: Sheet.original().saved() }, "Back to the original sheet")
}

// Every step of Undo is recorded here.
fn record_step(after: Plan, headline: Str) -> Outcome {
  claim @plan == after
  claim result == if after == old @plan { Outcome.unchanged } else { Outcome.changed }

  // The same plan is no step. Any other is one step of Undo, and withdraws what was on offer.
  claim if after == old @plan {
    save_and_announce never called and identical(@history, old @history)
  }

  claim if after != old @plan { History.record.calls.size == 1 and @notice?.offer is none }
  claim if after != old @plan { save_and_announce.calls.size == 1 }
  claim before History<Plan>.record(_, earlier) { earlier == old @plan }

  if after == @plan { return :unchanged }
  @history.record(@plan)
  save_and_announce(after, headline)
  :changed
}

pub fn undo() {
  if catch_up() == :was_behind { return }
  var earlier = copy @plan
  if @history.undo(edit earlier) { save_and_announce(earlier, "Undone") }
}

pub fn redo() {
  if catch_up() == :was_behind { return }
  var later = copy @plan
  if @history.redo(edit later) { save_and_announce(later, "Redone") }
}

// This is apart from `record_step` because Undo and Redo save too, but record nothing.
fn save_and_announce(after: Plan, headline: Str) {
  claim @plan == after

  // An offer is for one plan, and lapses with it.
  claim @notice?.offer is none
  claim @notice is some(shown) and not shown.is_refusal

  score_before = copy @score
  has_new_orders = after.book != @plan.book
  if after.sheet != @plan.sheet { @saved_sheet.set(after.sheet) }
  if has_new_orders { @saved_book.set(after.book) }
  set_plan(after)

  // To compare the totals of different orders would say nothing about the sheet.
  detail = if has_new_orders {
    "The same sheet, with {after.book.orders.size.with_noun("order", "orders")}."
  } else {
    changes.describe_effect(score_before, @score)
  }

  @notice = Notice { headline: "{headline}.", detail }
}

// This is apart from `save_and_announce` because another tab's plan is already saved.
fn set_plan(next: Plan) {
  claim @plan == next

  // An order stays chosen while its name exists, and otherwise the first entered is.
  spec is_kept = any order in next.book.orders { order.name == old @chosen_name }
  claim @chosen_name == if is_kept { old @chosen_name } else { next.book.orders[0].name }

  @plan = next
  if not next.book.orders.any(order => order.name == @chosen_name) {
    @chosen_name = next.book.orders[0].name
  }
}

type Standing = was_current | was_behind

// A tab that was frozen hasn't heard what the others saved meanwhile. Reading that again runs
// `adopt_saved_plan` if it has changed, which replaces the plan and clears Undo.
fn catch_up() -> Standing {
  claim (result == :was_current) == (@plan == old @plan)

  shown = copy @plan
  @saved_sheet.read_again()
  @saved_book.read_again()
  if @plan == shown { :was_current } else { :was_behind }
}

// Takes in another tab's work. The history goes, or Undo would wipe that out.
fn adopt_saved_plan(headline: Str) {
  claim not @history.can_undo() and not @history.can_redo() and @notice?.offer is none

  set_plan(Plan { sheet: @saved_sheet.value, book: @saved_book.value })
  @history.clear()
  @notice = Notice { headline }
}
