// The one drop that the tree doesn't offer. It takes the middle of a heading to mean the end of
// that branch, so it sees nothing to do there for an aisle or a bay that's already last.
import browser
import ./branches
import ./changes
import ./planner
import ./sheet { Move }

pub helper own_heading_drop() {
  var pointer = (0.0, 0.0)

  // What letting go would do, if the drag hasn't been called off.
  pub var offer: Move? = none

  pub fn listen(tree: HTMLElement) {
    tree.on_pointermove(event => follow(event))
    tree.on_scroll(_ => @offer = offer_at(@pointer.0, @pointer.1))

    // The first of these runs before the tree ends its drag, and the second after.
    window.on_pointerup(event => follow(event), capture: true)
    window.on_pointerup(event => if event.is_primary { let_go() })
  }

  fn follow(event: browser.PointerEvent) {
    if not event.is_primary { return }
    @pointer = (event.client_x, event.client_y)
    @offer = offer_at(event.client_x, event.client_y)
  }

  fn let_go() {
    if @offer.take() is some(move) { planner.try_change(:move(move)) }
  }
}

fn offer_at(x: F64, y: F64) -> Move? {
  (id, _) = try Window.find(".is-held [data-branch]", "data-branch").first()
  held = branches.from_id(id) else panic("every row is a branch")
  heading = try branches.parent_of(planner.current, held)
  if branches.children_of(planner.current, heading).last() != held { return none }
  under_pointer = try document.element_from_point(x, y)
  row = try under_pointer.closest(".tree-row:has([data-branch={branches.id_of(heading)}])")
  box = row.get_bounding_client_rect()

  // The top and bottom quarters mean above and below, which the tree does offer.
  if not (0.25 <= (y - box.top) / box.height < 0.75) { return none }
  changes.dropped_on(planner.current, held, heading)
}
