// The move that's made when a dragged branch is let go.
import browser
import ./branch_tree { Placing, branch_tree }
import ./branches
import ./changes
import ./planner
import ./sheet { Move }

pub helper drag_drops(tree: branch_tree) {
  // The tree reports a drop on a heading just as it does one after that branch's last line. Only
  // the frame that it draws round the heading tells them apart.
  pub fn end_drag(to: Placing) {
    move = if to.into is some(heading) and tree.is_drop_target(heading) {
      changes.dropped_on(planner.current, to.branch, heading)
    } else {
      changes.dropped(planner.current, to.branch, to.into, to.before)
    }

    outcome = planner.try_change(:move(move))
    tree.forget_drag(to.branch, outcome == :changed)
  }

  // The rest is for the one drop that the tree doesn't offer. It takes the middle of a heading to
  // mean the end of that branch, so it sees nothing to do for a child that's already last.
  var pointer = (0.0, 0.0)

  // What letting go would do, if the drag hasn't been called off.
  pub var onto_own_heading: Move? = none

  pub fn listen() {
    rows = tree.scroller()
    rows.on_pointermove(event => follow(event))
    rows.on_scroll(_ => @onto_own_heading = offer_at(@pointer.0, @pointer.1))

    // The first of these runs before the tree ends its drag, and the second after.
    window.on_pointerup(event => follow(event), capture: true)
    window.on_pointerup(event => if event.is_primary { let_go() })
  }

  fn follow(event: browser.PointerEvent) {
    if not event.is_primary { return }
    @pointer = (event.client_x, event.client_y)
    @onto_own_heading = offer_at(event.client_x, event.client_y)
  }

  fn let_go() {
    if @onto_own_heading.take() is some(move) { planner.try_change(:move(move)) }
  }

  fn offer_at(x: F64, y: F64) -> Move? {
    dragged = try tree.dragged()
    heading = try branches.parent_of(planner.current, dragged)
    if branches.children_of(planner.current, heading).last() != dragged { return none }
    row = try tree.row_of(heading)
    if not row.contains(try document.element_from_point(x, y)) { return none }
    box = row.get_bounding_client_rect()

    // The top and bottom quarters mean above and below, which the tree does offer.
    if not (0.25 <= (y - box.top) / box.height < 0.75) { return none }
    changes.dropped_on(planner.current, dragged, heading)
  }
}
