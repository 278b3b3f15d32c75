// Bringing a moved branch's line into view.
import browser
import ./branch_tree { branch_tree }
import ./planner
import ./sheet { Branch }

// This draws nothing. The tree only follows the selected branch by itself when that gets a new
// parent.
pub view FollowMoves(tree: branch_tree) {
  task follow {
    run while planner.move_count > 0
    restart on planner.move_count

    await show_line(tree, planner.selected)
  }
}

// Unfolds what hides the line, and scrolls to it. Call it before the change is drawn.
fn show_line(tree: branch_tree, branch: Branch) {
  outline = tree.scroller()
  top = outline.get_bounding_client_rect().top
  await next_draw()
  tree.go_to(branch)
  await next_draw()

  // Where the window cuts the outline off, the tree scrolls the page, which takes the buttons from
  // under her finger. So put the page back, and scroll the outline further instead.
  window.scroll_by(0, outline.get_bounding_client_rect().top - top)
  line = tree.row_of(tree.current_branch()) else panic("the current line is drawn")
  frame = outline.get_bounding_client_rect()
  height = F64(window.inner_height)
  outline.scroll_by(0, overhang(line, max(frame.top, 0.0), min(frame.bottom, height)))

  // If the outline has come to its end, only the page can show the line.
  window.scroll_by(0, overhang(line, 0.0, height))
}

// How many whole pixels to scroll down for the line to lie between `top` and `bottom`.
fn overhang(line: HTMLElement, top: F64, bottom: F64) -> F64 {
  box = line.get_bounding_client_rect()
  max(box.bottom - bottom, 0.0).ceil() - max(top - box.top, 0.0).ceil()
}
