// Bringing a line of the outline into view.
import browser
import extra/tree_view
import extra/viewers/trees

// Unfolds what hides the line, and scrolls to it. Call it before the change is drawn.
pub fn show_line(tree: tree_view.tree, id: Str) {
  outline = document.element("div.tree")
  top = outline.get_bounding_client_rect().top
  await next_draw()
  tree.go_to(trees.find(tree.shown, id) else panic("every branch is in the tree"))
  await next_draw()

  // Where the window cuts the outline off, the tree scrolls the page, which takes the buttons from
  // under her finger. So put the page back, and scroll the outline further instead.
  window.scroll_by(0, outline.get_bounding_client_rect().top - top)
  line = document.element("div.tree-row.is-current")
  frame = outline.get_bounding_client_rect()
  height = F64(window.inner_height)
  outline.scroll_by(0, overhang(line, max(frame.top, 0.0), min(frame.bottom, height)))

  // If the outline has come to its end, only the page can show the line.
  window.scroll_by(0, overhang(line, 0.0, height))
}

// How many whole pixels to scroll down for the line to lie between `top` and `bottom`.
fn overhang(line: HTMLElement, top: F64, bottom: F64) -> F64 {
  box = line.get_bounding_client_rect()
  max(box.bottom - bottom, 0.0).ceil() - max(top - box.top, 0.0).ceil()
}
