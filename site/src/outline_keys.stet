// The keys that move a branch. Left to itself, the tree would move its current line, which a mouse
// can leave anywhere with nothing to mark it.
import browser
import ./branch_tree { Step, branch_tree }
import ./changes
import ./planner

table step_for(key: Str) -> Step? {
  "ArrowUp"    => :up
  "ArrowDown"  => :down
  "ArrowLeft"  => :outward
  "ArrowRight" => :inward
  else         => none
}

// The tree goes to another line by these keys, or by typing the start of its name.
fn goes_to_line(key: KeyboardEvent) -> Bool {
  if key.alt_key or key.ctrl_key or key.meta_key { return false }
  step_for(key.key) is not none
    or key.key is "Home" | "End" | "PageUp" | "PageDown"
    or key.key.char_count() == 1
}

pub helper move_keys(tree: branch_tree) {
  // Whether she has reached the tree's current line with the keyboard, since she last pointed at
  // it.
  pub var is_framed = false

  pub fn listen() {
    rows = tree.scroller()
    rows.on_keydown(key => press(key), capture: true)
    rows.on_pointerdown(_ => @is_framed = false, capture: true)
    rows.on_focus(_ => @is_framed = tree.scroller().matches(":focus-visible"))
  }

  fn press(key: KeyboardEvent) {
    if goes_to_line(key) { @is_framed = true }
    if key.alt_key and key.shift_key and step_for(key.key) is some(step) {
      key.prevent_default()
      key.stop_propagation()
      move_marked(step)
    }
  }

  fn move_marked(step: Step) {
    marked = if @is_framed { tree.current_branch() } else { planner.selected }
    to = tree.after_step(marked, step) else return
    planner.try_change(:move(changes.dropped(planner.current, marked, to.into, to.before)))
  }
}
