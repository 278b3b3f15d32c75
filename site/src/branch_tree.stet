// Stet's tree_view and movable, in terms of branches. The ids of their rows and the names of their
// classes are used only here and in branch_tree.css, so look here after a change of toolchain.
import browser
import extra/tree_view
import extra/tree_view/movable
import extra/viewers/trees
import ./branches
import ./outline_folds
import ./outline_rows { BranchText }
import ./planner
import ./sheet { Branch, Sheet }

// The tree says nothing about a drag until it ends, except by these classes.
const dragged_row = ".is-held"
const framed_heading = ".drop-inside"

pub type Step = movable.Step

// The branch is to go under `into`, just ahead of `before`, or else last. The tree offers any place
// at all, and it's the sheet that refuses those which break its rules.
pub data Placing { branch: Branch, into: Branch?, before: Branch? }

fn placing_of(move: movable.Move) -> Placing {
  Placing {
    branch: branch_of(move.id),
    into: move.parent.map(id => branch_of(id)),
    before: move.before.map(id => branch_of(id)),
  }
}

// Movable remembers the row that was last dragged, and unfolds and scrolls to it whenever a later
// change shifts it. So a row's id counts its drags, which leaves nothing to follow.
var drag_counts = Map<Branch, Int>()

fn id_of(branch: Branch) -> Text {
  "{branches.slug_of(branch)} {@drag_counts.get(branch) else 0}"
}

fn branch_of(id: Str) -> Branch {
  branches.from_slug(id.cut(' ').0) else panic("every row is a branch")
}

fn items_under(sheet: Sheet, parent: Branch?) -> List<trees.Item> {
  branches.children_of(sheet, parent).map(branch => trees.Item {
    id: id_of(branch),
    label: branches.title_of(branch),
    children: items_under(sheet, branch),
    is_branch: branch is not :bay(_),
  })
}

pub helper branch_tree() {
  live content = trees.from_items(items_under(planner.current, none))

  pub live state = tree_view.tree(
    @content,
    selected: id_of(planner.selected),
    open: outline_folds.unfolded.map(branch => id_of(branch)),
    selects_branches: true,
    on.open: outline_folds.unfold_only(value.map(id => branch_of(id))),
    on.select: planner.select(branch_of(value)),
  )

  fn branch_at(index: Size) -> Branch { branch_of(@state.row(index).id) }

  fn index_of(branch: Branch) -> Size {
    trees.find(@state.shown, id_of(branch)) else panic("every branch is in the tree")
  }

  // The branch that the tree's own keys are on.
  pub fn current_branch() -> Branch { branch_at(@state.shown.current) }

  // Makes the branch the current one, unfolds what hides it, and scrolls to it.
  pub fn go_to(branch: Branch) { @state.go_to(index_of(branch)) }

  // Where one step would take the branch, or none if it can't go that way.
  pub fn after_step(branch: Branch, step: Step) -> Placing? {
    placing_of(try movable.move_by(@content, id_of(branch), step))
  }

  // The element that holds the rows, and scrolls.
  pub fn scroller() -> HTMLElement {
    document.get_element_by_id(@state.id) else panic("the tree is always drawn")
  }

  // Returns none if the branch is folded away, or is too far out of view to be drawn.
  pub fn row_of(branch: Branch) -> HTMLElement? {
    document.get_element_by_id(@state.row_id(index_of(branch)))
  }

  pub fn dragged() -> Branch? {
    (row, _) = try Window.find(dragged_row, "id").first()
    branch_at(try @state.shown.rows.first_where(index => "{@state.row_id(index)}" == row))
  }

  // Whether the tree has framed this heading, as it does while a drag is over the middle of one.
  pub fn is_drop_target(heading: Branch) -> Bool {
    row_of(heading) is some(row) and row.matches(framed_heading)
  }

  // Call this at the end of each drag, before it's drawn.
  pub action forget_drag(branch: Branch, has_moved: Bool) {
    overlap if running

    unfolded = outline_folds.unfolded
    @drag_counts.get_or_insert(branch, 0) += 1

    // The tree takes a new id above the selected branch for a move, and unfolds the way to that.
    await next_draw()
    if not has_moved { outline_folds.unfold_only(unfolded) }
  }
}

// `is_framed` says whether the current line may have a frame. `drop_target` gets the frame of a
// heading that's being dropped on, for a drop that the tree doesn't offer itself.
pub view BranchTree(
  tree: branch_tree,
  is_framed: Bool,
  drop_target: Branch?,
  on.drag_end: Placing,
  ...div,
) {
  <movable.Movable
    tree={tree.state}
    label="Zones, aisles and bays"
    class.is-framed={is_framed}
    on.move={on.drag_end(placing_of(value))}
    ...
  >
    view text(row) {
      <BranchText branch={branch_of(row.id)} is_folded={row.is_open == false}/>
      if drop_target == branch_of(row.id) { <span class="drop-frame"></span> }
    }
  </movable.Movable>
}
