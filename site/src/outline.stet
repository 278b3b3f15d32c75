// The route sheet, drawn as a numbered outline.
import browser
import icons { Icon }
import page
import extra/tree_view
import extra/tree_view/movable
import extra/viewers/trees
import ./branches
import ./changes
import ./commands { CommandButtons }
import ./editor { EditSheet }
import ./move_bar { MoveBar }
import ./outline_drop { own_heading_drop }
import ./outline_folds { FoldButton }
import ./outline_keys { move_keys }
import ./outline_rows { BranchText }
import ./outline_scroll { show_line }
import ./planner
import ./printout { Printout }
import ./sheet { Branch, Sheet }

// Movable remembers the row that was last dragged, and unfolds and scrolls to it whenever a later
// change shifts it. So each drag gives its row a new id, which leaves nothing to follow.
var drag_counts = Map<Branch, Int>()

fn row_id(branch: Branch) -> Text { "{branches.id_of(branch)} {@drag_counts.get(branch) else 0}" }

fn items_under(sheet: Sheet, parent: Branch?) -> List<trees.Item> {
  branches.children_of(sheet, parent).map(branch => trees.Item {
    id: row_id(branch),
    label: branches.title_of(branch),
    children: items_under(sheet, branch),
    is_branch: branch is not :bay(_),
  })
}

fn branch_at(id: Str) -> Branch {
  branches.from_id(id.cut(' ').0) else panic("every row is a branch")
}

// The tree offers any place at all, and it's the sheet that refuses those which break its rules.
fn drop(move: movable.Move) -> ignorable planner.Outcome {
  branch = branch_at(move.id)
  into = move.parent.map(id => branch_at(id))
  before = move.before.map(id => branch_at(id))
  if into is some(heading) and is_drop_target(heading) {
    planner.try_change(:move(changes.dropped_on(planner.current, branch, heading)))
  } else {
    planner.try_change(:move(changes.dropped(planner.current, branch, into, before)))
  }
}

// The tree reports a drop on a heading just as it does one after that branch's last line. Only the
// frame that it draws round the heading tells them apart.
fn is_drop_target(heading: Branch) -> Bool {
  page.exists(".drop-inside [data-branch={branches.id_of(heading)}]")
}

pub view Outline() {
  live content = trees.from_items(items_under(planner.current, none))
  live tree = tree_view.tree(
    @content,
    selected: row_id(planner.selected),
    open: outline_folds.unfolded.map(branch => row_id(branch)),
    selects_branches: true,
    on.open: outline_folds.unfold_only(value.map(id => branch_at(id))),
    on.select: planner.select(branch_at(value)),
  )

  live keys = move_keys(on.step: move_marked(value))
  live own_heading = own_heading_drop()

  fn move_marked(step: movable.Step) {
    id = if @keys.is_framed { @tree.row(@tree.shown.current).id } else { row_id(planner.selected) }
    if movable.move_by(@content, id, step) is some(move) { drop(move) }
  }

  action end_drag(move: movable.Move) {
    overlap if running

    folds_before = outline_folds.unfolded
    outcome = drop(move)
    @drag_counts.get_or_insert(branch_at(move.id), 0) += 1

    // The tree takes a new id above the selected branch for a move, and unfolds the way to that.
    await next_draw()
    if outcome != :changed { outline_folds.unfold_only(folds_before) }
  }

  // The tree only follows the selected branch by itself when that gets a new parent.
  task follow_moves {
    run while planner.move_count > 0
    restart on planner.move_count

    await show_line(@tree, row_id(planner.selected))
  }

  <section class="route-sheet" aria-labelledby="sheet-title">
    <header>
      <h2 id="sheet-title">"Route sheet"</h2>
      <EditSheet/>
      <FoldButton/>
      <CommandButtons/>
    </header>
    <MoveBar/>
    <movable.Movable
      tree={@tree}
      label="Zones, aisles and bays"
      class.is-framed={@keys.is_framed}
      on.mount={
        @keys.listen(element)
        @own_heading.listen(element)
      }
      on.move={end_drag(value)}
    >
      view text(row) {
        <BranchText branch={branch_at(row.id)} is_folded={row.is_open == false}/>
        if @own_heading.offer?.into == branch_at(row.id) { <span class="drop-frame"></span> }
      }
    </movable.Movable>
    <Printout/>
    <footer><NoticeLine/><AdviceButton/></footer>
  </section>
}

view NoticeLine() {
  <p class="notice" role="status">
    if planner.notice is some(notice) {
      if notice.is_refusal { <span class="stamp">"Refused"</span> " " }
      <b>"{notice.headline} "</b>
      <span class="detail">{notice.detail}</span>
    } else if planner.is_sheet_unreadable or planner.is_book_unreadable {
      if planner.is_sheet_unreadable { <b>"The saved sheet couldn’t be read. "</b> }
      if planner.is_book_unreadable { <b>"The saved orders couldn’t be read."</b> }
    } else {
      "Drag a zone, an aisle or a bay, or select it and use the buttons."
    }
  </p>
}

// It's one button, so that it keeps the focus from asking to accepting.
view AdviceButton() {
  live offer = planner.notice?.offer

  <button
    class="small"
    class.primary={@offer is not none}
    on.click={if @offer is some(change) { planner.try_change(change) } else { planner.suggest() }}
  >
    <Icon name={icons.lightbulb}/>
    if @offer is none { "Suggest" } else { "Do it" }
  </button>
}
