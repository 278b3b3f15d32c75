// The route sheet, drawn as a numbered outline.
import icons { Icon }
import extra/tree_view
import extra/tree_view/movable
import extra/viewers/trees
import ./branches
import ./changes
import ./commands { CommandButtons }
import ./move_bar { MoveBar }
import ./outline_rows { BranchText }
import ./planner
import ./sheet { Branch, Sheet }

fn items_under(sheet: Sheet, parent: Branch?) -> List<trees.Item> {
  branches.children_of(sheet, parent).map(branch => trees.Item {
    id: branches.id_of(branch),
    label: branches.title_of(branch),
    children: items_under(sheet, branch),
    is_branch: branch is not :bay(_),
    starts_open: true,
  })
}

fn branch_at(id: Str) -> Branch { branches.from_id(id) else panic("every row is a branch") }

// The tree offers any place at all, and it's the sheet that refuses those which break its rules.
fn drop(move: movable.Move) {
  into = move.parent.map(id => branch_at(id))
  before = move.before.map(id => branch_at(id))
  dropped = changes.put(planner.current, branch_at(move.id), into, before)
  planner.make(:move(changes.lifted(planner.current, dropped)))
}

pub view Outline() {
  live content = trees.from_items(items_under(planner.current, none))
  live tree = tree_view.tree(
    @content,
    selected: branches.id_of(planner.selected),
    selects_branches: true,
    on.select: planner.select(branch_at(value)),
  )

  <section class="route-sheet" aria-labelledby="sheet-title">
    <header><h2 id="sheet-title">"Route sheet"</h2><CommandButtons/></header>
    <MoveBar/>
    <movable.Movable tree={@tree} label="Zones, aisles and bays" on.move={drop(value)}>
      view text(row) {
        <BranchText branch={branch_at(row.id)} is_folded={row.is_open == false}/>
      }
    </movable.Movable>
    <footer><NoticeLine/><AdviceButton/></footer>
  </section>
}

view NoticeLine() {
  <p class="notice" role="status">
    if planner.notice is some(notice) {
      if notice.is_refusal { <span class="stamp">"Refused"</span> " " }
      {notice.text}
    } else {
      "Drag a zone, an aisle or a bay, or select it and use the buttons."
    }
  </p>
}

// It's one button, so that it keeps the focus from asking to accepting.
view AdviceButton() {
  live offer = planner.notice?.offer

  <button
    class="small"
    class.primary={@offer is not none}
    on.click={if @offer is some(change) { planner.make(change) } else { planner.suggest() }}
  >
    <Icon name={icons.lightbulb}/>
    if @offer is none { "Suggest" } else { "Do it" }
  </button>
}
