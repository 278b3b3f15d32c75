// The route sheet, drawn as a numbered outline.
import icons { Icon }
import page
import extra/tree_view
import extra/tree_view/movable
import extra/viewers/trees
import ./branches
import ./changes
import ./commands { CommandButtons, IconButton }
import ./editor { EditSheet }
import ./floor { Aisle }
import ./move_bar { MoveBar }
import ./outline_rows { BranchText }
import ./outline_scroll { show_line }
import ./planner
import ./printout { Printout }
import ./sheet { Branch, Sheet, Zone }

fn items_under(sheet: Sheet, parent: Branch?) -> List<trees.Item> {
  branches.children_of(sheet, parent).map(branch => trees.Item {
    id: branches.id_of(branch),
    label: branches.title_of(branch),
    children: items_under(sheet, branch),
    is_branch: branch is not :bay(_),
  })
}

fn branch_at(id: Str) -> Branch { branches.from_id(id) else panic("every row is a branch") }

// The tree offers any place at all, and it's the sheet that refuses those which break its rules.
fn drop(move: movable.Move) {
  branch = branch_at(move.id)
  into = move.parent.map(id => branch_at(id))
  before = move.before.map(id => branch_at(id))
  if into is some(heading) and is_drop_target(heading) {
    planner.make(:move(changes.dropped_on(planner.current, branch, heading)))
  } else {
    planner.make(:move(changes.dropped(planner.current, branch, into, before)))
  }
}

// The tree reports a drop on a heading just as it does one after that branch's last line. Only the
// frame that it draws round the heading tells them apart.
fn is_drop_target(heading: Branch) -> Bool {
  page.exists(".drop-inside [data-branch={branches.id_of(heading)}]")
}

const zone_ids = Zone.all.map(zone => branches.id_of(:zone(zone)))
const aisle_ids = Aisle.all.map(aisle => branches.id_of(:aisle(aisle)))

pub view Outline() {
  var open_ids = zone_ids + aisle_ids
  live shows_bays = Aisle.all.any(aisle => {
    zone = planner.current.zone_of(aisle)
    @open_ids.has(branches.id_of(:aisle(aisle))) and @open_ids.has(branches.id_of(:zone(zone)))
  })

  live content = trees.from_items(items_under(planner.current, none))
  live tree = tree_view.tree(
    @content,
    selected: branches.id_of(planner.selected),
    open: @open_ids,
    selects_branches: true,
    on.open: @open_ids = value,
    on.select: planner.select(branch_at(value)),
  )

  // The tree only follows the selected branch by itself when that gets a new parent.
  task follow_moves {
    run while planner.move_count > 0
    restart on planner.move_count

    await show_line(@tree, branches.id_of(planner.selected))
  }

  fn toggle_bays() {
    if @shows_bays {
      @open_ids.retain(id => zone_ids.has(id))
    } else {
      @open_ids = zone_ids + aisle_ids
    }
  }

  <section class="route-sheet" aria-labelledby="sheet-title">
    <header>
      <h2 id="sheet-title">"Route sheet"</h2>
      <EditSheet/>
      <IconButton
        label={if @shows_bays { "Fold the bays away" } else { "Show all the bays" }}
        on.click={toggle_bays()}
      >
        <Icon name={if @shows_bays { icons.fold_vertical } else { icons.unfold_vertical }}/>
      </IconButton>
      <CommandButtons/>
    </header>
    <MoveBar/>
    <movable.Movable tree={@tree} label="Zones, aisles and bays" on.move={drop(value)}>
      view text(row) {
        <BranchText branch={branch_at(row.id)} is_folded={row.is_open == false}/>
      }
    </movable.Movable>
    <Printout/>
    <footer><NoticeLine/><AdviceButton/></footer>
  </section>
}

view NoticeLine() {
  <p class="notice" role="status">
    if planner.notice is some(notice) {
      if notice.is_refusal { <span class="stamp">"Refused"</span> " " }
      <b>"{notice.headline} "</b>
      <span class="detail">{notice.detail}</span>
    } else if planner.is_sheet_unreadable or planner.is_book_unreadable {
      if planner.is_sheet_unreadable { <b>"The saved sheet couldn’t be read. "</b> }
      if planner.is_book_unreadable { <b>"The saved orders couldn’t be read."</b> }
    } else {
      "Drag a zone, an aisle or a bay, or select it and use the buttons."
    }
  </p>
}

// It's one button, so that it keeps the focus from asking to accepting.
view AdviceButton() {
  live offer = planner.notice?.offer

  <button
    class="small"
    class.primary={@offer is not none}
    on.click={if @offer is some(change) { planner.make(change) } else { planner.suggest() }}
  >
    <Icon name={icons.lightbulb}/>
    if @offer is none { "Suggest" } else { "Do it" }
  </button>
}
