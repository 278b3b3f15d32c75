// The clipboard, which holds the route sheet as a numbered outline.
import icons { Icon }
import ./branch_tree { BranchTree, branch_tree }
import ./commands { CommandButtons }
import ./editor { EditSheet }
import ./move_bar { MoveBar }
import ./outline_drop { drag_drops }
import ./outline_folds { FoldButton }
import ./outline_keys { move_keys }
import ./outline_scroll { FollowMoves }
import ./planner
import ./printout { Printout }

pub view Outline() {
  live tree = branch_tree()

  <section class="route-sheet" aria-labelledby="sheet-title">
    <header>
      <h2 id="sheet-title">"Route sheet"</h2>
      <EditSheet/>
      <FoldButton/>
      <CommandButtons/>
    </header>
    // This has to see where the outline was before the bar, whose height can change, is redrawn.
    <FollowMoves tree={@tree}/>
    <MoveBar/>
    <MovableLines tree={@tree}/>
    <Printout/>
    <footer><NoticeLine/><AdviceButton/></footer>
  </section>
}

view MovableLines(tree: branch_tree) {
  live keys = move_keys(tree)
  live drops = drag_drops(tree)

  <BranchTree
    tree={tree}
    is_framed={@keys.is_framed}
    drop_target={@drops.onto_own_heading?.into}
    on.mount={
      @keys.listen()
      @drops.listen()
    }
    on.drag_end={@drops.end_drag(value)}
  />
}

view NoticeLine() {
  <p class="notice" role="status">
    if planner.notice is some(notice) {
      if notice.is_refusal { <span class="stamp">"Refused"</span> " " }
      <b>"{notice.headline} "</b>
      <span class="detail">{notice.detail}</span>
    } else if planner.is_sheet_unreadable or planner.is_book_unreadable {
      if planner.is_sheet_unreadable { <b>"The saved sheet couldn’t be read. "</b> }
      if planner.is_book_unreadable { <b>"The saved orders couldn’t be read."</b> }
    } else {
      "Drag a zone, an aisle or a bay, or select it and use the buttons."
    }
  </p>
}

// It's one button, so that it keeps the focus from asking to accepting.
view AdviceButton() {
  live offer = planner.notice?.offer

  <button
    class="small"
    class.primary={@offer is not none}
    on.click={if @offer is some(change) { planner.try_change(change) } else { planner.suggest() }}
  >
    <Icon name={icons.lightbulb}/>
    if @offer is none { "Suggest" } else { "Do it" }
  </button>
}
