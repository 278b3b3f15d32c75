import extra/undo { History }
import widgets/tooltips { Tooltips }
import ./commands
import ./figures { Totals }
import ./floor_plan { FloorPlan }
import ./orders { Orders }
import ./outline { Outline }
import ./planner

// Nothing else can save, so the claims about `save_and_announce` cover every save.
claim never uses Storage.set except [planner.save_and_announce]

// No control saves over a sheet or orders that this tab hasn't shown.
claim before planner.save_and_announce(_, _) { planner.catch_up returned :was_current }

// Nor does any replace either without going through Undo's history.
claim before planner.save_and_announce(_, _) {
  History.record called or History.undo returned true or History.redo returned true
}

view Page() {
  <main class="light" on.keydown={commands.press(event)}>
    <header class="masthead">
      <hgroup>
        <h1>"Pick Route Outline"</h1>
        <Goal/>
      </hgroup>
      <Totals/>
    </header>
    <div class="desk">
      <Outline/>
      <div class="results">
        <Orders/>
        <FloorPlan/>
      </div>
    </div>
    <Tooltips/>
  </main>
}

// Says what's left to achieve.
view Goal() {
  live saving = planner.original_score.metres - planner.score.metres

  // This keeps its room once it's met, or the buttons below would move from under her finger.
  <p class="goal" class.met={planner.score.crushed == 0}>
    "What’s picked first lies at the bottom. "
    "Rearrange the walk until nothing heavy lands on anything fragile."
  </p>
  if planner.score.crushed == 0 {
    <p class="goal">
      <span class="stamp">"Nothing crushed"</span>
      if @saving > 0 {
        " And the walk is {@saving} m shorter than before. That’s a sheet worth pinning up."
      } else {
        " Now, can you also make the walk shorter than it was?"
        if planner.has_samples { " It can be done." }
      }
    </p>
  }
}
