import widgets/tooltips { Tooltips }
import ./commands
import ./floor_plan { FloorPlan }
import ./orders { Orders, Totals }
import ./outline { Outline }

view Page() {
  <main class="light" on.keydown={commands.press(event)}>
    <header class="masthead">
      <hgroup>
        <h1>"Pick Route Outline"</h1>
        <p>
          "What’s picked first lies at the bottom of the tote. Rearrange the walk until the tins stop landing on the crackers."
        </p>
      </hgroup>
      <Totals/>
    </header>
    <div class="desk">
      <Outline/>
      <div class="results">
        <Orders/>
        <FloorPlan/>
      </div>
    </div>
    <Tooltips/>
  </main>
}
