// The buttons that move the selected branch. They stay put, so that one can be pressed repeatedly.
import icons { Icon }
import widgets/menus
import ./branches
import ./changes { Way }
import ./floor { Aisle }
import ./planner
import ./sheet { Zone }

pub view MoveBar() {
  <div class="move-bar" role="group" aria-labelledby="selected-branch">
    <b id="selected-branch">{branches.name_of(planner.selected)}</b>
    <StepButton way={:up}><Icon name={icons.arrow_up}/>"Up"</StepButton>
    <StepButton way={:down}><Icon name={icons.arrow_down}/>"Down"</StepButton>
    if planner.selected is :aisle(aisle) {
      <button class="small" on.click={planner.try_change(:reverse(aisle))}>
        <Icon name={icons.arrow_up_down}/>"Reverse"
      </button>
      <ZoneMenu aisle={aisle}/>
    }
  </div>
}

// A button that was really disabled would drop the focus when the branch reached the end.
view StepButton(way: Way, children: view()) {
  live step = changes.step(planner.current, planner.selected, way)

  <button
    class="small"
    aria-disabled={@step is none}
    on.click={if @step is some(move) { planner.try_change(:move(move)) }}
  >
    children()
  </button>
}

view ZoneMenu(aisle: Aisle) {
  live home = planner.current.zone_of(aisle)

  fn shift_to(zone: Zone) {
    if zone == @home { return }
    planner.try_change(:move(changes.put(planner.current, :aisle(aisle), :zone(zone))))
  }

  <menus.Menu class="small">
    view label() { "To zone" <Icon name={icons.chevron_down}/> }
    for zone in planner.current.zones {
      <menus.RadioItem checked={zone == @home} on.click={shift_to(zone)}>
        {zone.title}
      </menus.RadioItem>
    }
  </menus.Menu>
}
