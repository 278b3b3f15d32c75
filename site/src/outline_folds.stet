// Which zones and aisles of the outline are unfolded.
import icons { Icon }
import ./commands { IconButton }
import ./floor { Aisle }
import ./planner
import ./sheet { Branch, Zone }

const headings =
  Zone.all.map(zone => Branch.zone(zone)) + Aisle.all.map(aisle => Branch.aisle(aisle))

pub var unfolded = headings

live shows_bays = Aisle.all.any(aisle => {
  @unfolded.has(:aisle(aisle)) and @unfolded.has(:zone(planner.current.zone_of(aisle)))
})

pub fn unfold_only(branches: [Branch]) { @unfolded = branches }

fn toggle_bays() {
  if @shows_bays { @unfolded.retain(branch => branch is :zone(_)) } else { @unfolded = headings }
}

pub view FoldButton() {
  <IconButton
    label={if @shows_bays { "Fold the bays away" } else { "Show all the bays" }}
    on.click={toggle_bays()}
  >
    <Icon name={if @shows_bays { icons.fold_vertical } else { icons.unfold_vertical }}/>
  </IconButton>
}
