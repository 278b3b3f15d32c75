// The warehouse from above, with one order's walk drawn on it.
import icons { Icon }
import ./floor { Aisle, Bay, back_lane, dock, front_lane, lane_length }
import ./goods { good_in }
import ./goods_art { Case }
import ./picking { Trolley }
import ./planner
import ./replay
import ./walk

const units_a_metre = 20

// These turn metres into the drawing's units. The front wall is at the bottom.
fn plan_x(metres: Int) -> Int { 40 + metres * units_a_metre }
fn plan_y(metres: Int) -> Int { 312 - metres * units_a_metre }

fn points_of(trolley: Trolley) -> Text {
  legs = walk.round_trip(trolley.stops)
  legs.flat_map(leg => leg.spots().map(spot => "{plan_x(spot.x)},{plan_y(spot.y)}")).join(" ")
}

pub view FloorPlan() {
  live before = planner.original_trolleys[planner.chosen_index]
  live now = planner.chosen_trolley
  live crushed = @now.totes.flat_map(tote => tote.crushed())

  <section class="floor" aria-labelledby="floor-title">
    <header>
      <h2 id="floor-title">"{planner.chosen_name}’s walk"</h2>
      <div class="keys">
        <span class="key key-before">"Before, {@before.metres()} m"</span>
        <span class="key key-now">"Now, {@now.metres()} m"</span>
      </div>
      <ReplayButton/>
    </header>
    <svg
      viewBox="0 0 790 342"
      role="img"
      aria-label="From the dock to {@now.stops.map(bay => bay.code()).join(", ")} and back"
    >
      <Lanes/>
      for aisle in Aisle.all { <AisleSign aisle={aisle}/> }
      for bay in Bay.all { <Rack bay={bay} is_wanted={@now.stops.has(bay)}/> }
      <polyline class="walk-before" points={points_of(@before)}/>
      <polyline class="walk-now" points={points_of(@now)}/>
      <Dock/>
      for index, bay in @now.stops key bay {
        <Stop bay={bay} number={index + 1} is_crushed={@crushed.has(bay)}/>
      }
      if replay.is_playing { <Picker/> }
    </svg>
  </section>
}

view Lanes() {
  <g class="lanes">
    for y in [front_lane, back_lane] {
      <line x1={plan_x(0)} x2={plan_x(lane_length)} y1={plan_y(y)} y2={plan_y(y)}/>
    }
    for aisle in Aisle.all {
      <line
        x1={plan_x(aisle.x)}
        x2={plan_x(aisle.x)}
        y1={plan_y(front_lane)}
        y2={plan_y(back_lane)}
      />
    }
  </g>
  <text class="caption" x="30" y="27">"Far end"</text>
  <path class="scale" d="M26 {plan_y(4)}h-6V{plan_y(9)}h6"/>
  <text class="caption" x="37" y={plan_y(6) - 6}>"5 m"</text>
}

view Dock() {
  <g class="dock" transform="translate({plan_x(dock.x)} {plan_y(dock.y)})">
    <rect x="-36" y="-13" width="48" height="26" rx="4"/>
    <text x="-12" y="4.5">"Dock"</text>
  </g>
}

// An aisle is painted in the color of whichever zone it's in now.
view AisleSign(aisle: Aisle) {
  <g
    class="sign zone-{planner.current.zone_of(aisle).name}"
    transform="translate({plan_x(aisle.x)} 12)"
  >
    <rect x="-102" width="114" height="22" rx="3"/>
    <text x="-45" y="15.5">"{aisle.letter} · {aisle.title}"</text>
  </g>
}

// A rack stands to the left of its aisle. Clicking it is a shortcut to its line on the sheet, which
// is where the keys and screen readers find it.
view Rack(bay: Bay, is_wanted: Bool) {
  live good = good_in(bay)

  <g
    class="rack zone-{planner.current.zone_of(bay.aisle).name}"
    class.wanted={is_wanted}
    class.selected={planner.current.bays_under(planner.selected).has(bay)}
    role="presentation"
    data-rack={bay.name}
    transform="translate({plan_x(bay.spot().x) - 102} {plan_y(bay.spot().y)})"
    on.click={planner.select(:bay(bay))}
  >
    <rect y="-26" width="86" height="52" rx="3"/>
    <text class="code" x="43" y="-12">{bay.code()}</text>
    <g class="stock" transform="translate(7 6) scale(0.45)"><Case good={@good}/></g>
    <text x="43" y="20">{@good.title}</text>
  </g>
}

view Stop(bay: Bay, number: Int, is_crushed: Bool) {
  <g
    class="stop"
    class.crushed={is_crushed}
    data-stop={bay.name}
    transform="translate({plan_x(bay.spot().x)} {plan_y(bay.spot().y)})"
  >
    <path d="M-19 0l11-8a11.3 11.3 0 1 1 0 16z"/>
    <text y="4.5">"{number}"</text>
  </g>
}

view ReplayButton() {
  <button class="primary small" on.click={replay.toggle()}>
    if replay.is_playing {
      <Icon name={icons.square}/>"Stop"
    } else {
      <Icon name={icons.play}/>"Walk it"
    }
  </button>
}

view Picker() {
  live x = F64(plan_x(0)) + replay.progress.x * F64(units_a_metre)
  live y = F64(plan_y(0)) - replay.progress.y * F64(units_a_metre)

  <g class="picker" transform="translate({@x.to_fixed(1)} {@y.to_fixed(1)})">
    <circle r="15"/>
    <path d="M-4-5a4 4 0 1 0 0-.1zM-8 9q0-9 8-9t8 9z"/>
  </g>
}
