// What's written and stamped on each line of the route sheet.
import ./branches
import ./floor { Aisle, Bay }
import ./goods { good_in }
import ./picking
import ./planner
import ./sheet { Branch }

pub view BranchText(branch: Branch) {
  <span class="line" data-branch={branches.id_of(branch)}>
    <span class="line-number">"{branches.number_of(planner.current, branch)} "</span>
    match branch {
      :zone(zone) => <span class="zone-name zone-{zone.name}">{zone.title}</span>
      :aisle(aisle) => <AisleText aisle={aisle}/>
      :bay(bay) => <BayText bay={bay}/>
    }
  </span>
}

view AisleText(aisle: Aisle) {
  live direction = branches.direction_of(planner.current, aisle)

  <b>"Aisle {aisle.letter} · {aisle.title} "</b>
  <span class="direction" class.turned={@direction != :forward}>{@direction.words}</span>
}

view BayText(bay: Bay) {
  live good = good_in(bay)
  live stamps = picking.stamps(planner.totes, bay)

  <span class="bay-code">"{bay.code()} "</span>
  <span class="good-name">"{@good.title} "</span>
  if @good.handling != :ordinary {
    <span class="handling is-{@good.handling.name}">"{@good.handling.name} "</span>
  }
  <Stamp words="Crushed by" bays={@stamps.crushed_by}/>
  <Stamp words="Lands on" bays={@stamps.lands_on}/>
}

view Stamp(words: Str, bays: [Bay]) {
  if bays.is_empty() { return }
  <span
    class="stamp"
    data-tip="{words} {bays.map(bay => good_in(bay).title.lower_ascii()).join(", ")}"
  >
    "{words} {bays.map(bay => bay.code()).join(" ")}"
  </span>
}
