// What's written and stamped on each line of the route sheet.
import icons { Icon }
import ./branches
import ./floor { Aisle, Bay }
import ./goods { good_in }
import ./planner
import ./sheet { Branch }

pub view BranchText(branch: Branch, is_folded: Bool = false) {
  <span class="line" data-branch={branches.slug_of(branch)}>
    <span class="line-number">"{branches.number_of(planner.current, branch)} "</span>
    match branch {
      :zone(zone) => <span class="zone-name zone-{zone.name}">{zone.title}</span>
      :aisle(aisle) => <AisleText aisle={aisle}/>
      :bay(bay) => <BayText bay={bay}/>
    }
    if is_folded { <FoldedStamps branch={branch}/> }
    <span class="grip"><Icon name={icons.grip_vertical}/></span>
  </span>
}

// Folding a branch away mustn't make it look clean.
view FoldedStamps(branch: Branch) {
  live count =
    planner.current.bays_under(branch).count(bay => { not planner.stamps[Int(bay)].is_empty() })

  if @count > 0 {
    <span class="stamp">" {@count.with_noun("stamp", "stamps")}"</span>
  }
}

view AisleText(aisle: Aisle) {
  live direction = branches.direction_of(planner.current, aisle)

  <b>"Aisle {aisle.letter} · {aisle.title} "</b>
  <span class="direction" class.turned={@direction != :forward}>{@direction.words}</span>
}

view BayText(bay: Bay) {
  live good = good_in(bay)
  live stamps = planner.stamps[Int(bay)]

  <span class="bay-code">"{bay.code()} "</span>
  <span class="good-name">"{@good.title} "</span>
  if @good.handling != :ordinary {
    <span class="handling is-{@good.handling.name}">"{@good.handling.name} "</span>
  }
  <Stamp
    words={if @stamps.cases_lost > 1 { "{@stamps.cases_lost} crushed by" } else { "Crushed by" }}
    bays={@stamps.crushed_by}
  />
  <Stamp words="Lands on" bays={@stamps.lands_on}/>
}

const longest_in_full_size = "Crushed by B1 B4 F2".size

view Stamp(words: Str, bays: [Bay]) {
  live text = "{words} {bays.map(bay => bay.code()).join(" ")}"

  if bays.is_empty() { return }
  <span
    class="stamp"
    class.long={@text.size > longest_in_full_size}
    data-tip="{words} {bays.map(bay => good_in(bay).title.lower_ascii()).join(", ")}"
  >
    {@text}
  </span>
}
