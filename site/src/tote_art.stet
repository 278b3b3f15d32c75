// A tote, cut away to show its goods stacked in the order that they were picked.
import ./floor { Bay }
import ./goods { good_in }
import ./goods_art { Case, Crumbs }
import ./picking { Tote }

const bottom_y = 188
const case_height = 30
const crushed_height = 18

pub view ToteDrawing(tote: Tote, number: Int?) {
  // A bay's cases lie together, so in one tote they're all crushed or none is.
  live crushed = tote.crushed()
  live contents = tote.bays.map(bay => {
    "{good_in(bay).title}{if @crushed.has(bay) { " (crushed)" } else { "" }}"
  })

  live heading = if number is some(nth) { "Tote {nth}, from" } else { "From" }

  // A case is known by its bay, and by how many from that bay are under it.
  live cases = List.filled_by(tote.bays.size, level => {
    bay = tote.bays[level]
    (bay, tote.bays[..level].count(under => under == bay), level)
  })

  <svg viewBox="0 0 200 198" role="img" aria-label="{@heading} the bottom: {@contents.join(", ")}">
    <path class="back" d="M8 8h184l-5 182H13z"/>
    // The cases keep one order in the markup, so that they slide when the stack changes.
    for (bay, nth, level) in @cases.sorted_by(case => Int(case.0)) key "{bay.name}-{nth}" {
      rise = tote.bays[..level].sum(under => if @crushed.has(under) {
        crushed_height
      } else {
        case_height
      })
      <Layer bay={bay} y={bottom_y - rise} is_crushed={@crushed.has(bay)}/>
    }
    <path class="wall" d="M1 5h10l4 183h170l4-183h10v8h-3l-4 178q0 6-6 6H14q-6 0-6-6L4 13H1z"/>
    if number is some(nth) {
      <g class="tote-number">
        <rect x="0" y="0" width="28" height="28" rx="5"/>
        <text x="14" y="21.5">"{nth}"</text>
      </g>
    }
  </svg>
}

view Layer(bay: Bay, y: Int, is_crushed: Bool) {
  live good = good_in(bay)

  <g class="layer is-{@good.handling.name}" class.crushed={is_crushed} style.translate="20px {y}px">
    <g class="case"><Case good={@good}/></g>
    if is_crushed { <Crumbs good={@good}/> }
    <g class="tag">
      <rect x="33" y="-7.5" width="94" height="15" rx="7.5"/>
      <text x="80" y="4">"{bay.code()} {@good.title}"</text>
    </g>
  </g>
}
