// The whole sheet, for paper. It's always drawn, and takes the outline's place by a style alone,
// since a browser may print before the page has had a chance to unfold anything.
import ./outline_rows { BranchText }
import ./planner

pub view Printout() {
  <div class="printout">
    for zone in planner.current.zones {
      <div><BranchText branch={:zone(zone)}/></div>
      for aisle in planner.current.aisles_in(zone) {
        <div class="aisle"><BranchText branch={:aisle(aisle)}/></div>
        for bay in planner.current.bays_in(aisle) {
          <div class="bay"><BranchText branch={:bay(bay)}/></div>
        }
      }
    }
  </div>
}
