// The route sheet, drawn as a numbered outline.
import extra/tree_view
import extra/viewers/trees
import ./branches
import ./outline_rows { BranchText }
import ./planner
import ./sheet { Branch, Sheet }

fn items_under(sheet: Sheet, parent: Branch?) -> List<trees.Item> {
  branches.children_of(sheet, parent).map(branch => trees.Item {
    id: branches.id_of(branch),
    label: branches.title_of(branch),
    children: items_under(sheet, branch),
    is_branch: branch is not :bay(_),
    starts_open: true,
  })
}

fn branch_at(id: Str) -> Branch { branches.from_id(id) else panic("every row is a branch") }

pub view Outline() {
  live content = trees.from_items(items_under(planner.current, none))
  live tree = tree_view.tree(@content)

  <section class="route-sheet" aria-labelledby="sheet-title">
    <header><h2 id="sheet-title">"Route sheet"</h2></header>
    <tree_view.Rows tree={@tree} label="Zones, aisles and bays">
      view row(row) {
        <tree_view.TreeRow tree={@tree} row={row}>
          <BranchText branch={branch_at(row.id)}/>
        </tree_view.TreeRow>
      }
    </tree_view.Rows>
  </section>
}
