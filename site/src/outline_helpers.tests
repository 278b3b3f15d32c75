// What the outline's tests share: dragging, and checking which lines show.
import test_tabs { BrowserTab, css, wait }
import ./branches { number_of }
import ./helpers { row }
import ./sheet { Branch, Sheet }

// How far down a row each kind of drop aims, as a share of its height.
pub const above = 0.1
pub const inside = 0.5
pub const below = 0.9

pub const tree = css("[role=tree]")

pub fn hold_over(tab: BrowserTab, id: Str, share: F64, target: Str) {
  tab.point_at(row(id), 150.0, 10.0)
  tab.pointer_down()
  tab.point_at(row(id), 170.0, 12.0)
  tab.point_at(row(target), 150.0, tab.bounding_box(row(target)).height * share)
  wait(50ms)
}

pub fn drag(tab: BrowserTab, id: Str, share: F64, target: Str) {
  hold_over(tab, id, share, target)
  tab.pointer_up()
}

// Whether the branch's whole line shows, within both the outline and the window.
pub fn is_in_view(tab: BrowserTab, id: Str, window_height: Int) -> Bool {
  if not tab.is_visible(row(id)) { return false }
  (box, outline) = (tab.bounding_box(row(id)), tab.bounding_box(css("[role=tree]")))
  max(outline.y, 0.0) <= box.y
    and box.y + box.height <= min(outline.y + outline.height, F64(window_height))
}

// The branches that have a line, from the top, when just those in `folded` are folded.
pub fn lines_under(sheet: Sheet, parent: Branch?, folded: [Branch]) -> List<Branch> {
  branches.children_of(sheet, parent).flat_map(branch => {
    if folded.has(branch) { [branch] } else { [branch] + lines_under(sheet, branch, folded) }
  })
}

pub fn shows_just(tab: BrowserTab, sheet: Sheet, folded: [Branch]) -> Bool {
  tab.texts(css(".line-number")) == lines_under(sheet, none, folded).map(it => number_of(sheet, it))
}

pub fn unfold_above(edit folded: List<Branch>, sheet: Sheet, branch: Branch) {
  folded.retain(it => it == branch or not lines_under(sheet, it, []).has(branch))
}
