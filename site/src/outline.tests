// Long sessions of clicks, folds, drags and keys, compared with a model of what she has marked.
// Each of those has its own tests too, beside the file that handles it.
import random
import test_tabs { BrowserTab, css }
import ./branches { slug_of, parent_of }
import ./changes
import ./floor { Aisle }
import ./helpers { fold, line, open_page, row, stored_sheet }
import ./outline_helpers {
  above, below, drag, inside, is_in_view, lines_under, shows_just, tree, unfold_above,
}
import ./sheet { Branch, Move, Sheet }

with test_tabs

type Step = click | fold | fold_bays | drag | frame | move_by_keys | move_by_button | undo | redo

// What she has done to the outline: the line that she selected, any that she has since framed with
// the keyboard, and her folds.
data Marks { selected: Branch = :aisle(:a), framed: Branch? = none, folded: List<Branch> = [] }

// Takes a step on a line that shows, and returns the branch that the outline should follow. That's
// the one that she moved, or the selected aisle if Undo or Redo took it to another zone.
fn take_step(tab: BrowserTab, step: Step, edit marks: Marks, edit dice: random.Rng) -> Branch? {
  sheet = stored_sheet(tab)
  lines = lines_under(sheet, none, marks.folded)
  at = dice.below(lines.size)
  branch = lines[at]
  (way, key) = if dice.below(2) == 0 { (changes.Way.up, "up") } else { (changes.Way.down, "down") }
  if step is :click | :fold_bays | :drag { marks.framed = none }
  match step {
    :click => {
      tab.click(line(slug_of(branch)))
      marks.selected = branch
      marks.folded.retain(it => it != branch)
    }
    :fold if branch is not :bay(_) => {
      fold(tab, slug_of(branch))
      marks.framed = none
      if marks.folded.has(branch) {
        marks.folded.retain(it => it != branch)
      } else {
        marks.folded.push(branch)
      }
    }
    :fold_bays if lines.any(it => it is :bay(_)) => {
      tab.click("Fold the bays away")
      marks.folded += Aisle.all.map(aisle => Branch.aisle(aisle))
    }
    :fold_bays => {
      tab.click("Show all the bays")
      marks.folded = []
    }
    :drag => {
      target = lines[(Int(at) + dice.below(13) - 6).clamp(0, lines.size - 1)]
      for it in [target, branch] { tab.hover(row(slug_of(it))) }
      drag(tab, slug_of(branch), [above, inside, below][dice.below(3)], slug_of(target))
      if stored_sheet(tab) != sheet { return branch }
    }
    :frame => {
      tab.press_in(tree, key)
      marks.framed =
        lines.first_where(it => tab.count(css(".is-current [data-branch={slug_of(it)}]")) == 1)
    }
    :move_by_keys if tab.is_focused(tree) => {
      marked = marks.framed else marks.selected
      tab.press(if dice.below(2) == 0 { "alt+shift+{key}" } else { "shift+alt+{key}" })
      move = changes.step(sheet, marked, way)
      is_among_siblings = move is some(it) and it.into == parent_of(sheet, marked)
      return expect_move(tab, sheet, if is_among_siblings { move } else { none })
    }
    :move_by_button if tab.is_enabled("Down") => {
      tab.click("Down")
      return expect_move(tab, sheet, changes.step(sheet, marks.selected, :down))
    }
    :undo | :redo => {
      top = tab.bounding_boxes(css(".line"))[0].y
      tab.press(if step == :undo { "ctrl+z" } else { "ctrl+y" })
      after = stored_sheet(tab)
      if parent_of(after, marks.selected) != parent_of(sheet, marks.selected) {
        return marks.selected
      }

      expect tab.bounding_boxes(css(".line"))[0].y == top
    }
    else => {}
  }

  none
}

fn expect_move(tab: BrowserTab, sheet: Sheet, move: Move?) -> Branch? {
  expect stored_sheet(tab)
    == if move is some(it) { changes.applied(sheet, :move(it)) } else { sheet }
  move?.branch
}

test "whatever she did before, only the marked branch is moved, unfolded or scrolled to" {
  set_time_limit(120s)
  var dice = random.new(each(1, 2, 3)), marks = Marks {}
  tab = open_page(1366, 768)
  for _ in 0..30 {
    for step in [
      Step.all[dice.below(Step.all.size)],
      if dice.below(2) == 0 { :drag } else { :move_by_keys },
    ] {
      moved = take_step(tab, step, edit marks, edit dice)
      sheet = stored_sheet(tab)
      if moved is some(branch) {
        marks = Marks { selected: branch, folded: marks.folded }
        unfold_above(edit marks.folded, sheet, branch)
        if step is :undo | :redo {
          expect tab.bounding_box(row(slug_of(branch))).overlaps(tab.bounding_box(tree))
        } else {
          expect is_in_view(tab, slug_of(branch), 768)
        }
      }

      expect shows_just(tab, sheet, marks.folded)
      expect tab.texts(css("#selected-branch"))[0].lower_ascii()
        == branches.name_of(marks.selected).lower_ascii()
    }
  }
}
