import random
import test_tabs { BrowserTab, becomes_true, css, role, wait }
import ./advice
import ./branches { id_of, number_of, parent_of }
import ./helpers {
  aisle_order, apply_orders, bays_shown, first_bays, fold, fold_at_random, is_in_view, line,
  line_text, notice, open_page, random_sheet, reload_with, row, selected_lines, stored_sheet,
  totals,
}
import ./order_book
import ./sheet { Move }

with test_tabs

// How far down a row each kind of drop aims, as a share of its height.
const above = 0.1
const inside = 0.5
const below = 0.9

const tree = css("[role=tree]")

fn hold_over(tab: BrowserTab, id: Str, share: F64, target: Str) {
  tab.point_at(row(id), 150.0, 10.0)
  tab.pointer_down()
  tab.point_at(row(id), 170.0, 12.0)
  tab.point_at(row(target), 150.0, tab.bounding_box(row(target)).height * share)
  wait(50ms)
}

fn drag(tab: BrowserTab, id: Str, share: F64, target: Str) {
  hold_over(tab, id, share, target)
  tab.pointer_up()
}

test "the sheet opens numbered, with a stamp beside both bays of each crush" {
  tab = open_page()
  expect tab.texts(css(".line"))[..11] == [
    "1 Blue zone",
    "1.1 Aisle A · Snacks from the front",
    "1.1.1 A1 Crackers fragile Crushed by B1 B4 F2",
    "1.1.2 A2 Crisps fragile Crushed by B3 E4",
    "1.1.3 A3 Peanuts",
    "1.1.4 A4 Toffees",
    "1.2 Aisle B · Tins from the front",
    "1.2.1 B1 Tomato tins heavy Lands on A1",
    "1.2.2 B2 Stock cubes",
    "1.2.3 B3 Bean tins heavy Lands on A2",
    "1.2.4 B4 Soup tins heavy Lands on A1",
  ]
  expect line_text(tab, "f4") == "3.2.4 F4 Lemonade heavy Lands on C2 D1 D2"
  expect tab.texts(css(".line")).size == 3 + 6 + 24
}

test "branches are dragged up, down and into other zones" {
  tab = open_page()
  drag(tab, "a1", below, "a3")
  expect first_bays(tab) == "A2 A3 A1 A4"
  drag(tab, "f", above, "b")
  expect aisle_order(tab) == "Blue AFB Green CD Amber E"
  drag(tab, "blue", above, "amber")
  expect aisle_order(tab) == "Green CD Blue AFB Amber E"
}

test "an aisle or a zone that's let go among bays lands at the nearer end of them" {
  tab = open_page()
  drag(tab, "a", below, "b4")
  drag(tab, "f", below, "c1")
  expect aisle_order(tab) == "Blue BA Green FCD Amber E"
  drag(tab, "amber", above, "b2")
  expect aisle_order(tab) == "Amber E Blue BA Green FCD"
  drag(tab, "a", below, "b4")
  expect notice(tab) == "That’s where it already is."
}

test "a zone that's let go in the upper half of another goes before it, and otherwise after" {
  tab = open_page()
  drag(tab, "amber", above, "a4")
  expect aisle_order(tab) == "Amber EF Blue AB Green CD"
  drag(tab, "green", above, "f1")
  expect aisle_order(tab) == "Amber EF Green CD Blue AB"
}

test "a branch that's dragged up to the middle of a heading goes that far up" {
  tab = open_page()
  drag(tab, "a2", inside, "a")
  expect first_bays(tab) == "A2 A1 A3 A4"
  if each(false, true) { tab.click("Fold the bays away") }
  drag(tab, "b", inside, "a")
  expect aisle_order(tab) == "Blue BA Green CD Amber EF"
  drag(tab, "amber", inside, "blue")
  expect aisle_order(tab) == "Amber EF Blue BA Green CD"
}

// A finger's rows are taller, and need a taller window to show them all.
fn open_whole_sheet(by_finger: Bool) -> BrowserTab {
  if by_finger { open_page(390, 2200, has_touch: true) } else { open_page() }
}

fn shows_place_in(tab: BrowserTab, heading: Str) -> Bool {
  tab.is_visible(css(".drop-inside [data-branch={heading}], [data-branch={heading}] + .drop-frame"))
}

// The place has to show while the branch is held there.
fn drop_on_heading(
  tab: BrowserTab,
  id: Str,
  heading: Str,
  by_finger: Bool = false,
  share: F64 = inside,
) {
  if by_finger {
    tab.finger_down(row(id), 150.0, 10.0)
    wait(1s)
    tab.finger_move(row(heading), 150.0, tab.bounding_box(row(heading)).height * share)
    wait(50ms)
  } else {
    hold_over(tab, id, share, heading)
  }

  expect shows_place_in(tab, heading)
  if by_finger { tab.finger_up() } else { tab.pointer_up() }
  expect not shows_place_in(tab, heading)
}

test "a zone's last aisle goes first when it's dragged onto that zone's heading" {
  set_time_limit(120s)
  by_finger = each(false, true)
  tab = open_whole_sheet(by_finger)
  if each(false, true) { tab.click("Fold the bays away") }
  drop_on_heading(tab, "b", "blue", by_finger: by_finger)
  expect aisle_order(tab) == "Blue BA Green CD Amber EF"
  expect totals(tab) == ["7 → 7", "494 → 530 m +36"]
  tab.click("Undo")
  expect stored_sheet(tab) == Sheet.original() and tab.is_disabled("Undo")
  drop_on_heading(tab, "f", "amber", by_finger: by_finger)
  expect aisle_order(tab) == "Blue AB Green CD Amber FE"
  expect totals(tab) == ["7 → 7", "494 → 512 m +18"]
}

test "an aisle's last bay goes first when it's dragged onto that aisle's heading, but not another's" {
  tab = open_page()
  drop_on_heading(tab, "c4", "c")
  expect bays_shown(tab).contains("B4 C4 C1 C2 C3 D1")
  expect totals(tab) == ["7 → 7", "494 → 512 m +18"]
  drop_on_heading(tab, "c4", "c")
  expect notice(tab) == "That’s where it already is."
  drag(tab, "f4", inside, "a")
  expect notice(tab) == "Refused Bay F4 has to stay in aisle F. The sheet is unchanged."
  tab.click("Undo")
  expect stored_sheet(tab) == Sheet.original() and tab.is_disabled("Undo")
}

test "the last aisle stays if its drag is called off on its heading, or goes on from there" {
  tab = open_page()
  hold_over(tab, "b", inside, "blue")
  expect shows_place_in(tab, "blue")
  if each(true, false) { tab.press("escape") } else { tab.point_at(row("blue"), 900.0, 14.0) }
  expect not shows_place_in(tab, "blue")
  tab.pointer_up()
  expect aisle_order(tab) == "Blue AB Green CD Amber EF" and tab.is_disabled("Undo")
}

test "the last aisle goes first when its heading is scrolled under the pointer" {
  tab = open_page(390, 600)
  tab.scroll_by(tree, 0.0, 100.0)
  hold_over(tab, "b", inside, "a4")
  tab.point_at(tree, 150.0, 14.0)
  expect becomes_true(5s, () => shows_place_in(tab, "blue"))
  wait(1s)
  tab.pointer_up()
  expect first_bays(tab) == "B1 B2 B3 B4"
}

test "a bay takes nothing into itself, so a drop on the middle of one isn't refused" {
  tab = open_page()
  drag(tab, "a", inside, "b4")
  expect aisle_order(tab) == "Blue BA Green CD Amber EF"
  drag(tab, "b1", inside + 0.05, "b3")
  expect first_bays(tab) == "B2 B3 B1 B4"
}

test "a branch that's let go just above or below itself stays where it is" {
  tab = open_page()
  drag(tab, "a2", below, "a1")
  drag(tab, "a2", above, "a3")
  drag(tab, "a1", below, "a")
  drag(tab, "a", below, "blue")
  expect first_bays(tab) == "A1 A2 A3 A4" and tab.is_disabled("Undo")
}

test "a zone that's been emptied still takes an aisle" {
  tab = open_page()
  drag(tab, "a", inside, "green")
  drag(tab, "b", inside, "green")
  expect aisle_order(tab) == "Blue Green CDAB Amber EF"
  drag(tab, "e", inside, "blue")
  expect aisle_order(tab) == "Blue E Green CDAB Amber F"
}

test "a drop that would break the outline is refused, and changes nothing" {
  tab = open_page()
  before = tab.texts(css(".line"))
  drag(tab, "a1", above, "b2")
  expect notice(tab) == "Refused Bay A1 has to stay in aisle A. The sheet is unchanged."
  drag(tab, "c", above, "blue")
  expect notice(tab) == "Refused Aisle C has to go directly under a zone. The sheet is unchanged."
  expect tab.texts(css(".line")) == before
}

test "a bay that's let go outside its aisle leaves the sheet, what's saved, Undo and Redo alone" {
  set_time_limit(120s)
  tab = open_page()
  tab.click("Down")
  tab.click("Down")
  tab.click("Undo")
  (lines, saved) = (tab.texts(css(".line")), tab.stored(:local, "sheet"))
  expect saved is not none

  // These include the lines on either side of aisle C, and the first and last of the sheet.
  for target in ["blue", "a4", "green", "d", "d1", "f4"] {
    for index, share in [above, inside, below] {
      // The bays take turns, so that the last refusal can't pass for this one.
      drag(tab, "c{index + 1}", share, target)
      expect notice(tab)
        == "Refused Bay C{index + 1} has to stay in aisle C. The sheet is unchanged."
      expect tab.texts(css(".line")) == lines and tab.stored(:local, "sheet") == saved
    }
  }

  tab.click("Redo")
  expect aisle_order(tab) == "Blue B Green ACD Amber EF" and tab.is_disabled("Redo")
  tab.click("Undo")
  expect tab.texts(css(".line")) == lines
  tab.click("Undo")
  expect aisle_order(tab) == "Blue AB Green CD Amber EF" and tab.is_disabled("Undo")
}

test "Escape calls off a drag" {
  tab = open_page()
  hold_over(tab, "f", above, "b")
  tab.press("escape")
  tab.pointer_up()
  expect aisle_order(tab) == "Blue AB Green CD Amber EF"
}

test "the keys move a bay within its aisle, but not out of it" {
  tab = open_page()
  tab.click(line("a1"))
  tab.press("alt+shift+down")
  expect first_bays(tab) == "A2 A1 A3 A4"
  tab.press("alt+shift+left")
  expect first_bays(tab) == "A2 A1 A3 A4" and notice(tab).starts_with("Refused")
}

test "the keys move the selected aisle, and not a bay that was dragged earlier" {
  tab = open_page()
  drag(tab, "a1", below, "a2")
  tab.click(line("b"))
  tab.click("Up")
  tab.click(line("c"))
  tab.press("ctrl+z")
  tab.press("alt+shift+down")
  expect aisle_order(tab) == "Blue AB Green DC Amber EF" and first_bays(tab) == "A2 A1 A3 A4"
  expect totals(tab) == ["7 → 7", "494 → 536 m +42"]
}

test "moving a zone doesn't unfold a bay that was dragged earlier" {
  tab = open_page()
  drag(tab, "a1", below, "a2")
  tab.click("Fold the bays away")
  tab.click(line("blue"))
  tab.click("Down")
  expect aisle_order(tab) == "Green CD Blue AB Amber EF" and bays_shown(tab) == ""
  expect totals(tab) == ["7 → 7", "494 → 572 m +78"]
}

test "Undo and Redo don't scroll back to a bay that was dragged earlier" {
  tab = open_page(1366, 768)
  drag(tab, "a1", below, "a2")
  tab.scroll_by(tree, 0.0, 9999.0)
  tab.click(line("f"))
  for (button, bays) in [("Undo", "A1 A2 A3 A4"), ("Redo", "A2 A1 A3 A4")] {
    tab.click(button)
    expect is_in_view(tab, "f", 768) and first_bays(tab) == bays
  }
}

test "the keys move the selected aisle after a refused drag, or a click that folds another" {
  tab = open_page()
  tab.click(line("c"))
  if each(true, false) { drag(tab, "a1", above, "b2") } else { fold(tab, "e") }
  tab.press(each("alt+shift+down", "shift+alt+down"))
  expect aisle_order(tab) == "Blue AB Green DC Amber EF" and first_bays(tab) == "A1 A2 A3 A4"
}

test "the keys move a line that she has framed, even after a refusal or an Undo" {
  tab = open_page()
  tab.click("Reverse")
  tab.click(line("c2"))
  for key in ["left", "alt+shift+left", "ctrl+z", "alt+shift+down"] { tab.press(key) }
  expect aisle_order(tab) == "Blue AB Green DC Amber EF" and selected_lines(tab) == ["2.2"]
}

test "a refused drag doesn't unfold the selected bay inside it" {
  tab = open_page()
  tab.click(line("c2"))
  tab.click("Fold the bays away")
  drag(tab, "c", above, "blue")
  expect notice(tab).starts_with("Refused") and bays_shown(tab) == ""
  tab.press("alt+shift+down")
  expect bays_shown(tab) == "C1 C3 C2 C4" and aisle_order(tab) == "Blue AB Green CD Amber EF"
}

test "a folded branch counts the stamps that it hides" {
  tab = open_page()
  fold(tab, "blue")
  expect line_text(tab, "blue") == "1 Blue zone 5 stamps"
}

test "with every zone folded, the button offers to show the bays" {
  tab = open_page()
  for zone in Zone.all { fold(tab, zone.name) }
  expect tab.is_visible("Show all the bays")
}

test "however the sheet is folded, the button does what it says" {
  set_time_limit(120s)
  tab = open_page()
  for seed in 0..12 {
    fold_at_random(tab, u64(seed))
    if tab.is_visible(css(".line .bay-code")) {
      shown = tab.texts(css(".line-number"))
      tab.click("Fold the bays away")
      expect tab.texts(css(".line-number")) == shown.filter(number => number.size < "1.1.1".size)
    }

    tab.click("Show all the bays")
    expect tab.texts(css(".line")).size == 3 + 6 + 24
  }
}

test "with the bays folded away, aisles are dragged and stay folded" {
  tab = open_page()
  tab.click(line("c2"))
  tab.click("Fold the bays away")
  expect tab.texts(css(".line")).size == 3 + 6
  drag(tab, "a", below, "f")
  expect aisle_order(tab) == "Blue B Green CD Amber EFA" and tab.texts(css(".line")).size == 3 + 6
  tab.click("Show all the bays")
  expect tab.texts(css(".line")).size == 3 + 6 + 24
}

test "a finger rests on an aisle to drag it, and an interrupted touch moves nothing" {
  tab = open_page(390, 900, has_touch: true, is_animated: true)
  tab.finger_down(row("b"), 150.0, 10.0)
  wait(1s)
  tab.finger_move(row("a"), 150.0, each(2.0, tab.bounding_box(row("a")).height * inside))
  wait(50ms)
  if each(true, false) {
    tab.finger_up()
    expect first_bays(tab) == "B1 B2 B3 B4"
  } else {
    tab.cancel_touch()
    expect first_bays(tab) == "A1 A2 A3 A4"
  }
}

test "a stamp's tooltip names the other goods" {
  tab = open_page()
  tab.hover(css("[data-branch=a1] .stamp"))
  wait(1s)
  expect tab.is_visible("Crushed by tomato tins, soup tins, water")
}

test "a bay that loses several cases gives the number, on paper too" {
  tab = open_page()
  apply_orders(tab, "Deli: b1, a1x2 B1\n\nKiosk: A1 F2")
  expect helpers.stack(tab, "Deli") == "A1 A1 B1 B1"
  expect tab.texts(css(".order dd b")) == ["2", "32 m", "1", "86 m"]
  for is_printing in [true, false] {
    tab.set_printing(is_printing)
    expect tab.texts(css(".line:has(.stamp)")) == [
      "1.1.1 A1 Crackers fragile 3 crushed by B1 F2",
      "1.2.1 B1 Tomato tins heavy Lands on A1",
      "3.2.2 F2 Water heavy Lands on A1",
    ]
  }

  tab.click(line("b"))
  tab.click("Up")
  expect totals(tab) == ["3 → 1 −2", "118 → 118 m"]
  expect notice(tab).ends_with("2 fewer crushed, same distance.")
  expect line_text(tab, "a1") == "1.2.1 A1 Crackers fragile Crushed by F2"
  expect line_text(tab, "b1") == "1.1.1 B1 Tomato tins heavy"
}

// The branches that have a line, from the top, when just those in `folded` are folded.
fn lines_under(sheet: Sheet, parent: Branch?, folded: [Branch]) -> List<Branch> {
  branches.children_of(sheet, parent).flat_map(branch => {
    if folded.has(branch) { [branch] } else { [branch] + lines_under(sheet, branch, folded) }
  })
}

fn shows_just(tab: BrowserTab, sheet: Sheet, folded: [Branch]) -> Bool {
  tab.texts(css(".line-number")) == lines_under(sheet, none, folded).map(it => number_of(sheet, it))
}

fn unfold_above(edit folded: List<Branch>, sheet: Sheet, branch: Branch) {
  folded.retain(it => it == branch or not lines_under(sheet, it, []).has(branch))
}

test "whichever button moves a branch, its line comes into view, and no other fold or button moves" {
  set_time_limit(120s)
  (width, height) = each((390, 800), (1366, 768))
  tab = open_page()
  for round, button in ["Up", "Down", "Up", "Down", "Reverse", "To zone", "Do it"] {
    seed = u64(width + round)
    var dice = random.new(seed)
    sheet = random_sheet(seed)
    reload_with(tab, sheet)
    movers = lines_under(sheet, none, []).filter(branch => match button {
      "Up" => changes.step(sheet, branch, :up) is not none
      "Down" => changes.step(sheet, branch, :down) is not none
      else => branch is :aisle(_)
    })

    var moved = movers[dice.below(movers.size)]
    tab.click(line(id_of(moved)))
    var folded = fold_at_random(tab, seed)
    tab.resize(width, height)
    tab.scroll_by(tree, 0.0, F64(dice.below(3) * 100))
    if button == "Do it" { tab.click("Suggest") }
    tab.hover(button)
    place = tab.bounding_box("Up")
    tab.click(button)
    if button == "To zone" {
      tab.click(css("[role=menuitemradio]:nth-child(1 of [aria-checked=false])"))
    }

    if button == "Do it" {
      moved = match (advice.best_change(sheet, order_book.samples)
          else panic("it can do better")).change {
        :move(move) => move.branch
        :reverse(aisle) => :aisle(aisle)
      }
    }

    after = stored_sheet(tab)
    expect after != sheet and is_in_view(tab, id_of(moved), height)
    expect selected_lines(tab) == [number_of(after, moved)] and tab.bounding_box("Up").y == place.y
    tab.resize(1400, 1400)
    unfold_above(edit folded, after, moved)
    expect shows_just(tab, after, folded)
  }
}

type Step = click | fold | fold_bays | drag | frame | move_by_keys | move_by_button | undo | redo

// What she has done to the outline: the line that she selected, any that she has since framed with
// the keyboard, and her folds.
data Marks { selected: Branch = :aisle(:a), framed: Branch? = none, folded: List<Branch> = [] }

// Takes a step on a line that shows, and returns the branch that the outline should follow. That's
// the one that she moved, or the selected aisle if Undo or Redo took it to another zone.
fn take_step(tab: BrowserTab, step: Step, edit marks: Marks, edit dice: random.Rng) -> Branch? {
  sheet = stored_sheet(tab)
  lines = lines_under(sheet, none, marks.folded)
  at = dice.below(lines.size)
  branch = lines[at]
  (way, key) = if dice.below(2) == 0 { (changes.Way.up, "up") } else { (changes.Way.down, "down") }
  if step is :click | :fold_bays | :drag { marks.framed = none }
  match step {
    :click => {
      tab.click(line(id_of(branch)))
      marks.selected = branch
      marks.folded.retain(it => it != branch)
    }
    :fold if branch is not :bay(_) => {
      fold(tab, id_of(branch))
      marks.framed = none
      if marks.folded.has(branch) {
        marks.folded.retain(it => it != branch)
      } else {
        marks.folded.push(branch)
      }
    }
    :fold_bays if lines.any(it => it is :bay(_)) => {
      tab.click("Fold the bays away")
      marks.folded += Aisle.all.map(aisle => Branch.aisle(aisle))
    }
    :fold_bays => {
      tab.click("Show all the bays")
      marks.folded = []
    }
    :drag => {
      target = lines[(Int(at) + dice.below(13) - 6).clamp(0, lines.size - 1)]
      for it in [target, branch] { tab.hover(row(id_of(it))) }
      drag(tab, id_of(branch), [above, inside, below][dice.below(3)], id_of(target))
      if stored_sheet(tab) != sheet { return branch }
    }
    :frame => {
      tab.press_in(tree, key)
      marks.framed =
        lines.first_where(it => tab.count(css(".is-current [data-branch={id_of(it)}]")) == 1)
    }
    :move_by_keys if tab.is_focused(tree) => {
      marked = marks.framed else marks.selected
      tab.press(if dice.below(2) == 0 { "alt+shift+{key}" } else { "shift+alt+{key}" })
      move = changes.step(sheet, marked, way)
      is_among_siblings = move is some(it) and it.into == parent_of(sheet, marked)
      return expect_move(tab, sheet, if is_among_siblings { move } else { none })
    }
    :move_by_button if tab.is_enabled("Down") => {
      tab.click("Down")
      return expect_move(tab, sheet, changes.step(sheet, marks.selected, :down))
    }
    :undo | :redo => {
      top = tab.bounding_boxes(css(".line"))[0].y
      tab.press(if step == :undo { "ctrl+z" } else { "ctrl+y" })
      after = stored_sheet(tab)
      if parent_of(after, marks.selected) != parent_of(sheet, marks.selected) {
        return marks.selected
      }

      expect tab.bounding_boxes(css(".line"))[0].y == top
    }
    else => {}
  }

  none
}

fn expect_move(tab: BrowserTab, sheet: Sheet, move: Move?) -> Branch? {
  expect stored_sheet(tab)
    == if move is some(it) { changes.applied(sheet, :move(it)) } else { sheet }
  move?.branch
}

test "whatever she did before, only the marked branch is moved, unfolded or scrolled to" {
  set_time_limit(120s)
  var dice = random.new(each(1, 2, 3)), marks = Marks {}
  tab = open_page(1366, 768)
  for _ in 0..30 {
    for step in [
      Step.all[dice.below(Step.all.size)],
      if dice.below(2) == 0 { :drag } else { :move_by_keys },
    ] {
      moved = take_step(tab, step, edit marks, edit dice)
      sheet = stored_sheet(tab)
      if moved is some(branch) {
        marks = Marks { selected: branch, folded: marks.folded }
        unfold_above(edit marks.folded, sheet, branch)
        if step is :undo | :redo {
          expect tab.bounding_box(row(id_of(branch))).overlaps(tab.bounding_box(tree))
        } else {
          expect is_in_view(tab, id_of(branch), 768)
        }
      }

      expect shows_just(tab, sheet, marks.folded)
      expect tab.texts(css("#selected-branch"))[0].lower_ascii()
        == branches.name_of(marks.selected).lower_ascii()
    }
  }
}

test "wherever it starts, a branch that's dragged up onto a heading that can hold it goes first" {
  set_time_limit(120s)
  (seed, by_finger) = each((u64(1), false), (u64(2), true), (u64(3), false))
  var dice = random.new(seed)
  sheet = random_sheet(seed)
  tab = open_whole_sheet(by_finger)
  reload_with(tab, sheet)
  lines = lines_under(sheet, none, [])
  sampled = Aisle.all[dice.below(Aisle.all.size)]
  for at, heading in lines {
    for branch in lines[at + 1..] {
      match (heading, branch) {
        (:zone(_), :aisle(_)) => {}
        (:aisle(aisle), :bay(bay)) if aisle == sampled and bay.aisle == aisle => {}
        else => continue
      }

      share = [0.3, inside, 0.7][dice.below(3)]
      drop_on_heading(tab, id_of(branch), id_of(heading), by_finger: by_finger, share: share)
      wanted = changes.applied(sheet, :move(Move { branch, into: heading, at: 0 }))
      expect stored_sheet(tab) == wanted
      if wanted != sheet { tab.click("Undo") }
      expect stored_sheet(tab) == sheet and tab.is_disabled("Undo")
    }
  }
}
