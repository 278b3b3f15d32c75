import random
import test_tabs { BrowserTab, becomes_true, css, wait }
import ./branches { slug_of }
import ./changes
import ./floor { Aisle }
import ./helpers {
  aisle_order, bays_shown, first_bays, notice, open_page, random_sheet, reload_with, row,
  stored_sheet, totals,
}
import ./outline_helpers { above, below, drag, hold_over, inside, lines_under, tree }
import ./sheet { Move, Sheet }

with test_tabs

test "branches are dragged up, down and into other zones" {
  tab = open_page()
  drag(tab, "a1", below, "a3")
  expect first_bays(tab) == "A2 A3 A1 A4"
  drag(tab, "f", above, "b")
  expect aisle_order(tab) == "Blue AFB Green CD Amber E"
  drag(tab, "blue", above, "amber")
  expect aisle_order(tab) == "Green CD Blue AFB Amber E"
}

test "an aisle or a zone that's let go among bays lands at the nearer end of them" {
  tab = open_page()
  drag(tab, "a", below, "b4")
  drag(tab, "f", below, "c1")
  expect aisle_order(tab) == "Blue BA Green FCD Amber E"
  drag(tab, "amber", above, "b2")
  expect aisle_order(tab) == "Amber E Blue BA Green FCD"
  drag(tab, "a", below, "b4")
  expect notice(tab) == "That’s where it already is."
}

test "a zone that's let go in the upper half of another goes before it, and otherwise after" {
  tab = open_page()
  drag(tab, "amber", above, "a4")
  expect aisle_order(tab) == "Amber EF Blue AB Green CD"
  drag(tab, "green", above, "f1")
  expect aisle_order(tab) == "Amber EF Green CD Blue AB"
}

test "a branch that's dragged up to the middle of a heading goes that far up" {
  tab = open_page()
  drag(tab, "a2", inside, "a")
  expect first_bays(tab) == "A2 A1 A3 A4"
  if each(false, true) { tab.click("Fold the bays away") }
  drag(tab, "b", inside, "a")
  expect aisle_order(tab) == "Blue BA Green CD Amber EF"
  drag(tab, "amber", inside, "blue")
  expect aisle_order(tab) == "Amber EF Blue BA Green CD"
}

// A finger's rows are taller, and need a taller window to show them all.
fn open_whole_sheet(by_finger: Bool) -> BrowserTab {
  if by_finger { open_page(390, 2200, has_touch: true) } else { open_page() }
}

fn shows_place_in(tab: BrowserTab, heading: Str) -> Bool {
  tab.is_visible(css(".drop-inside [data-branch={heading}], [data-branch={heading}] + .drop-frame"))
}

// The place has to show while the branch is held there.
fn drop_on_heading(
  tab: BrowserTab,
  id: Str,
  heading: Str,
  by_finger: Bool = false,
  share: F64 = inside,
) {
  if by_finger {
    tab.finger_down(row(id), 150.0, 10.0)
    wait(1s)
    tab.finger_move(row(heading), 150.0, tab.bounding_box(row(heading)).height * share)
    wait(50ms)
  } else {
    hold_over(tab, id, share, heading)
  }

  expect shows_place_in(tab, heading)
  if by_finger { tab.finger_up() } else { tab.pointer_up() }
  expect not shows_place_in(tab, heading)
}

test "a zone's last aisle goes first when it's dragged onto that zone's heading" {
  set_time_limit(120s)
  by_finger = each(false, true)
  tab = open_whole_sheet(by_finger)
  if each(false, true) { tab.click("Fold the bays away") }
  drop_on_heading(tab, "b", "blue", by_finger: by_finger)
  expect aisle_order(tab) == "Blue BA Green CD Amber EF"
  expect totals(tab) == ["7 → 7", "494 → 530 m +36"]
  tab.click("Undo")
  expect stored_sheet(tab) == Sheet.original() and tab.is_disabled("Undo")
  drop_on_heading(tab, "f", "amber", by_finger: by_finger)
  expect aisle_order(tab) == "Blue AB Green CD Amber FE"
  expect totals(tab) == ["7 → 7", "494 → 512 m +18"]
}

test "an aisle's last bay goes first when it's dragged onto that aisle's heading, but not another's" {
  tab = open_page()
  drop_on_heading(tab, "c4", "c")
  expect bays_shown(tab).contains("B4 C4 C1 C2 C3 D1")
  expect totals(tab) == ["7 → 7", "494 → 512 m +18"]
  drop_on_heading(tab, "c4", "c")
  expect notice(tab) == "That’s where it already is."
  drag(tab, "f4", inside, "a")
  expect notice(tab) == "Refused Bay F4 has to stay in aisle F. The sheet is unchanged."
  tab.click("Undo")
  expect stored_sheet(tab) == Sheet.original() and tab.is_disabled("Undo")
}

test "the last aisle stays if its drag is called off on its heading, or goes on from there" {
  tab = open_page()
  hold_over(tab, "b", inside, "blue")
  expect shows_place_in(tab, "blue")
  if each(true, false) { tab.press("escape") } else { tab.point_at(row("blue"), 900.0, 14.0) }
  expect not shows_place_in(tab, "blue")
  tab.pointer_up()
  expect aisle_order(tab) == "Blue AB Green CD Amber EF" and tab.is_disabled("Undo")
}

test "the last aisle goes first when its heading is scrolled under the pointer" {
  tab = open_page(390, 600)
  tab.scroll_by(tree, 0.0, 100.0)
  hold_over(tab, "b", inside, "a4")
  tab.point_at(tree, 150.0, 14.0)
  expect becomes_true(5s, () => shows_place_in(tab, "blue"))
  wait(1s)
  tab.pointer_up()
  expect first_bays(tab) == "B1 B2 B3 B4"
}

test "a bay takes nothing into itself, so a drop on the middle of one isn't refused" {
  tab = open_page()
  drag(tab, "a", inside, "b4")
  expect aisle_order(tab) == "Blue BA Green CD Amber EF"
  drag(tab, "b1", inside + 0.05, "b3")
  expect first_bays(tab) == "B2 B3 B1 B4"
}

test "a branch that's let go just above or below itself stays where it is" {
  tab = open_page()
  drag(tab, "a2", below, "a1")
  drag(tab, "a2", above, "a3")
  drag(tab, "a1", below, "a")
  drag(tab, "a", below, "blue")
  expect first_bays(tab) == "A1 A2 A3 A4" and tab.is_disabled("Undo")
}

test "a zone that's been emptied still takes an aisle" {
  tab = open_page()
  drag(tab, "a", inside, "green")
  drag(tab, "b", inside, "green")
  expect aisle_order(tab) == "Blue Green CDAB Amber EF"
  drag(tab, "e", inside, "blue")
  expect aisle_order(tab) == "Blue E Green CDAB Amber F"
}

test "a drop that would break the outline is refused, and changes nothing" {
  tab = open_page()
  before = tab.texts(css(".line"))
  drag(tab, "a1", above, "b2")
  expect notice(tab) == "Refused Bay A1 has to stay in aisle A. The sheet is unchanged."
  drag(tab, "c", above, "blue")
  expect notice(tab) == "Refused Aisle C has to go directly under a zone. The sheet is unchanged."
  expect tab.texts(css(".line")) == before
}

test "a bay that's let go outside its aisle leaves the sheet, what's saved, Undo and Redo alone" {
  set_time_limit(120s)
  tab = open_page()
  tab.click("Down")
  tab.click("Down")
  tab.click("Undo")
  (lines, saved) = (tab.texts(css(".line")), tab.stored(:local, "sheet"))
  expect saved is not none

  // These include the lines on either side of aisle C, and the first and last of the sheet.
  for target in ["blue", "a4", "green", "d", "d1", "f4"] {
    for index, share in [above, inside, below] {
      // The bays take turns, so that the last refusal can't pass for this one.
      drag(tab, "c{index + 1}", share, target)
      expect notice(tab)
        == "Refused Bay C{index + 1} has to stay in aisle C. The sheet is unchanged."
      expect tab.texts(css(".line")) == lines and tab.stored(:local, "sheet") == saved
    }
  }

  tab.click("Redo")
  expect aisle_order(tab) == "Blue B Green ACD Amber EF" and tab.is_disabled("Redo")
  tab.click("Undo")
  expect tab.texts(css(".line")) == lines
  tab.click("Undo")
  expect aisle_order(tab) == "Blue AB Green CD Amber EF" and tab.is_disabled("Undo")
}

test "Escape calls off a drag" {
  tab = open_page()
  hold_over(tab, "f", above, "b")
  tab.press("escape")
  tab.pointer_up()
  expect aisle_order(tab) == "Blue AB Green CD Amber EF"
}

test "a finger rests on an aisle to drag it, and an interrupted touch moves nothing" {
  tab = open_page(390, 900, has_touch: true, is_animated: true)
  tab.finger_down(row("b"), 150.0, 10.0)
  wait(1s)
  tab.finger_move(row("a"), 150.0, each(2.0, tab.bounding_box(row("a")).height * inside))
  wait(50ms)
  if each(true, false) {
    tab.finger_up()
    expect first_bays(tab) == "B1 B2 B3 B4"
  } else {
    tab.cancel_touch()
    expect first_bays(tab) == "A1 A2 A3 A4"
  }
}

test "wherever it starts, a branch that's dragged up onto a heading that can hold it goes first" {
  set_time_limit(120s)
  (seed, by_finger) = each((u64(1), false), (u64(2), true), (u64(3), false))
  var dice = random.new(seed)
  sheet = random_sheet(seed)
  tab = open_whole_sheet(by_finger)
  reload_with(tab, sheet)
  lines = lines_under(sheet, none, [])
  sampled = Aisle.all[dice.below(Aisle.all.size)]
  for at, heading in lines {
    for branch in lines[at + 1..] {
      match (heading, branch) {
        (:zone(_), :aisle(_)) => {}
        (:aisle(aisle), :bay(bay)) if aisle == sampled and bay.aisle == aisle => {}
        else => continue
      }

      share = [0.3, inside, 0.7][dice.below(3)]
      drop_on_heading(tab, slug_of(branch), slug_of(heading), by_finger: by_finger, share: share)
      wanted = changes.applied(sheet, :move(Move { branch, into: heading, at: 0 }))
      expect stored_sheet(tab) == wanted
      if wanted != sheet { tab.click("Undo") }
      expect stored_sheet(tab) == sheet and tab.is_disabled("Undo")
    }
  }
}
