import test_tabs { css }
import ./helpers {
  aisle_order, bays_shown, first_bays, fold, line, notice, open_page, selected_lines, totals,
}
import ./outline_helpers { above, below, drag }

with test_tabs

test "the keys move a bay within its aisle, but not out of it" {
  tab = open_page()
  tab.click(line("a1"))
  tab.press("alt+shift+down")
  expect first_bays(tab) == "A2 A1 A3 A4"
  tab.press("alt+shift+left")
  expect first_bays(tab) == "A2 A1 A3 A4" and notice(tab).starts_with("Refused")
}

test "the keys move the selected aisle, and not a bay that was dragged earlier" {
  tab = open_page()
  drag(tab, "a1", below, "a2")
  tab.click(line("b"))
  tab.click("Up")
  tab.click(line("c"))
  tab.press("ctrl+z")
  tab.press("alt+shift+down")
  expect aisle_order(tab) == "Blue AB Green DC Amber EF" and first_bays(tab) == "A2 A1 A3 A4"
  expect totals(tab) == ["7 → 7", "494 → 536 m +42"]
}

test "the keys move the selected aisle after a refused drag, or a click that folds another" {
  tab = open_page()
  tab.click(line("c"))
  if each(true, false) { drag(tab, "a1", above, "b2") } else { fold(tab, "e") }
  tab.press(each("alt+shift+down", "shift+alt+down"))
  expect aisle_order(tab) == "Blue AB Green DC Amber EF" and first_bays(tab) == "A1 A2 A3 A4"
}

test "the keys move a line that she has framed, even after a refusal or an Undo" {
  tab = open_page()
  tab.click("Reverse")
  tab.click(line("c2"))
  for key in ["left", "alt+shift+left", "ctrl+z", "alt+shift+down"] { tab.press(key) }
  expect aisle_order(tab) == "Blue AB Green DC Amber EF" and selected_lines(tab) == ["2.2"]
}

test "the keys stop at the end of a zone, where the Down button goes on into the next" {
  tab = open_page()
  tab.click(line("b"))
  tab.press("alt+shift+down")
  expect aisle_order(tab) == "Blue AB Green CD Amber EF" and tab.is_disabled("Undo")
  tab.press("alt+shift+left")
  expect notice(tab) == "Refused Aisle B has to go directly under a zone. The sheet is unchanged."
  tab.click("Down")
  expect aisle_order(tab) == "Blue A Green BCD Amber EF"
  expect totals(tab) == ["7 → 7", "494 → 494 m"]
}

test "typing a name frames its line, and the keys then move that and select it" {
  tab = open_page()
  tab.click(line("a1"))
  for key in ["f", "l"] { tab.press(key) }
  expect tab.texts(css(".is-framed .is-current .good-name")) == ["Flour"]
  expect selected_lines(tab) == ["1.1.1"]
  tab.press("alt+shift+up")
  expect bays_shown(tab).starts_with("A1 A2 A3 A4 B1 B2 B3 B4 C1 C2 C4 C3 D1")
  expect selected_lines(tab) == ["2.1.3"] and totals(tab) == ["7 → 7", "494 → 500 m +6"]
}
