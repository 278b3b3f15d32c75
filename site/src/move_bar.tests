import test_tabs { css, role }
import ./helpers {
  aisle_order, bays_shown, first_bays, is_in_view, line, line_text, notice, open_page,
  reverse_aisle, selected_lines, totals,
}

with test_tabs

test "an aisle steps down past the tins, and on into the next zone" {
  tab = open_page()
  tab.click("Down")
  expect aisle_order(tab) == "Blue BA Green CD Amber EF"
  expect line_text(tab, "b1") == "1.1.1 B1 Tomato tins heavy"
  expect line_text(tab, "a1") == "1.2.1 A1 Crackers fragile Crushed by F2"
  tab.click("Down")
  expect aisle_order(tab) == "Blue B Green ACD Amber EF"
  expect notice(tab)
    == "Moved aisle A to line 2.1, in Green zone. Same number crushed, same distance."
}

test "a zone moves with all that it holds" {
  tab = open_page()
  tab.click(line("amber"))
  tab.click("Up")
  tab.click("Up")
  expect aisle_order(tab) == "Amber EF Blue AB Green CD" and first_bays(tab) == "E1 E2 E3 E4"
  expect tab.is_disabled("Up") and tab.is_enabled("Down")
}

test "a bay stops at the end of its aisle" {
  tab = open_page()
  tab.click(line("a3"))
  tab.click("Down")
  tab.press("enter")
  expect first_bays(tab) == "A1 A2 A4 A3" and tab.is_disabled("Down")
  expect line_text(tab, "a") == "1.1 Aisle A · Snacks in mixed order"
}

test "reversing an aisle twice restores the sheet" {
  tab = open_page()
  before = tab.texts(css(".line"))
  reverse_aisle(tab, "e")
  expect line_text(tab, "e") == "3.1 Aisle E · Household from the far end"
  expect line_text(tab, "e1") == "3.1.4 E1 Light bulbs fragile"

  // Only the village hall's walk changes, from 28 + 3 + 6 + 13 m to 25 + 6 + 3 + 16 m.
  expect notice(tab) == "Reversed aisle E. 1 fewer crushed, same distance."
  tab.click("Reverse")
  expect notice(tab) == "Reversed aisle E. 1 more crushed, same distance."
  expect tab.texts(css(".line")) == before
}

test "the menu shifts an aisle to the end of another zone, and leaves it be in its own" {
  tab = open_page()
  tab.click("To zone")
  tab.click(role(:menuitemradio, "Blue zone"))
  expect aisle_order(tab) == "Blue AB Green CD Amber EF"
  tab.click("To zone")
  tab.click(role(:menuitemradio, "Amber zone"))
  expect aisle_order(tab) == "Blue B Green CD Amber EFA"
}

test "in a short window, the sheet scrolls to follow an aisle that's sent far away" {
  tab = open_page()
  tab.resize(each(1280, 390), 640)
  tab.click("To zone")
  tab.click(role(:menuitemradio, "Amber zone"))
  expect tab.bounding_box(line("a")).overlaps(tab.bounding_box(css("[role=tree]")))
}

test "on a phone, an aisle stays in view all the way down and back, and the buttons stay put" {
  set_time_limit(120s)
  (width, height) = each((390, 800), (740, 340))
  tab = open_page(width, height)
  for (button, order, figures) in [
    ("Down", "Blue B Green CD Amber EFA", "7 → 5 −2, 494 → 482 m −12"),
    ("Up", "Blue AB Green CD Amber EF", "7 → 7, 494 → 494 m"),
  ] {
    place = tab.bounding_box(button)
    for _ in 0..7 {
      tab.click(button)
      expect is_in_view(tab, "a", height) and tab.bounding_box(button) == place
    }

    tab.resize(width, 1400)
    expect aisle_order(tab) == order and totals(tab).join(", ") == figures
    tab.resize(width, height)
  }
}

test "on a laptop, a zone's heading is in view after it's moved to the end" {
  tab = open_page(1366, 768)
  tab.click(line("blue"))
  for _ in 0..2 { tab.click("Down") }
  expect line_text(tab, "blue") == "3 Blue zone" and is_in_view(tab, "blue", 768)
}

test "moving a bay that's folded away unfolds its aisle, and no other" {
  tab = open_page()
  tab.click(line("c2"))
  tab.click("Fold the bays away")
  tab.click("Down")
  expect bays_shown(tab) == "C1 C3 C2 C4"
  expect selected_lines(tab) == ["2.1.3"] and is_in_view(tab, "c2", 1400)
}

test "where the window cuts off the outline's end, the page scrolls to show a bay that goes there" {
  tab = open_page(740, 340)
  tab.click(css("[data-rack=f3]"))
  tab.scroll_by(css(".move-bar"), 0.0, -9999.0)
  outline = tab.bounding_box(css("[role=tree]"))
  expect outline.y + outline.height > 340.0
  tab.click("Down")
  expect selected_lines(tab) == ["3.2.4"] and is_in_view(tab, "f3", 340)
}

test "at any width, the buttons stay put when a move leaves nothing crushed, or something again" {
  set_time_limit(120s)
  tab = open_page()
  helpers.apply_orders(tab, "Deli: A1 B1")
  for width in [320, 360, 375, 390, 412, 600, 768, 1024, 1366] {
    tab.resize(width, 800)
    tab.scroll_by(css(".move-bar"), 0.0, -9999.0)
    place = tab.bounding_box("Down")
    for button in ["Down", "Up"] {
      tab.click(button)
      expect tab.is_visible("Nothing crushed") == (button == "Down")
      expect tab.bounding_box("Down") == place
    }
  }
}
