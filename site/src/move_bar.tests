import test_tabs { css, role }
import ./helpers { aisle_order, first_bays, line, line_text, notice, open_page, reverse_aisle }

with test_tabs

test "an aisle steps down past the tins, and on into the next zone" {
  tab = open_page()
  tab.click("Down")
  expect aisle_order(tab) == "Blue BA Green CD Amber EF"
  expect line_text(tab, "b1") == "1.1.1 B1 Tomato tins heavy"
  expect line_text(tab, "a1") == "1.2.1 A1 Crackers fragile Crushed by F2"
  tab.click("Down")
  expect aisle_order(tab) == "Blue B Green ACD Amber EF"
  expect notice(tab)
    == "Moved aisle A to line 2.1, in Green zone. Same number crushed, same distance."
}

test "a zone moves with all that it holds" {
  tab = open_page()
  tab.click(line("amber"))
  tab.click("Up")
  tab.click("Up")
  expect aisle_order(tab) == "Amber EF Blue AB Green CD" and first_bays(tab) == "E1 E2 E3 E4"
  expect tab.is_disabled("Up") and tab.is_enabled("Down")
}

test "a bay stops at the end of its aisle" {
  tab = open_page()
  tab.click(line("a3"))
  tab.click("Down")
  tab.press("enter")
  expect first_bays(tab) == "A1 A2 A4 A3" and tab.is_disabled("Down")
  expect line_text(tab, "a") == "1.1 Aisle A · Snacks in mixed order"
}

test "reversing an aisle twice restores the sheet" {
  tab = open_page()
  before = tab.texts(css(".line"))
  reverse_aisle(tab, "e")
  expect line_text(tab, "e") == "3.1 Aisle E · Household from the far end"
  expect line_text(tab, "e1") == "3.1.4 E1 Light bulbs fragile"

  // Only the village hall's walk changes, from 28 + 3 + 6 + 13 m to 25 + 6 + 3 + 16 m.
  expect notice(tab) == "Reversed aisle E. 1 fewer crushed, same distance."
  tab.click("Reverse")
  expect notice(tab) == "Reversed aisle E. 1 more crushed, same distance."
  expect tab.texts(css(".line")) == before
}

test "the menu shifts an aisle to the end of another zone, and leaves it be in its own" {
  tab = open_page()
  tab.click("To zone")
  tab.click(role(:menuitemradio, "Blue zone"))
  expect aisle_order(tab) == "Blue AB Green CD Amber EF"
  tab.click("To zone")
  tab.click(role(:menuitemradio, "Amber zone"))
  expect aisle_order(tab) == "Blue B Green CD Amber EFA"
}
