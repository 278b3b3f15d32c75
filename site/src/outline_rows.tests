import test_tabs { css, wait }
import ./helpers { apply_orders, fold, line, line_text, notice, open_page, stack, totals }

with test_tabs

test "the sheet opens numbered, with a stamp beside both bays of each crush" {
  tab = open_page()
  expect tab.texts(css(".line"))[..11] == [
    "1 Blue zone",
    "1.1 Aisle A · Snacks from the front",
    "1.1.1 A1 Crackers fragile Crushed by B1 B4 F2",
    "1.1.2 A2 Crisps fragile Crushed by B3 E4",
    "1.1.3 A3 Peanuts",
    "1.1.4 A4 Toffees",
    "1.2 Aisle B · Tins from the front",
    "1.2.1 B1 Tomato tins heavy Lands on A1",
    "1.2.2 B2 Stock cubes",
    "1.2.3 B3 Bean tins heavy Lands on A2",
    "1.2.4 B4 Soup tins heavy Lands on A1",
  ]
  expect line_text(tab, "f4") == "3.2.4 F4 Lemonade heavy Lands on C2 D1 D2"
  expect tab.texts(css(".line")).size == 3 + 6 + 24
}

test "a folded branch counts the stamps that it hides" {
  tab = open_page()
  fold(tab, "blue")
  expect line_text(tab, "blue") == "1 Blue zone 5 stamps"
}

test "a stamp's tooltip names the other goods" {
  tab = open_page()
  tab.hover(css("[data-branch=a1] .stamp"))
  wait(1s)
  expect tab.is_visible("Crushed by tomato tins, soup tins, water")
}

test "a bay that loses several cases gives the number, on paper too" {
  tab = open_page()
  apply_orders(tab, "Deli: b1, a1x2 B1\n\nKiosk: A1 F2")
  expect stack(tab, "Deli") == "A1 A1 B1 B1"
  expect tab.texts(css(".order dd b")) == ["2", "32 m", "1", "86 m"]
  for is_printing in [true, false] {
    tab.set_printing(is_printing)
    expect tab.texts(css(".line:has(.stamp)")) == [
      "1.1.1 A1 Crackers fragile 3 crushed by B1 F2",
      "1.2.1 B1 Tomato tins heavy Lands on A1",
      "3.2.2 F2 Water heavy Lands on A1",
    ]
  }

  tab.click(line("b"))
  tab.click("Up")
  expect totals(tab) == ["3 → 1 −2", "118 → 118 m"]
  expect notice(tab).ends_with("2 fewer crushed, same distance.")
  expect line_text(tab, "a1") == "1.2.1 A1 Crackers fragile Crushed by F2"
  expect line_text(tab, "b1") == "1.1.1 B1 Tomato tins heavy"
}
