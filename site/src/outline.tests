import test_tabs { css }
import ./helpers { line_text, open_page }

with test_tabs

test "the sheet opens numbered, with a stamp beside both bays of each crush" {
  tab = open_page()
  expect tab.texts(css(".line"))[..11] == [
    "1 Blue zone",
    "1.1 Aisle A · Snacks from the front",
    "1.1.1 A1 Crackers fragile Crushed by B1 B4 F2",
    "1.1.2 A2 Crisps fragile Crushed by B3 E4",
    "1.1.3 A3 Peanuts",
    "1.1.4 A4 Toffees",
    "1.2 Aisle B · Tins from the front",
    "1.2.1 B1 Tomato tins heavy Lands on A1",
    "1.2.2 B2 Stock cubes",
    "1.2.3 B3 Bean tins heavy Lands on A2",
    "1.2.4 B4 Soup tins heavy Lands on A1",
  ]
  expect line_text(tab, "f4") == "3.2.4 F4 Lemonade heavy Lands on C2 D1 D2"
  expect tab.count(css(".line")) == 3 + 6 + 24
}
