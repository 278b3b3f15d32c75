import test_tabs { css }
import ./helpers { open_page, reverse_aisle, stack, totals }

with test_tabs

test "the totes open stacked as the original sheet picks them" {
  tab = open_page()
  expect stack(tab, "Corner shop") == "A1 A4 B1 B4 D3 F2"
    and stack(tab, "Station café") == "A3 B2 C2 D1 D2 F4"
  expect stack(tab, "Mill bakery") == "C1 C3 C4 D4 E3 F1"
    and stack(tab, "Village hall") == "A2 B3 E1 E2 E4 F3"
  expect tab.texts(css(".order .crushed text")) == [
    "A1 Crackers", "C2 Eggs", "D1 Bread", "D2 Peaches", "C1 Meringues", "A2 Crisps",
    "E1 Light bulbs",
  ]
  expect totals(tab) == ["7 → 7", "494 → 494 m"]
}

test "changes restack the totes, and each figure is compared with the original sheet's" {
  tab = open_page()
  tab.click("To zone")
  tab.click(css("[role=menuitemradio]", text: "Amber zone"))
  reverse_aisle(tab, "c")
  reverse_aisle(tab, "b")
  expect stack(tab, "Corner shop") == "B4 B1 D3 F2 A1 A4"
    and stack(tab, "Mill bakery") == "C4 C3 C1 D4 E3 F1"
  expect tab.texts(css("[data-order='Village hall'] .crushed text")) == ["E1 Light bulbs"]
  expect tab.texts(css("[data-order='Corner shop'] dd")) == ["1 → 0 −1", "130 → 142 m +12"]
  expect tab.texts(css("[data-order='Station café'] dd")) == ["3 → 3", "134 → 122 m −12"]
  expect tab.texts(css("[data-order='Mill bakery'] dd")) == ["1 → 1", "106 → 124 m +18"]
  expect tab.texts(css("[data-order='Village hall'] dd")) == ["2 → 1 −1", "124 → 124 m"]
  expect totals(tab) == ["7 → 5 −2", "494 → 512 m +18"]
}

test "a screen reader is told each tote's stack, and what's crushed in it" {
  tab = open_page()
  reverse_aisle(tab, "e")
  expect tab.name_of(css("[data-order='Village hall'] svg[role=img]"))
    == "From the bottom: Crisps (crushed), Bean tins, Detergent, Sponges, Light bulbs, Tea bags"
}
