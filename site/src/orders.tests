import test_tabs { css }
import ./helpers { apply_orders, open_page, reverse_aisle, stack, totals }

with test_tabs

test "the totes open stacked as the original sheet picks them" {
  tab = open_page()
  expect stack(tab, "Corner shop") == "A1 A4 B1 B4 D3 F2"
    and stack(tab, "Station café") == "A3 B2 C2 D1 D2 F4"
  expect stack(tab, "Mill bakery") == "C1 C3 C4 D4 E3 F1"
    and stack(tab, "Village hall") == "A2 B3 E1 E2 E4 F3"
  expect tab.texts(css(".order .crushed text")) == [
    "A1 Crackers", "C2 Eggs", "D1 Bread", "D2 Peaches", "C1 Meringues", "A2 Crisps",
    "E1 Light bulbs",
  ]
  expect totals(tab) == ["7 → 7", "494 → 494 m"]
}

test "changes restack the totes, and each figure is compared with the original sheet's" {
  tab = open_page()
  tab.click("To zone")
  tab.click(css("[role=menuitemradio]", text: "Amber zone"))
  reverse_aisle(tab, "c")
  reverse_aisle(tab, "b")
  expect stack(tab, "Corner shop") == "B4 B1 D3 F2 A1 A4"
    and stack(tab, "Mill bakery") == "C4 C3 C1 D4 E3 F1"
  expect tab.texts(css("[aria-label='Village hall'] .crushed text")) == ["E1 Light bulbs"]
  expect tab.texts(css("[aria-label='Corner shop'] dd")) == ["1 → 0 −1", "130 → 142 m +12"]
  expect tab.texts(css("[aria-label='Station café'] dd")) == ["3 → 3", "134 → 122 m −12"]
  expect tab.texts(css("[aria-label='Mill bakery'] dd")) == ["1 → 1", "106 → 124 m +18"]
  expect tab.texts(css("[aria-label='Village hall'] dd")) == ["2 → 1 −1", "124 → 124 m"]
  expect totals(tab) == ["7 → 5 −2", "494 → 512 m +18"]
}

test "a screen reader is told each tote's stack, and what's crushed in it" {
  tab = open_page()
  reverse_aisle(tab, "e")
  expect tab.name_of(css("[aria-label='Village hall'] svg[role=img]"))
    == "From the bottom: Crisps (crushed), Bean tins, Detergent, Sponges, Light bulbs, Tea bags"
}

test "an order's box has all its totes, which share one walk" {
  tab = open_page()
  apply_orders(tab, "School: A1x4 A3x4 B1")
  expect stack(tab, "School") == "A1 A1 A1 A1 A3 A3 | A3 A3 B1"
  expect tab.texts(css(".stop")) == ["1", "2", "3"] and tab.count(css(".line .stamp")) == 0
  expect totals(tab) == ["0 → 0", "44 → 44 m"] and tab.count(css(".crushed")) == 0
  reverse_aisle(tab, "a")
  expect stack(tab, "School") == "A3 A3 A3 A3 A1 A1 | A1 A1 B1"
  expect totals(tab) == ["0 → 2 +2", "44 → 44 m"] and tab.texts(css(".stop.crushed")) == ["2"]
  expect tab.count(css(".totes > :first-child .crushed")) == 0
  expect tab.count(css(".totes > :last-child .crushed")) == 2
}

test "an order's totes are numbered as they're filled, unless there's only one" {
  tab = open_page()
  apply_orders(tab, "School: A1x4 A3x4 B1\nInn: F1")
  expect stack(tab, "School") == "A1 A1 A1 A1 A3 A3 | A3 A3 B1"
  expect tab.texts(css("[aria-label=School] .tote-number")) == ["1", "2"]
  expect tab.name_of(css("[aria-label=School] .totes > :last-child"))
    == "Tote 2, from the bottom: Peanuts, Peanuts, Tomato tins"
  expect stack(tab, "Inn") == "F1" and tab.count(css("[aria-label=Inn] .tote-number")) == 0
  apply_orders(tab, helpers.full_orders(5))
  expect tab.texts(css(".tote-number")) == ["1", "2", "3", "4"]
}

test "an order stays chosen while its name exists, and otherwise the first entered is" {
  tab = open_page()
  tab.click("Mill bakery")
  apply_orders(tab, "Inn: F1\nMill bakery: A1")
  expect tab.is_visible("Mill bakery’s walk") and tab.is_visible("Now, 16 m")
  apply_orders(tab, "Deli: A1\nInn: F1")
  expect tab.is_visible("Deli’s walk")
  tab.click("Undo")
  expect tab.is_visible("Inn’s walk") and tab.is_visible("Now, 76 m")
}
