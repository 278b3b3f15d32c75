import test_tabs { css }
import ./helpers {
  aisle_order, apply_orders, apply_sheet, bays_shown, fold, fold_at_random, line, line_text, notice,
  open_page, selected_lines, stored_sheet, totals,
}
import ./outline_helpers { above, below, drag, inside, shows_just }
import ./sheet { Sheet, Zone }

with test_tabs

test "with every zone folded, the button offers to show the bays" {
  tab = open_page()
  for zone in Zone.all { fold(tab, zone.name) }
  expect tab.is_visible("Show all the bays")
}

test "however the sheet is folded, the button does what it says" {
  set_time_limit(120s)
  tab = open_page()
  for seed in 0..12 {
    fold_at_random(tab, u64(seed))
    if tab.is_visible(css(".line .bay-code")) {
      shown = tab.texts(css(".line-number"))
      tab.click("Fold the bays away")
      expect tab.texts(css(".line-number")) == shown.filter(number => number.size < "1.1.1".size)
    }

    tab.click("Show all the bays")
    expect tab.texts(css(".line")).size == 3 + 6 + 24
  }
}

test "with the bays folded away, aisles are dragged and stay folded" {
  tab = open_page()
  tab.click(line("c2"))
  tab.click("Fold the bays away")
  expect tab.texts(css(".line")).size == 3 + 6
  drag(tab, "a", below, "f")
  expect aisle_order(tab) == "Blue B Green CD Amber EFA" and tab.texts(css(".line")).size == 3 + 6
  tab.click("Show all the bays")
  expect tab.texts(css(".line")).size == 3 + 6 + 24
}

test "moving a zone doesn't unfold a bay that was dragged earlier" {
  tab = open_page()
  drag(tab, "a1", below, "a2")
  tab.click("Fold the bays away")
  tab.click(line("blue"))
  tab.click("Down")
  expect aisle_order(tab) == "Green CD Blue AB Amber EF" and bays_shown(tab) == ""
  expect totals(tab) == ["7 → 7", "494 → 572 m +78"]
}

test "a refused drag doesn't unfold the selected bay inside it" {
  tab = open_page()
  tab.click(line("c2"))
  tab.click("Fold the bays away")
  drag(tab, "c", above, "blue")
  expect notice(tab).starts_with("Refused") and bays_shown(tab) == ""
  tab.press("alt+shift+down")
  expect bays_shown(tab) == "C1 C3 C2 C4" and aisle_order(tab) == "Blue AB Green CD Amber EF"
}

test "a folded aisle stays folded through two drags and their Undo" {
  tab = open_page()
  fold(tab, "d")
  drag(tab, "d", above, "a")
  expect aisle_order(tab) == "Blue DAB Green C Amber EF"
  expect totals(tab) == ["7 → 7", "494 → 602 m +108"]
  expect shows_just(tab, stored_sheet(tab), [:aisle(:d)])
  drag(tab, "d", inside, "amber")
  expect aisle_order(tab) == "Blue AB Green C Amber EFD"
  expect totals(tab) == ["7 → 5 −2", "494 → 518 m +24"]
  for _ in 0..2 {
    expect shows_just(tab, stored_sheet(tab), [:aisle(:d)])
    tab.click("Undo")
  }

  expect stored_sheet(tab) == Sheet.original() and shows_just(tab, Sheet.original(), [:aisle(:d)])
}

test "a sheet's text unfolds the zone that it takes the selected aisle to, and no other" {
  tab = open_page()
  for zone in ["green", "amber"] { fold(tab, zone) }
  apply_sheet(tab, "Amber: A4 A3 A2 A1")
  expect aisle_order(tab) == "Amber AEF Blue B Green" and selected_lines(tab) == ["1.1"]
  expect line_text(tab, "green") == "3 Green zone 3 stamps"
  expect totals(tab) == ["7 → 4 −3", "494 → 548 m +54"]
}

test "a suggestion unfolds nothing until it's taken, and then only what hides its line" {
  tab = open_page()
  apply_orders(tab, "Bakery: C1x2 C4")
  tab.click("Fold the bays away")
  fold(tab, "green")
  tab.click("Suggest")
  expect notice(tab) == "Try reversing aisle C. 2 fewer crushed, same distance."
  expect aisle_order(tab) == "Blue AB Green Amber EF"
  tab.click("Do it")
  expect aisle_order(tab) == "Blue AB Green CD Amber EF" and bays_shown(tab) == ""
  expect selected_lines(tab) == ["2.1"]
  expect line_text(tab, "c") == "2.1 Aisle C · Baking from the far end"
  expect totals(tab) == ["2 → 0 −2", "58 → 58 m"]
}
