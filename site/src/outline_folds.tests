import test_tabs { css }
import ./helpers { aisle_order, bays_shown, fold, fold_at_random, line, notice, open_page, totals }
import ./outline_helpers { above, below, drag }
import ./sheet { Zone }

with test_tabs

test "with every zone folded, the button offers to show the bays" {
  tab = open_page()
  for zone in Zone.all { fold(tab, zone.name) }
  expect tab.is_visible("Show all the bays")
}

test "however the sheet is folded, the button does what it says" {
  set_time_limit(120s)
  tab = open_page()
  for seed in 0..12 {
    fold_at_random(tab, u64(seed))
    if tab.is_visible(css(".line .bay-code")) {
      shown = tab.texts(css(".line-number"))
      tab.click("Fold the bays away")
      expect tab.texts(css(".line-number")) == shown.filter(number => number.size < "1.1.1".size)
    }

    tab.click("Show all the bays")
    expect tab.texts(css(".line")).size == 3 + 6 + 24
  }
}

test "with the bays folded away, aisles are dragged and stay folded" {
  tab = open_page()
  tab.click(line("c2"))
  tab.click("Fold the bays away")
  expect tab.texts(css(".line")).size == 3 + 6
  drag(tab, "a", below, "f")
  expect aisle_order(tab) == "Blue B Green CD Amber EFA" and tab.texts(css(".line")).size == 3 + 6
  tab.click("Show all the bays")
  expect tab.texts(css(".line")).size == 3 + 6 + 24
}

test "moving a zone doesn't unfold a bay that was dragged earlier" {
  tab = open_page()
  drag(tab, "a1", below, "a2")
  tab.click("Fold the bays away")
  tab.click(line("blue"))
  tab.click("Down")
  expect aisle_order(tab) == "Green CD Blue AB Amber EF" and bays_shown(tab) == ""
  expect totals(tab) == ["7 → 7", "494 → 572 m +78"]
}

test "a refused drag doesn't unfold the selected bay inside it" {
  tab = open_page()
  tab.click(line("c2"))
  tab.click("Fold the bays away")
  drag(tab, "c", above, "blue")
  expect notice(tab).starts_with("Refused") and bays_shown(tab) == ""
  tab.press("alt+shift+down")
  expect bays_shown(tab) == "C1 C3 C2 C4" and aisle_order(tab) == "Blue AB Green CD Amber EF"
}
