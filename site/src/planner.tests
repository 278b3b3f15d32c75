import test_tabs { wait }
import ./helpers { aisle_order, first_bays, line, notice, open_page, totals }

with test_tabs

const original_order = "Blue AB Green CD Amber EF"
const swapped_order = "Blue BA Green CD Amber EF"

test "changes are undone and redone, by the buttons or the keys" {
  tab = open_page()
  tab.click("Down")
  tab.click("Undo")
  expect aisle_order(tab) == original_order and tab.is_disabled("Undo")
  expect notice(tab) == "Undone. Same number crushed, 36 m shorter."
  tab.press("ctrl+shift+z")
  expect aisle_order(tab) == swapped_order and tab.is_disabled("Redo")
  tab.press("ctrl+z")
  tab.press("ctrl+z")
  expect aisle_order(tab) == original_order
  tab.click("Redo")
  expect aisle_order(tab) == swapped_order
}

test "a refused move leaves nothing to undo" {
  tab = open_page()
  tab.click(line("a1"))
  tab.press("alt+shift+left")
  expect notice(tab).starts_with("Refused") and tab.is_disabled("Undo")
}

test "starting over can be undone" {
  tab = open_page()
  tab.click("Down")
  tab.click("Start over")
  expect aisle_order(tab) == original_order and tab.is_disabled("Start over")
  tab.press("enter")
  tab.click("Undo")
  expect aisle_order(tab) == swapped_order
}

test "the sheet outlasts a reload, and is still compared with the original" {
  tab = open_page()
  tab.click("Down")
  tab.reload()
  expect aisle_order(tab) == swapped_order and totals(tab) == ["7 → 7", "494 → 530 m +36"]
}

test "a change in another tab shows here, and can't be undone from here" {
  tab = open_page()
  tab.click("Reverse")
  open_page().click("Down")
  wait(1s)
  expect aisle_order(tab) == swapped_order and tab.is_disabled("Undo")
}

test "a saved sheet that breaks a rule is passed over" {
  set_time_limit(120s)
  (good, bad) = each((`"a1"`, `"b1"`), (`"a1"`, `"a2"`), (`"c",`, ""), (`"green"`, `"blue"`))
  tab = open_page()
  tab.click("Reverse")
  text = tab.stored(:local, "sheet") else panic("nothing was saved")
  tab.store(:local, "sheet", text.replace(good, bad))
  tab.reload()
  expect aisle_order(tab) == original_order and first_bays(tab) == "A1 A2 A3 A4"
}

test "editing goes on when nothing can be saved" {
  tab = open_page()
  tab.set_storage_full(true)
  tab.click("Down")
  tab.click("Down")
  tab.click("Undo")
  expect aisle_order(tab) == swapped_order
}
