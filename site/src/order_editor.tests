import test_tabs { BrowserTab, css }
import ./helpers {
  aisle_order, apply_orders, box_names, line, notice, open_page, orders_field, totals,
}

with test_tabs

const sample_names = "Corner shop, Station café, Mill bakery, Village hall"
const deli_and_kiosk = "Deli: b1, a1x2 B1\n\nKiosk: A1 F2"

fn problem(tab: BrowserTab) -> Text { tab.texts(css("#editor-problem p")).join("|") }

test "the samples open as four lines, and applying them untouched is no step" {
  tab = open_page()
  tab.click("Edit orders")
  text = tab.value(orders_field)
  expect text.lines().size == 4 and text.lines()[0] == "Corner shop: A1 A4 B1 B4 D3 F2"
  tab.click("Apply")
  expect not tab.is_visible("Apply") and tab.is_disabled("Undo")
  expect totals(tab) == ["7 → 7", "494 → 494 m"]
}

test "orders share the sheet's Undo, and outlast Start over and a reload" {
  tab = open_page()
  apply_orders(tab, deli_and_kiosk)
  expect notice(tab) == "Changed the orders. The same sheet, with 2 orders."
  expect tab.is_disabled("Start over")
  tab.click(line("b"))
  tab.click("Up")
  tab.click("Start over")
  expect aisle_order(tab) == "Blue AB Green CD Amber EF" and box_names(tab) == "Deli, Kiosk"
  expect totals(tab)[0] == "3 → 3"
  for crushed in ["3 → 1 −2", "3 → 3", "7 → 7"] {
    tab.click("Undo")
    expect totals(tab)[0] == crushed
  }

  expect box_names(tab) == sample_names and totals(tab)[1] == "494 → 494 m"
  tab.click("Redo")
  tab.click("Redo")
  tab.reload()
  expect aisle_order(tab) == "Blue BA Green CD Amber EF" and box_names(tab) == "Deli, Kiosk"
  expect totals(tab)[0] == "3 → 1 −2"
}

test "a refusal keeps her text, the orders, the sheet, Undo and Redo" {
  set_time_limit(120s)
  tab = open_page()
  for button in ["Down", "Down", "Undo", "Edit orders"] { tab.click(button) }
  for (text, start) in [
    ("Deli: A1\n\nKiosk: G1", "Line 3: “G1”"),
    ("Deli: A1\nDeli: B1", "Line 2: There’s already"),
    ("Deli: A1x20 B1x5", "Line 1: The order has more"),
    ("Deli: A1x0", "Line 1: “A1x0”"),
    ("Deli: A1x99999999999999999999", "Line 1: The order has more"),
    ("Deli:", "Line 1: There are no bays"),
    (": A1", "Line 1: There’s no name"),
    ("A1 B1", "Line 1: There’s no colon"),
    ("", "There are no orders"),
  ] {
    tab.type(orders_field, text)
    tab.click("Apply")
    expect problem(tab).starts_with("Refused {start}") and tab.value(orders_field) == text
  }

  tab.click("Cancel")
  expect box_names(tab) == sample_names and tab.stored(:local, "orders") is none
  expect aisle_order(tab) == "Blue BA Green CD Amber EF" and tab.is_enabled("Redo")
  tab.click("Undo")
  expect tab.is_disabled("Undo")
}

test "Use the samples only fills in the text, and Cancel drops it" {
  tab = open_page()
  apply_orders(tab, deli_and_kiosk)
  for button in ["Edit orders", "Use the samples", "Cancel", "Edit orders"] { tab.click(button) }
  expect tab.value(orders_field) == "Deli: A1x2 B1x2\nKiosk: A1 F2"
  tab.click("Use the samples")
  tab.click("Apply")
  expect box_names(tab) == sample_names
}

test "different orders withdraw a suggestion, and the same ones respelled leave it and Redo" {
  tab = open_page()
  apply_orders(tab, deli_and_kiosk)
  for button in ["Down", "Undo", "Suggest"] { tab.click(button) }
  apply_orders(tab, "Deli : B1x2 A1 A1\nKiosk: f2,a1")
  expect tab.is_visible("Do it") and tab.is_enabled("Redo")
  apply_orders(tab, "Deli: A1 B1")
  expect not tab.is_visible("Do it") and tab.is_disabled("Redo")
}

test "while she types, the undo keys belong to her text" {
  tab = open_page()
  tab.click("Down")
  tab.click("Edit orders")
  before = tab.value(orders_field)
  tab.press("q")
  expect tab.value(orders_field).size == before.size + 1
  tab.press("ctrl+z")
  expect tab.value(orders_field) == before
  tab.press_in("Cancel", "ctrl+z")
  tab.click("Cancel")
  expect aisle_order(tab) == "Blue BA Green CD Amber EF"
}

test "orders can be entered and undone by the keys alone" {
  tab = open_page()
  tab.press_in("Edit orders", "enter")
  expect tab.is_focused(orders_field)
  tab.type(orders_field, deli_and_kiosk)
  for key in ["tab", "tab", "tab", "enter"] { tab.press(key) }
  expect box_names(tab) == "Deli, Kiosk" and tab.is_focused("Edit orders")
  tab.press("ctrl+z")
  expect box_names(tab) == sample_names
}

test "her own orders aren't promised a shorter walk" {
  tab = open_page()
  apply_orders(tab, "Inn: F1")
  expect tab.texts(css(".goal"))
    == ["Nothing crushed Now, can you also make the walk shorter than it was?"]
}
