import random
import test_tabs { BrowserTab, css }
import ./helpers {
  aisle_order, apply_orders, apply_sheet, box_names, line, line_text, notice, open_page,
  orders_field, paste_over, reverse_aisle, sheet_field, totals,
}

with test_tabs

const sample_names = "Corner shop, Station café, Mill bakery, Village hall"
const deli_and_kiosk = "Deli: b1, a1x2 B1\n\nKiosk: A1 F2"

fn problem(tab: BrowserTab) -> Text { tab.texts(css("#editor-problem p")).join("|") }

test "the samples open as four lines, and applying them untouched is no step" {
  tab = open_page()
  tab.click("Edit orders")
  text = tab.value(orders_field)
  expect text.lines().size == 4 and text.lines()[0] == "Corner shop: A1 A4 B1 B4 D3 F2"
  tab.click("Apply")
  expect not tab.is_visible("Apply") and tab.is_disabled("Undo")
  expect totals(tab) == ["7 → 7", "494 → 494 m"]
}

test "orders share the sheet's Undo, and outlast Start over and a reload" {
  tab = open_page()
  apply_orders(tab, deli_and_kiosk)
  expect notice(tab) == "Changed the orders. The same sheet, with 2 orders."
  expect tab.is_disabled("Start over")
  tab.click(line("b"))
  tab.click("Up")
  tab.click("Start over")
  expect aisle_order(tab) == "Blue AB Green CD Amber EF" and box_names(tab) == "Deli, Kiosk"
  expect totals(tab)[0] == "3 → 3"
  for crushed in ["3 → 1 −2", "3 → 3", "7 → 7"] {
    tab.click("Undo")
    expect totals(tab)[0] == crushed
  }

  expect box_names(tab) == sample_names and totals(tab)[1] == "494 → 494 m"
  tab.click("Redo")
  tab.click("Redo")
  tab.reload()
  expect aisle_order(tab) == "Blue BA Green CD Amber EF" and box_names(tab) == "Deli, Kiosk"
  expect totals(tab)[0] == "3 → 1 −2"
}

test "a refusal keeps her text, the orders, the sheet, Undo and Redo" {
  set_time_limit(120s)
  tab = open_page()
  for button in ["Down", "Down", "Undo", "Edit orders"] { tab.click(button) }
  for (text, start) in [
    ("Deli: A1\n\nKiosk: G1", "Line 3: “G1”"),
    ("Deli: A1\nDeli: B1", "Line 2: There’s already"),
    ("Deli: A1x20 B1x5", "Line 1: The order has more"),
    ("Deli: A1x0", "Line 1: “A1x0”"),
    ("Deli: A1x99999999999999999999", "Line 1: The order has more"),
    ("Deli:", "Line 1: There are no bays"),
    (": A1", "Line 1: There’s no name"),
    ("A1 B1", "Line 1: There’s no colon"),
    ("", "There are no orders"),
  ] {
    tab.type(orders_field, text)
    tab.click("Apply")
    expect problem(tab).starts_with("Refused {start}") and tab.value(orders_field) == text
  }

  tab.click("Cancel")
  expect box_names(tab) == sample_names and tab.stored(:local, "orders") is none
  expect aisle_order(tab) == "Blue BA Green CD Amber EF" and tab.is_enabled("Redo")
  tab.click("Undo")
  expect tab.is_disabled("Undo")
}

test "a tab in a name is a space, so it can't make two orders that look alike" {
  tab = open_page()
  apply_orders(tab, "Deli One: A1\nDeli\tOne: B1")
  expect problem(tab) == "Refused Line 2: There’s already an order named “Deli One”."
  tab.click("Cancel")
  apply_orders(tab, "Deli\tOne:\tA1\ndeli one: B1")
  tab.click("Edit orders")
  expect tab.value(orders_field) == "Deli One: A1\ndeli one: B1"
}

test "Use the samples only fills in the text, and Cancel drops it" {
  tab = open_page()
  apply_orders(tab, deli_and_kiosk)
  for button in ["Edit orders", "Use the samples", "Cancel", "Edit orders"] { tab.click(button) }
  expect tab.value(orders_field) == "Deli: A1x2 B1x2\nKiosk: A1 F2"
  tab.click("Use the samples")
  tab.click("Apply")
  expect box_names(tab) == sample_names
}

test "Ctrl+Z takes back Use the samples, and leaves the orders and the sheet alone" {
  text = "Deli: A1x2 B1x2\nKiosk: A1 F2"
  tab = open_page()
  reverse_aisle(tab, "a")
  tab.click("Edit orders")
  paste_over(tab, orders_field, text)
  tab.click("Use the samples")
  tab.press_in(orders_field, "ctrl+z")
  expect tab.value(orders_field) == text
  expect box_names(tab) == sample_names and helpers.first_bays(tab) == "A4 A3 A2 A1"
  tab.click("Apply")
  expect box_names(tab) == "Deli, Kiosk" and totals(tab) == ["3 → 3", "118 → 118 m"]
}

test "whatever she has entered, one Ctrl+Z straight after Use the samples gives it back" {
  set_time_limit(120s)
  tab = open_page()
  apply_orders(tab, "Inn: F1")
  texts: List<Text> = [
    "", "\n", "Deli: A1\n\n", " Café 🥐:\ta1 ", "Oops: G1", helpers.full_orders(200),
  ]
  for seed, text in texts + [order_book.write(helpers.random_book(1, 5))] {
    var dice = random.new(seed)
    for last_keys in ["", "x y backspace enter", "ctrl+a backspace"] {
      tab.click("Edit orders")
      if not text.is_empty() { paste_over(tab, orders_field, text) }
      for key in last_keys.words() { tab.press(key) }
      hers = tab.value(orders_field)
      for _ in 0..=dice.below(2) { tab.click("Use the samples") }
      expect tab.value(orders_field) == order_book.write(order_book.samples)
      tab.press("ctrl+z")
      expect tab.value(orders_field) == hers and box_names(tab) == "Inn"
      tab.click("Cancel")
    }
  }
}

test "different orders withdraw a suggestion, and the same ones respelled leave it and Redo" {
  tab = open_page()
  apply_orders(tab, deli_and_kiosk)
  for button in ["Down", "Undo", "Suggest"] { tab.click(button) }
  apply_orders(tab, "Deli : B1x2 A1 A1\nKiosk: f2,a1")
  expect tab.is_visible("Do it") and tab.is_enabled("Redo")
  apply_orders(tab, "Deli: A1 B1")
  expect not tab.is_visible("Do it") and tab.is_disabled("Redo")
}

test "while she types, the undo keys belong to her text" {
  tab = open_page()
  tab.click("Down")
  tab.click("Edit orders")
  before = tab.value(orders_field)
  tab.press("q")
  expect tab.value(orders_field).size == before.size + 1
  tab.press("ctrl+z")
  expect tab.value(orders_field) == before
  tab.press_in("Cancel", "ctrl+z")
  tab.click("Cancel")
  expect aisle_order(tab) == "Blue BA Green CD Amber EF"
}

test "orders can be entered and undone by the keys alone" {
  tab = open_page()
  tab.press_in("Edit orders", "enter")
  expect tab.is_focused(orders_field)
  tab.type(orders_field, deli_and_kiosk)
  for key in ["tab", "tab", "tab", "enter"] { tab.press(key) }
  expect box_names(tab) == "Deli, Kiosk" and tab.is_focused("Edit orders")
  tab.press("ctrl+z")
  expect box_names(tab) == sample_names
}

test "her own orders aren't promised a shorter walk" {
  tab = open_page()
  apply_orders(tab, "Inn: F1")
  expect tab.texts(css(".goal"))
    == ["Nothing crushed Now, can you also make the walk shorter than it was?"]
}

const original_text = """
  Blue: A1 A2 A3 A4 B1 B2 B3 B4
  Green: C1 C2 C3 C4 D1 D2 D3 D4
  Amber: E1 E2 E3 E4 F1 F2 F3 F4
  """

fn text_of_sheet(tab: BrowserTab) -> Text {
  tab.click("Sheet as text")
  text = tab.value(sheet_field)
  tab.click("Cancel")
  text
}

test "a folded sheet opens with all its bays, and applying it untouched is no step" {
  tab = open_page()
  for button in ["Fold the bays away", "Sheet as text"] { tab.click(button) }
  expect tab.value(sheet_field) == original_text and not tab.is_visible("Use the samples")
  tab.click("Apply")
  expect not tab.is_visible("Apply") and tab.is_disabled("Undo")
}

test "a pasted sheet shows its effect, is one step of Undo, and outlasts a reload" {
  tab = open_page()
  tab.click("Suggest")
  expect tab.is_visible("Do it")
  apply_sheet(
    tab,
    "amber: b1,b2,b3,b4, F1 F2 F3 F4 e4 e3 e2 e1\n\nBlue:\nGREEN : D4 D3 D2 D1 C4 C3 C2 C1 A4 A3 A2 A1",
  )
  expect aisle_order(tab) == "Amber BFE Blue Green DCA"
  expect totals(tab) == ["7 → 0 −7", "494 → 476 m −18"] and not tab.is_visible("Do it")
  expect notice(tab) == "Changed the sheet. 7 fewer crushed, 18 m shorter."
  tab.click("Undo")
  expect text_of_sheet(tab) == original_text and tab.is_disabled("Undo")
  tab.click("Redo")
  tab.reload()
  expect text_of_sheet(tab) == """
    Amber: B1 B2 B3 B4 F1 F2 F3 F4 E4 E3 E2 E1
    Blue:
    Green: D4 D3 D2 D1 C4 C3 C2 C1 A4 A3 A2 A1
    """
}

test "naming one aisle brings it to the top of its new zone" {
  tab = open_page()
  apply_sheet(tab, "Blue: F4 F3 F2 F1")
  expect aisle_order(tab) == "Blue FAB Green CD Amber E"
  expect line_text(tab, "f") == "1.1 Aisle F · Drinks from the far end"
  expect totals(tab) == ["7 → 4 −3", "494 → 644 m +150"]
}

test "naming one bay brings it and its zone to the top" {
  tab = open_page()
  apply_sheet(tab, "Green: C4")
  expect text_of_sheet(tab) == """
    Green: C4 C1 C2 C3 D1 D2 D3 D4
    Blue: A1 A2 A3 A4 B1 B2 B3 B4
    Amber: E1 E2 E3 E4 F1 F2 F3 F4
    """
  expect totals(tab) == ["7 → 7", "494 → 590 m +96"]
  expect line_text(tab, "c1") == "1.1.2 C1 Meringues fragile Crushed by D4"
  expect line_text(tab, "c4") == "1.1.1 C4 Flour heavy"
}

test "a sheet's text leaves her orders, and the order of the bays that it doesn't name" {
  tab = open_page()
  apply_orders(tab, "Deli: A1x2 B1x2\nKiosk: A1 F2")
  reverse_aisle(tab, "a")
  apply_sheet(tab, "Blue: B1 B2 B3 B4")
  expect text_of_sheet(tab).lines()[0] == "Blue: B1 B2 B3 B4 A4 A3 A2 A1"
  expect box_names(tab) == "Deli, Kiosk" and totals(tab) == ["3 → 1 −2", "118 → 118 m"]
}

test "a refused sheet keeps her text, the sheet, Undo and Redo" {
  set_time_limit(120s)
  tab = open_page()
  for button in ["Down", "Undo", "Sheet as text"] { tab.click(button) }
  for (text, start) in [
    ("Blue: A1\n\nGreen: G1", "Line 3: “G1”"),
    ("Blue:\nblue:", "Line 2: Blue zone is given twice"),
    ("Red: A1", "Line 1: “Red”"),
    ("A1 A2", "Line 1: There’s no colon"),
    ("Blue: A1x2", "Line 1: “A1x2”"),
    ("Amber:\nBlue: F4", "Line 2: That would split aisle F"),
    ("", "There are no zones"),
  ] {
    tab.type(sheet_field, text)
    tab.click("Apply")
    expect problem(tab).starts_with("Refused {start}") and tab.value(sheet_field) == text
  }

  tab.click("Cancel")
  expect text_of_sheet(tab) == original_text
  expect tab.is_disabled("Undo") and tab.is_enabled("Redo")
}

test "the same sheet, respelled or cut short, leaves a suggestion and Redo" {
  tab = open_page()
  for button in ["Down", "Undo", "Suggest"] { tab.click(button) }
  apply_sheet(tab, "blue: a1, a2")
  expect tab.is_visible("Do it") and tab.is_enabled("Redo") and tab.is_disabled("Undo")
}

test "a sheet can be dropped, entered and undone by the keys alone" {
  tab = open_page()
  tab.press_in("Sheet as text", "enter")
  tab.type(sheet_field, "Green:")
  tab.press("escape")
  tab.press("enter")
  expect tab.is_focused(sheet_field) and tab.value(sheet_field) == original_text
  tab.type(sheet_field, "Amber:")
  for key in ["tab", "tab", "enter"] { tab.press(key) }
  expect aisle_order(tab) == "Amber EF Blue AB Green CD" and tab.is_focused("Sheet as text")
  tab.press("ctrl+z")
  expect aisle_order(tab) == "Blue AB Green CD Amber EF"
}

// The line that's marked, going by where the mark is drawn. It has to be in view, from its start.
fn marked_line(tab: BrowserTab) -> Int {
  (mark, frame) = (tab.bounding_box(css("mark")), tab.bounding_box(css(".numbered")))
  field = tab.bounding_box(css("textarea"))
  expect frame.y <= mark.y and mark.y + mark.height <= frame.y + frame.height
  expect frame.x <= field.x
  dialog = tab.bounding_box(css("dialog"))
  expect dialog.y <= mark.y and mark.y + mark.height <= dialog.y + dialog.height
  number = ((mark.y - field.y) / mark.height).floor().to_int_clamped(0, 999) + 1
  expect tab.texts(css("mark")) == ["{number}"]
  number
}

test "a refused line is brought into view and marked, in both editors and on a phone" {
  set_time_limit(120s)
  (button, field, text) = each(
    ("Edit orders", orders_field, "{helpers.full_orders(80)}\nOops: G1"),
    ("Sheet as text", sheet_field, "{original_text}{"\n".repeat(78)}Oops: G1{"\n".repeat(50)}"),
  )
  tab = open_page()
  tab.click(button)
  paste_over(tab, field, text)
  for (width, height) in [(1400, 900), (340, 640), (740, 340)] {
    tab.resize(width, height)
    for distance in [-9999.0, 9999.0] {
      tab.scroll_by(css(".numbered"), 9999.0, distance)
      tab.click("Apply")
      expect problem(tab).starts_with("Refused Line 81:") and marked_line(tab) == 81
    }
  }
}

test "the mark goes when her text changes, and follows the next refusal" {
  tab = open_page()
  apply_orders(tab, "Deli: A1\nInn")
  expect marked_line(tab) == 2
  tab.type(orders_field, "\nDeli: A1\nInn")
  expect tab.count(css("mark")) == 0
  tab.click("Apply")
  expect marked_line(tab) == 3
  tab.click("Use the samples")
  expect tab.count(css("mark")) == 0
  tab.type(orders_field, "")
  tab.click("Apply")
  expect problem(tab).starts_with("Refused") and tab.count(css("mark")) == 0
}
