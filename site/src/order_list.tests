import test_tabs { BrowserTab, css, role, wait }
import ./helpers {
  apply_orders, box_names, full_orders, line_text, notice, open_page, reverse_aisle, stack, totals,
}

with test_tabs

const five_orders = "Inn: F1\nDeli: A1x2 B1\nKiosk: A2 B3\nSchool: C2x3 C4\nClub: D1 D4"

fn listed_names(tab: BrowserTab) -> Text { tab.texts(css(".order-list label")).join(", ") }

test "five orders are listed worst first, and the chosen one stays chosen as it moves" {
  tab = open_page()
  apply_orders(tab, five_orders)
  expect listed_names(tab) == "School, Deli, Kiosk, Club, Inn"
  expect tab.texts(css(".order-list b"))
    == ["3", "58 m", "2", "32 m", "1", "50 m", "1", "70 m", "0", "76 m"]
  expect tab.is_checked(role(:radio, "Inn")) and box_names(tab) == "Inn"
  tab.click("School")
  reverse_aisle(tab, "c")
  expect listed_names(tab) == "Deli, Kiosk, Club, Inn, School"
  expect tab.texts(css("tr:last-child .comparison")) == ["3 → 0 −3", "58 → 58 m"]
  expect totals(tab) == ["7 → 4 −3", "286 → 286 m"]
  expect tab.is_checked(role(:radio, "School")) and stack(tab, "School") == "C4 C2 C2 C2"
  expect tab.is_visible("School’s walk")
}

test "the list is one stop for Tab, and the arrows choose in it" {
  tab = open_page()
  apply_orders(tab, five_orders)
  for key in ["tab", "up", "up"] { tab.press(key) }
  expect box_names(tab) == "Kiosk"
  for key in ["tab", "tab"] { tab.press(key) }
  expect tab.is_focused("Walk it")
  tab.press_in(role(:radio, "Kiosk"), "ctrl+z")
  expect listed_names(tab) == "" and tab.is_visible("Corner shop’s walk")
}

test "a finger chooses an order, and walks it" {
  tab = open_page(390, 800, has_touch: true)
  tab.set_frame_rate(10)
  apply_orders(tab, five_orders)
  tab.tap("Deli")
  tab.tap("Walk it")
  wait(1s)
  expect stack(tab, "Deli") == "A1 A1"
}

test "200 full orders are all listed, and all count" {
  set_time_limit(120s)
  tab = open_page()
  apply_orders(tab, full_orders(200))
  expect listed_names(tab) == List.filled_by(200, i => "Order {i + 1}").join(", ")
  expect tab.texts(css(".order-list b")).join("") == "6204 m".repeat(200)
  expect totals(tab) == ["1200 → 1200", "40800 → 40800 m"]
  tab.press_in(role(:radio, "Order 1"), "up")
  expect tab.bounding_box(role(:radio, "Order 200")).overlaps(tab.bounding_box(css(".order-list")))
  expect box_names(tab) == "Order 200" and tab.count(css(".totes > svg")) == 4
  expect line_text(tab, "a1") == "1.1.1 A1 Crackers fragile 200 crushed by B1"
  expect line_text(tab, "e1") == "3.1.1 E1 Light bulbs fragile"
  tab.click("Suggest")
  expect notice(tab).ends_with(" 800 fewer crushed, 2400 m longer.")
  apply_orders(tab, full_orders(201))
  expect tab.has_text(css("#editor-problem"), "Line 201: There are more than 200 orders.")
}
