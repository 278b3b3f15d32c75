import test_tabs { BrowserTab, css, wait }
import ./helpers { apply_orders, open_page, stack }

with test_tabs

fn start_walking() -> BrowserTab {
  tab = open_page()
  tab.set_frame_rate(10)
  tab.click("Walk it")
  tab
}

test "the crackers are whole until the tins arrive" {
  tab = start_walking()
  crushed = css("[aria-label='Corner shop'] .crushed text")
  expect stack(tab, "Corner shop") == ""

  // At 14 m a second, A4 is reached after 1.2 s, and B1 after 2.6 s.
  wait(2s)
  expect stack(tab, "Corner shop") == "A1 A4" and tab.texts(crushed) == []
  wait(700ms)
  expect stack(tab, "Corner shop") == "A1 A4 B1" and tab.texts(crushed) == ["A1 Crackers"]

  // That makes 37.8 m, which is 3.8 m up aisle B.
  expect tab.attribute(css(".picker"), "transform") == "translate(280.0 236.0)"
  wait(8s)
  expect stack(tab, "Corner shop") == "A1 A4 B1 B4 D3 F2" and tab.is_visible("Walk it")
}

test "stopping halfway shows the full tote again" {
  tab = start_walking()
  wait(2s)
  tab.click("Stop")
  expect stack(tab, "Corner shop") == "A1 A4 B1 B4 D3 F2" and tab.count(css(".picker")) == 0
}

test "the picker starts again from the dock if the route or the order changes" {
  tab = start_walking()
  wait(2s)
  tab.click("Reverse")
  expect stack(tab, "Corner shop") == ""
  wait(1500ms)
  expect stack(tab, "Corner shop") == "A4"
  tab.click("Village hall")
  expect stack(tab, "Village hall") == "" and stack(tab, "Corner shop") == "A4 A1 B1 B4 D3 F2"
}

test "an order's totes fill in turn" {
  tab = open_page()
  tab.set_frame_rate(10)
  apply_orders(tab, "School: A1x4 A3x4 B1")
  tab.click("Walk it")

  // A1 is reached after 0.6 s, A3 after 1 s, and B1 after 2.1 s.
  wait(850ms)
  expect stack(tab, "School") == "A1 A1 A1 A1 | "
  wait(700ms)
  expect stack(tab, "School") == "A1 A1 A1 A1 A3 A3 | A3 A3"
  wait(1s)
  expect stack(tab, "School") == "A1 A1 A1 A1 A3 A3 | A3 A3 B1"
}
