import test_tabs { BrowserTab, css }
import ./helpers { first_bays, open_page, reverse_aisle }

with test_tabs

// The corners of a drawn walk, in metres.
fn drawn_walk(tab: BrowserTab, selector: Str) -> Text {
  points = tab.attribute(css(selector), "points") else panic("the walk isn't drawn")
  var corners = List<Text>()
  for point in points.words() {
    numbers = point.split(',').list().filter_map(part => part.to_int())
    corner = "{(numbers[0] - 40) / 20},{(312 - numbers[1]) / 20}"
    if corners.last() != corner { corners.push(corner) }
  }

  corners.join(" ")
}

test "the plan draws the walk as it was and as it is" {
  tab = open_page()
  reverse_aisle(tab, "b")
  expect drawn_walk(tab, ".walk-before")
    == "0,0 6,0 6,2 6,11 6,0 12,0 12,2 12,11 12,13 24,13 24,8 24,0 36,0 36,5 36,0 0,0"
  expect drawn_walk(tab, ".walk-now")
    == "0,0 6,0 6,2 6,11 6,13 12,13 12,11 12,2 12,0 24,0 24,8 24,0 36,0 36,5 36,0 0,0"
  expect tab.texts(css(".key")) == ["Before, 130 m", "Now, 124 m"]
  expect tab.texts(css("[data-stop=b4]")) == ["3"] and tab.texts(css(".stop.crushed")) == ["1"]
  expect tab.bounding_box(css("[data-stop=b4]")).overlaps(tab.bounding_box(css("[data-rack=b4]")))
}

test "choosing a tote shows its walk" {
  tab = open_page()
  tab.click("Mill bakery")
  expect tab.is_visible("Mill bakery’s walk")
  expect tab.texts(css(".key")) == ["Before, 106 m", "Now, 106 m"]
  expect tab.texts(css(".wanted .code")) == ["C1", "C3", "C4", "D4", "E3", "F1"]
}

test "an aisle that changes zone is repainted, and no rack moves" {
  tab = open_page()
  before = tab.bounding_boxes(css(".rack"))
  tab.click("Down")
  tab.click("Down")
  tab.click("Reverse")
  expect tab.texts(css(".sign.zone-green")) == ["A · Snacks", "C · Baking", "D · Fresh"]
  expect tab.bounding_boxes(css(".rack")) == before
}

test "a click on a rack selects its bay on the sheet" {
  tab = open_page()
  tab.click(css("[data-rack=a3]"))
  expect tab.texts(css(".rack.selected .code")) == ["A3"]
  tab.click("Up")
  expect first_bays(tab) == "A1 A3 A2 A4"
}
