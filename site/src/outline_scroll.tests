// A moved line comes into view, and the buttons stay where they are.
import random
import test_tabs { css, role }
import ./advice
import ./branches { slug_of, number_of }
import ./changes
import ./helpers {
  aisle_order, apply_orders, bays_shown, first_bays, fold_at_random, line, line_text, open_page,
  random_sheet, reload_with, selected_lines, stored_sheet, totals,
}
import ./order_book
import ./outline_helpers { below, drag, is_in_view, lines_under, shows_just, tree, unfold_above }

with test_tabs

test "in a short window, the sheet scrolls to follow an aisle that's sent far away" {
  tab = open_page()
  tab.resize(each(1280, 390), 640)
  tab.click("To zone")
  tab.click(role(:menuitemradio, "Amber zone"))
  expect tab.bounding_box(line("a")).overlaps(tab.bounding_box(css("[role=tree]")))
}

test "on a phone, an aisle stays in view all the way down and back, and the buttons stay put" {
  set_time_limit(120s)
  (width, height) = each((390, 800), (740, 340))
  tab = open_page(width, height)
  for (button, order, figures) in [
    ("Down", "Blue B Green CD Amber EFA", "7 → 5 −2, 494 → 482 m −12"),
    ("Up", "Blue AB Green CD Amber EF", "7 → 7, 494 → 494 m"),
  ] {
    place = tab.bounding_box(button)
    for _ in 0..7 {
      tab.click(button)
      expect is_in_view(tab, "a", height) and tab.bounding_box(button) == place
    }

    tab.resize(width, 1400)
    expect aisle_order(tab) == order and totals(tab).join(", ") == figures
    tab.resize(width, height)
  }
}

test "on a laptop, a zone's heading is in view after it's moved to the end" {
  tab = open_page(1366, 768)
  tab.click(line("blue"))
  for _ in 0..2 { tab.click("Down") }
  expect line_text(tab, "blue") == "3 Blue zone" and is_in_view(tab, "blue", 768)
}

test "moving a bay that's folded away unfolds its aisle, and no other" {
  tab = open_page()
  tab.click(line("c2"))
  tab.click("Fold the bays away")
  tab.click("Down")
  expect bays_shown(tab) == "C1 C3 C2 C4"
  expect selected_lines(tab) == ["2.1.3"] and is_in_view(tab, "c2", 1400)
}

test "where the window cuts off the outline's end, the page scrolls to show a bay that goes there" {
  tab = open_page(740, 340)
  tab.click(css("[data-rack=f3]"))
  tab.scroll_by(css(".move-bar"), 0.0, -9999.0)
  outline = tab.bounding_box(css("[role=tree]"))
  expect outline.y + outline.height > 340.0
  tab.click("Down")
  expect selected_lines(tab) == ["3.2.4"] and is_in_view(tab, "f3", 340)
}

test "at any width, the buttons stay put when a move leaves nothing crushed, or something again" {
  set_time_limit(120s)
  tab = open_page()
  apply_orders(tab, "Deli: A1 B1")
  for width in [320, 360, 375, 390, 412, 600, 768, 1024, 1366] {
    tab.resize(width, 800)
    tab.scroll_by(css(".move-bar"), 0.0, -9999.0)
    place = tab.bounding_box("Down")
    for button in ["Down", "Up"] {
      tab.click(button)
      expect tab.is_visible("Nothing crushed") == (button == "Down")
      expect tab.bounding_box("Down") == place
    }
  }
}

test "Undo and Redo don't scroll back to a bay that was dragged earlier" {
  tab = open_page(1366, 768)
  drag(tab, "a1", below, "a2")
  tab.scroll_by(tree, 0.0, 9999.0)
  tab.click(line("f"))
  for (button, bays) in [("Undo", "A1 A2 A3 A4"), ("Redo", "A2 A1 A3 A4")] {
    tab.click(button)
    expect is_in_view(tab, "f", 768) and first_bays(tab) == bays
  }
}

test "whichever button moves a branch, its line comes into view, and no other fold or button moves" {
  set_time_limit(120s)
  (width, height) = each((390, 800), (1366, 768))
  tab = open_page()
  for round, button in ["Up", "Down", "Up", "Down", "Reverse", "To zone", "Do it"] {
    seed = u64(width + round)
    var dice = random.new(seed)
    sheet = random_sheet(seed)
    reload_with(tab, sheet)
    movers = lines_under(sheet, none, []).filter(branch => match button {
      "Up" => changes.step(sheet, branch, :up) is not none
      "Down" => changes.step(sheet, branch, :down) is not none
      else => branch is :aisle(_)
    })

    var moved = movers[dice.below(movers.size)]
    tab.click(line(slug_of(moved)))
    var folded = fold_at_random(tab, seed)
    tab.resize(width, height)
    tab.scroll_by(tree, 0.0, F64(dice.below(3) * 100))
    if button == "Do it" { tab.click("Suggest") }
    tab.hover(button)
    place = tab.bounding_box("Up")
    tab.click(button)
    if button == "To zone" {
      tab.click(css("[role=menuitemradio]:nth-child(1 of [aria-checked=false])"))
    }

    if button == "Do it" {
      moved = match (advice.best_change(sheet, order_book.samples)
          else panic("it can do better")).change {
        :move(move) => move.branch
        :reverse(aisle) => :aisle(aisle)
      }
    }

    after = stored_sheet(tab)
    expect after != sheet and is_in_view(tab, slug_of(moved), height)
    expect selected_lines(tab) == [number_of(after, moved)] and tab.bounding_box("Up").y == place.y
    tab.resize(1400, 1400)
    unfold_above(edit folded, after, moved)
    expect shows_just(tab, after, folded)
  }
}
