import test_tabs { css, wait }
import ./helpers { aisle_order, notice, open_page, random_book, reverse_aisle, sheet_after, totals }

test "no change beats the advice, which does what it says" (
  earlier: [Change; 12],
  rivals: [Change; 20],
  seed: u64?,
) {
  sheet = sheet_after(earlier)
  book = if seed is some(drawn) { random_book(drawn, 3) } else { order_book.samples }
  advice = best_change(sheet, book)
  if advice is some(found) { expect changes.applied(sheet, found.change) == found.after }
  best_score = score(advice?.after else sheet, book)
  for rival in rivals {
    after = changes.applied(sheet, rival) catch _ { continue }
    expect not is_better(score(after, book), best_score)
  }
}

test "a suggestion changes nothing until it's taken, and lapses with the next change"
    with test_tabs {
  tab = open_page()
  tab.click("Suggest")
  expect notice(tab) == "Try moving Green zone to line 3. 3 fewer crushed, 36 m longer."
  expect aisle_order(tab) == "Blue AB Green CD Amber EF"
  tab.click("Do it")
  expect aisle_order(tab) == "Blue AB Amber EF Green CD"
  expect totals(tab) == ["7 → 4 −3", "494 → 530 m +36"]
  tab.click("Suggest")
  tab.click("Undo")
  expect not tab.is_visible("Do it")
}

test "a suggestion lapses when another tab changes the sheet" with test_tabs {
  tab = open_page()
  tab.click("Suggest")
  expect tab.is_visible("Do it")
  open_page().click("Down")
  wait(1s)
  expect not tab.is_visible("Do it")
}

test "following the suggestions clears every stamp and shortens the walk" with test_tabs {
  tab = open_page()
  for _ in 0..8 {
    tab.click("Suggest")
    tab.click("Do it")
  }

  expect totals(tab) == ["7 → 0 −7", "494 → 476 m −18"] and tab.count(css(".line .stamp")) == 0
  expect tab.has_text(css(".goal"), "And the walk is 18 m shorter than before.")
  tab.click("Suggest")
  expect notice(tab).starts_with("No single move improves this sheet")
  reverse_aisle(tab, "b")
  reverse_aisle(tab, "a")
  expect tab.has_text(
    css(".goal"),
    "can you also make the walk shorter than it was? It can be done.",
  )
}
