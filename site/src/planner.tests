import json
import random
import test_tabs { BrowserTab, css, wait }
import ./branches
import ./floor { Aisle, Bay }
import ./helpers {
  aisle_order, box_names, first_bays, line, notice, open_page, orders_field, random_sheet,
  reverse_aisle, sheet_field, store_sheet, stored_sheet, totals,
}
import ./order_book { samples }
import ./sheet { Zone }

with test_tabs

const original_order = "Blue AB Green CD Amber EF"
const swapped_order = "Blue BA Green CD Amber EF"

test "changes are undone and redone, by the buttons or the keys" {
  tab = open_page()
  tab.click("Down")
  tab.click("Undo")
  expect aisle_order(tab) == original_order and tab.is_disabled("Undo")
  expect notice(tab) == "Undone. Same number crushed, 36 m shorter."
  tab.press("ctrl+shift+z")
  expect aisle_order(tab) == swapped_order and tab.is_disabled("Redo")
  tab.press("ctrl+z")
  tab.press("ctrl+z")
  expect aisle_order(tab) == original_order
  tab.click("Redo")
  expect aisle_order(tab) == swapped_order
}

test "a refused move leaves nothing to undo" {
  tab = open_page()
  tab.click(line("a1"))
  tab.press("alt+shift+left")
  expect notice(tab).starts_with("Refused") and tab.is_disabled("Undo")
}

test "starting over can be undone" {
  tab = open_page()
  tab.click("Down")
  tab.click("Start over")
  expect aisle_order(tab) == original_order and tab.is_disabled("Start over")
  tab.press("enter")
  tab.click("Undo")
  expect aisle_order(tab) == swapped_order
}

test "the sheet outlasts a reload, and is still compared with the original" {
  tab = open_page()
  tab.click("Down")
  tab.reload()
  expect aisle_order(tab) == swapped_order and totals(tab) == ["7 → 7", "494 → 530 m +36"]
}

test "a change in another tab shows here, and can't be undone from here" {
  tab = open_page()
  tab.click("Reverse")
  open_page().click("Down")
  wait(1s)
  expect aisle_order(tab) == swapped_order and tab.is_disabled("Undo")
}

test "a sheet that's erased from the storage gives way to the original" {
  tab = open_page()
  tab.click("Down")
  tab.store(:local, "sheet", none)
  wait(1s)
  expect aisle_order(tab) == original_order and tab.is_disabled("Undo")
}

// A tab that's frozen in the background doesn't hear what the others save.
fn save_unheard(tab: BrowserTab, sheet: Sheet) {
  tab.hide()
  store_sheet(tab, sheet, is_heard: false)
  tab.show()
}

test "a tab that slept through another's work doesn't save over it" {
  tab = open_page()
  save_unheard(tab, random_sheet(1))
  tab.click("Reverse")
  expect stored_sheet(tab) == random_sheet(1)
}

test "whichever control is used in a tab that's behind, it catches up and changes nothing" {
  set_time_limit(120s)
  control = each("Down", "Reverse", "Do it", "Undo", "Redo", "Start over")
  theirs = random_sheet(2)
  tab = open_page()
  for button in ["Down", "Down", "Undo", "Suggest"] { tab.click(button) }
  save_unheard(tab, theirs)
  tab.click(control)
  expect stored_sheet(tab) == theirs
  expect tab.texts(css(".line .bay-code")) == theirs.route().map(bay => bay.code())
  expect notice(tab) == "The sheet was changed in another tab."
  expect tab.is_disabled("Undo") and tab.is_disabled("Redo")

  // The next change builds on the other tab's work.
  tab.click("Reverse")
  expect stored_sheet(tab) == changes.applied(theirs, :reverse(:a))
}

test "a saved sheet that can't be used is set aside, and the page says so" {
  set_time_limit(120s)
  (good, bad) = each(
    (`"a1"`, `"b1"`),
    (`"a1"`, `"a2"`),
    (`"c",`, ""),
    (`"green"`, `"blue"`),
    (`"a1"`, `"a9"`),
    (`}`, ""),
  )
  tab = open_page()
  tab.click("Reverse")
  text = tab.stored(:local, "sheet") else panic("nothing was saved")
  tab.store(:local, "sheet", text.replace(good, bad))
  tab.reload()
  expect aisle_order(tab) == original_order and first_bays(tab) == "A1 A2 A3 A4"
  expect notice(tab) == "The saved sheet couldn’t be read."
  tab.click("Down")
  expect tab.stored(:local, "sheet.unread") == text.replace(good, bad)
  tab.reload()
  expect aisle_order(tab) == swapped_order and notice(tab).starts_with("Drag a zone")
}

test "a saved sheet that lacks a bay isn't wiped out by the next change" {
  text = json.encode(random_sheet(1).saved()).replace(`"a1",`, "")
  tab = open_page()
  tab.store(:local, "sheet", text)
  tab.reload()
  tab.click("Reverse")
  expect tab.stored(:local, "sheet.unread") == text
}

test "an open tab keeps its sheet and its Undo when what's saved is damaged" {
  tab = open_page()
  tab.click("Down")
  tab.click("Down")
  text = json.encode(random_sheet(1).saved()).replace(`"a1"`, `"a2"`)
  tab.store(:local, "sheet", text, is_heard: each(true, false))
  wait(1s)
  tab.click("Undo")
  expect aisle_order(tab) == swapped_order and tab.stored(:local, "sheet.unread") == text
}

test "editing goes on when nothing can be saved" {
  tab = open_page()
  tab.set_storage_full(true)
  tab.click("Down")
  tab.click("Down")
  tab.click("Undo")
  expect aisle_order(tab) == swapped_order
}

fn stored_book(tab: BrowserTab) -> OrderBook {
  json.decode<OrderBook>(tab.stored(:local, "orders") else return samples)
}

test "a sheet that was saved before there were orders opens with the samples" {
  tab = open_page()
  tab.store(
    :local,
    "sheet",
    `{"zones":["blue","green","amber"],"zone_aisles":[["b","a"],["c","d"],["e","f"]],`
      + `"aisle_bays":[["a1","a2","a3","a4"],["b1","b2","b3","b4"],["c1","c2","c3","c4"],`
      + `["d1","d2","d3","d4"],["e1","e2","e3","e4"],["f1","f2","f3","f4"]]}`,
  )
  tab.reload()
  expect aisle_order(tab) == swapped_order and totals(tab) == ["7 → 7", "494 → 530 m +36"]
  expect notice(tab).starts_with("Drag a zone")
}

test "orders that were saved with tabs in their names still open" {
  tab = open_page()
  saved = json.encode(order_book.parse("Deli One: A1\nDeli_One: B1")).replace("_", `\t`)
  tab.store(:local, "orders", saved)
  tab.reload()
  expect tab.count(css(".order")) == 2 and notice(tab).starts_with("Drag a zone")
  tab.click("Edit orders")
  expect tab.value(orders_field) == "Deli One: A1\nDeli\tOne: B1"
  tab.click("Apply")
  expect tab.has_text(css("#editor-problem"), "Line 2: There’s already")
  expect tab.stored(:local, "orders") == saved
}

test "another tab's orders show here, and clear Undo and the suggestion" {
  tab = open_page()
  for button in ["Down", "Suggest", "Edit orders"] { tab.click(button) }
  helpers.apply_orders(open_page(), "Inn: F1")
  wait(1s)
  expect tab.has_text(css("#editor-problem"), "The orders were changed in another tab.")
  expect tab.value(orders_field) == order_book.write(samples)
  tab.click("Cancel")
  expect box_names(tab) == "Inn" and aisle_order(tab) == swapped_order
  expect tab.is_disabled("Undo") and tab.is_visible("Suggest")
}

test "a tab that slept through another's orders catches up, and changes nothing" {
  set_time_limit(120s)
  theirs = order_book.parse("Inn: F1")
  tab = open_page()
  tab.click("Down")
  helpers.apply_orders(tab, "Deli: A1 F2")
  tab.click("Suggest")
  tab.store(:local, "orders", json.encode(theirs), is_heard: false)
  tab.click(each("Do it", "Undo", "Start over"))
  expect stored_book(tab) == theirs and box_names(tab) == "Inn"
  expect aisle_order(tab) == swapped_order and tab.is_disabled("Undo")
  expect notice(tab) == "The orders were changed in another tab."
}

test "Apply in a tab that's behind says so, and keeps her text for a second press" {
  set_time_limit(120s)
  inn = order_book.parse("Inn: F1")
  (sheet, orders) =
    each((random_sheet(2), samples), (Sheet.original(), inn), (random_sheet(2), inn))
  tab = open_page()
  save_unheard(tab, sheet)
  tab.store(:local, "orders", json.encode(orders), is_heard: false)
  helpers.apply_orders(tab, "Deli: a1")
  expect stored_sheet(tab) == sheet and stored_book(tab) == orders
  expect tab.has_text(css("#editor-problem"), "changed in another tab. Press Apply")
  expect tab.value(orders_field) == "Deli: a1"
  tab.click("Apply")
  expect stored_sheet(tab) == sheet and box_names(tab) == "Deli"
  tab.click("Undo")
  expect stored_sheet(tab) == sheet and stored_book(tab) == orders
}

test "a sheet's text in a tab that's behind waits for a second press, and builds on their work" {
  set_time_limit(120s)
  (sheet, orders, warning) = each(
    (random_sheet(2), samples, "The sheet was changed in another tab. Press Apply"),
    (
      Sheet.original(),
      order_book.parse("Inn: F1"),
      "The orders were changed in another tab. Press Apply",
    ),
  )
  text = "Amber: A4 A3 A2 A1"
  tab = open_page()
  tab.click("Sheet as text")
  tab.type(sheet_field, text)
  is_heard = each(true, false)
  store_sheet(tab, sheet, is_heard: is_heard)
  tab.store(:local, "orders", json.encode(orders), is_heard: is_heard)
  if is_heard { wait(1s) } else { tab.click("Apply") }
  expect stored_sheet(tab) == sheet and tab.value(sheet_field) == text
  expect tab.has_text(css("#editor-problem"), warning)
  tab.click("Apply")
  expect stored_sheet(tab) == sheet_text.applied(sheet, text) and stored_book(tab) == orders
  tab.click("Undo")
  expect stored_sheet(tab) == sheet and tab.is_disabled("Undo")
}

test "damaged orders are set aside, and don't cost a good sheet" {
  set_time_limit(120s)
  tab = open_page()
  tab.click("Down")
  for (good, bad) in [
    ("Inn", "Deli"), ("Inn", ""), ("Inn", "In:n"), ("Inn", " Inn"), ("Inn", `I\nn`),
    ("[20,", "[24,"), ("[20,", "[-1,"), ("[20,", "["), ("[7,", "[0,"), (`]}]}`, ""),
  ] {
    text = json.encode(order_book.parse("Deli: A1x20 B1\nInn: A1x7")).replace(good, bad)
    tab.store(:local, "orders", text)
    tab.reload()
    expect aisle_order(tab) == swapped_order and totals(tab) == ["7 → 7", "494 → 530 m +36"]
    expect notice(tab) == "The saved orders couldn’t be read."
  }

  tab.store(:local, "orders", `{"orders":[]}`)
  tab.reload()
  tab.click("Reverse")
  expect tab.stored(:local, "orders") == `{"orders":[]}`
  helpers.apply_orders(tab, "Inn: F1")
  expect tab.stored(:local, "orders.unread") == `{"orders":[]}`
}

test "a damaged sheet doesn't cost good orders" {
  tab = open_page()
  helpers.apply_orders(tab, "Inn: F1")
  tab.store(:local, "sheet", "?")
  tab.reload()
  expect box_names(tab) == "Inn" and notice(tab) == "The saved sheet couldn’t be read."
}

test "when both saves are damaged, a move sets aside only the sheet's" {
  tab = open_page()
  for key in ["sheet", "orders"] { tab.store(:local, key, "?") }
  tab.reload()
  expect notice(tab) == "The saved sheet couldn’t be read. The saved orders couldn’t be read."
  tab.click("Down")
  tab.reload()
  expect aisle_order(tab) == swapped_order and totals(tab) == ["7 → 7", "494 → 530 m +36"]
  expect notice(tab) == "The saved orders couldn’t be read."
  expect tab.stored(:local, "sheet.unread") == "?"
  expect tab.stored(:local, "orders") == "?" and tab.stored(:local, "orders.unread") is none
}

type Step =
  | reverse(Aisle)
  | apply(Text)
  | paste(Sheet)
  | down(Branch)
  | leave_aisle(Bay)
  | undo
  | redo
  | start_over

fn take_step(tab: BrowserTab, step: Step) {
  match step {
    :reverse(aisle) => reverse_aisle(tab, aisle.name)
    :apply(text) => helpers.apply_orders(tab, text)
    :paste(sheet) => helpers.apply_sheet(tab, sheet_text.write(sheet))
    :down(branch) => {
      tab.click(line(branches.slug_of(branch)))
      if tab.is_enabled("Down") { tab.click("Down") }
    }
    :leave_aisle(bay) => {
      tab.click(line(bay.name))
      tab.press("alt+shift+left")
    }
    :undo => tab.press_in("Suggest", "ctrl+z")
    :redo => tab.press_in("Suggest", "ctrl+y")
    :start_over => if tab.is_enabled("Start over") { tab.click("Start over") }
  }
}

// Checks the page after each step against a plain list of the sheets and orders so far.
fn check_history(steps: [Step]) {
  tab = open_page()
  var versions: List<(Sheet, OrderBook)> = [(Sheet.original(), samples)], at = 0
  for step in steps {
    take_step(tab, step)
    (sheet, orders) = (stored_sheet(tab), stored_book(tab))
    stored = (sheet, orders)
    if step is :apply(text) { expect stored == (versions[at].0, order_book.parse(text)) }
    if step is :paste(pasted) { expect sheet == pasted }
    if step is not (:apply(_) | :undo | :redo) { expect orders == versions[at].1 }
    match step {
      :undo => at = max(at - 1, 0)
      :redo => at = min(at + 1, versions.size - 1)
      :leave_aisle(_) => {}
      else => if stored != versions[at] {
        at += 1
        versions.truncate(at)
        versions.push(stored)
      }
    }

    expect stored == versions[at]
    expect tab.texts(css(".line .bay-code")) == sheet.route().map(bay => bay.code())
    expect box_names(tab) == orders.orders.map(order => order.name).join(", ")
    expect tab.is_enabled("Undo") == (at > 0)
    expect tab.is_enabled("Redo") == (at < versions.size - 1)
  }
}

test "a change or a fresh start after Undo drops what could be redone" {
  set_time_limit(120s)
  next = each(Step.reverse(:c), Step.start_over)
  check_history([:reverse(:a), :reverse(:b), :undo, next, :redo, :undo, :undo, :redo, :redo])
}

test "pasted sheets take their turns in Undo with moves and orders" {
  set_time_limit(120s)
  (monday, tuesday) = (Step.paste(random_sheet(1)), Step.paste(random_sheet(2)))
  check_history([
    monday,
    monday,
    :apply("Inn: F1"),
    tuesday,
    :reverse(:a),
    :undo,
    tuesday,
    :redo,
    :undo,
    :undo,
    :undo,
    tuesday,
    :redo,
    :undo,
    :undo,
  ])
}

// The outline needs Chromium, where a few long sessions cost far less than many short ones.
test "Undo, Redo and what's saved agree with a plain list of sheets" {
  set_time_limit(120s)
  var steps: List<Step> = Zone.all.flat_map(zone => [Step.down(:zone(zone)), :start_over])
  for aisle in Aisle.all {
    bay = aisle.bays()[Int(aisle) % 4]
    steps += [:reverse(aisle), :down(:aisle(aisle)), :down(:bay(bay)), :leave_aisle(bay)]
    steps += [:undo, :undo, :undo, :redo, :redo]
  }

  for text in ["Inn: F1", "Inn: f1", "Deli: A1x2 B1\nInn: F1"] { steps.push(:apply(text)) }
  var dice = random.new(each(1, 2, 3))
  dice.shuffle(edit steps)
  check_history(steps)
}
