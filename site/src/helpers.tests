import json
import random
import test_tabs { BrowserTab, css, open_blank_tab }
import ./branches
import ./changes { Change }
import ./floor { Aisle, Bay }
import ./order_book { OrderBook }
import ./sheet { Branch, Saved, Sheet, Zone }

// Any sheet can come of this, even one whose aisles are all in one zone.
pub fn random_sheet(seed: u64) -> Sheet {
  var dice = random.new(seed)
  var saved = Saved { ..Sheet.original().saved(), zone_aisles: [[], [], []] }
  zones_in_use = 1 + dice.below(Zone.all.size)
  for aisle in Aisle.all { saved.zone_aisles[dice.below(zones_in_use)].push(aisle) }
  dice.shuffle(edit saved.zones)
  dice.shuffle(edit saved.zone_aisles)
  for edit aisles in saved.zone_aisles { dice.shuffle(edit aisles) }
  for edit bays in saved.aisle_bays { dice.shuffle(edit bays) }
  Sheet.restore(saved) else panic("a shuffled sheet keeps the rules")
}

// The original sheet after these changes, less any that are refused.
pub fn sheet_after(steps: [Change]) -> Sheet {
  var sheet = Sheet.original()
  for change in steps {
    sheet = changes.applied(sheet, change) catch _ { continue }
  }

  sheet
}

// The orders are of every size, and draw on few enough bays that some repeat.
pub fn random_book(seed: u64, size: Size) -> OrderBook {
  var dice = random.new(seed)
  var text = ""
  for number in 1..=size {
    bays = List.filled_by(1 + dice.below(24), _ => Bay.all[dice.below(24)])
    text += "\nOrder {number}:"
    for _ in 0..=dice.below(24) { text += " {bays[dice.below(bays.size)].code()}" }
  }

  order_book.parse(text)
}

// The text of so many orders, each with all 24 bays once.
pub fn full_orders(size: Size) -> Text {
  bays = Bay.all.map(bay => bay.code()).join(" ")
  List.filled_by(size, i => "Order {i + 1}: {bays}").join("\n")
}

// The outline only draws the rows near the screen, so the usual window is tall enough for all.
pub fn open_page(
  width: Int = 1400,
  height: Int = 1400,
  has_touch: Bool = false,
  is_animated: Bool = false,
) -> BrowserTab {
  tab = open_blank_tab()
  if has_touch { tab.add_touch_screen() }
  tab.resize(width, height)
  tab.set_reduced_motion(not is_animated)
  tab.visit("/")
  tab
}

pub fn line(id: Str) -> Text { css("[data-branch={id}]") }

pub fn row(id: Str) -> Text { css("[role=treeitem]:has([data-branch={id}])") }

pub fn line_text(tab: BrowserTab, id: Str) -> Text { tab.texts(line(id)).join("|") }

// The sheet in brief, such as "Blue AB Green CD Amber EF".
pub fn aisle_order(tab: BrowserTab) -> Text {
  names = tab.texts(css(".line .zone-name, .line b")).map(text => {
    if text.starts_with("Aisle ") { Text(text[6..7]) } else { " {text.cut(' ').0} " }
  })

  names.join("").words().list().join(" ")
}

pub fn first_bays(tab: BrowserTab) -> Text { tab.texts(css(".line .bay-code"))[..4].join(" ") }

pub fn bays_shown(tab: BrowserTab) -> Text { tab.texts(css(".line .bay-code")).join(" ") }

pub fn selected_lines(tab: BrowserTab) -> List<Text> {
  tab.texts(css("[role=treeitem][aria-selected=true] .line-number"))
}

pub fn notice(tab: BrowserTab) -> Text { tab.texts(css(".notice")).join("|") }

pub fn reverse_aisle(tab: BrowserTab, id: Str) {
  tab.click(line(id))
  tab.click("Reverse")
}

pub const orders_field = "Orders, one to a line"
pub const sheet_field = "Zones, one to a line"

// Replaces all the text of the editor that has just been opened.
pub fn paste_over(tab: BrowserTab, field: Str, text: Str) {
  tab.press("ctrl+a")
  tab.paste(field, text)
}

fn apply_text(tab: BrowserTab, button: Str, field: Str, text: Str) {
  tab.click(button)
  paste_over(tab, field, text)
  tab.click("Apply")
}

pub fn apply_orders(tab: BrowserTab, text: Str) {
  apply_text(tab, "Edit orders", orders_field, text)
}

pub fn apply_sheet(tab: BrowserTab, text: Str) {
  apply_text(tab, "Sheet as text", sheet_field, text)
}

// Saves the sheet as another tab would.
pub fn store_sheet(tab: BrowserTab, sheet: Sheet, is_heard: Bool = true) {
  tab.store(:local, "sheet", json.encode(sheet.saved()), is_heard: is_heard)
}

pub fn reload_with(tab: BrowserTab, sheet: Sheet) {
  store_sheet(tab, sheet)
  tab.reload()
}

pub fn stored_sheet(tab: BrowserTab) -> Sheet {
  text = tab.stored(:local, "sheet") else return Sheet.original()
  Sheet.restore(json.decode<Saved>(text)) else panic("what's saved breaks a rule")
}

pub fn box_names(tab: BrowserTab) -> Text { tab.texts(css(".order h2")).join(", ") }

// Folds about half of the aisles, and then about half of the zones, and returns those.
pub fn fold_at_random(tab: BrowserTab, seed: u64) -> ignorable List<Branch> {
  var dice = random.new(seed), folded = List<Branch>()
  for branch in Aisle.all.map(aisle => Branch.aisle(aisle))
      + Zone.all.map(zone => Branch.zone(zone)) {
    if dice.below(2) != 0 { continue }
    fold(tab, branches.slug_of(branch))
    folded.push(branch)
  }

  folded
}

pub fn fold(tab: BrowserTab, id: Str) {
  tab.click(css("[role=treeitem]:has([data-branch={id}]) .tree-arrow"))
}

pub fn totals(tab: BrowserTab) -> List<Text> { tab.texts(css(".totals dd")) }

// The bays in an order's totes, with a bar between one tote and the next.
pub fn stack(tab: BrowserTab, order: Str) -> Text {
  totes = "[aria-label='{order}'] .totes > svg"
  List.filled_by(tab.count(css(totes)), i => layers(tab, "{totes}:nth-child({i + 1})")).join(" | ")
}

// The bays in a tote from the bottom up, going by where their cases are really drawn.
fn layers(tab: BrowserTab, tote: Str) -> Text {
  labels = css("{tote} .tag text")
  texts = tab.texts(labels)
  if texts.is_empty() { return "" }
  boxes = tab.bounding_boxes(labels)
  levels = List.filled_by(texts.size, i => i).sorted_by(i => -boxes[i].y.to_int_clamped(0, 9999))
  levels.map(i => Text(texts[i][..2])).join(" ")
}
