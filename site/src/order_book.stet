// The orders that a sheet is tried on, and their text, as in "Corner shop: A1 A4 B1x3".
import json { Json }
import unicode
import ./floor { Bay }
import ./text_lines { explain_unknown_bay, is_blank }

pub const max_orders = 200
pub const max_cases = 24
const max_name_length = 30

pub type Count = Int where 0 <= it <= max_cases

// `counts` has the number of cases for each of `Bay.all`, so an order has only one form.
pub type Order { pub readonly name: Text, pub readonly counts: [Count; 24] }
  claim is_name(@name)
  claim 1 <= @counts.sum() <= max_cases

pub Order is Json

pub fn Order.cases_of(self, bay: Bay) -> Count { @counts[Int(bay)] }

// A name with a colon or a line break couldn't be opened as text and applied again. A tab is
// allowed, since orders that were saved with one have to open.
fn is_name(text: Str) -> Bool {
  1 <= unicode.grapheme_count(text) <= max_name_length
    and unicode.trim(text) == text
    and not (text.has(':') or text.has('\n'))
}

// The orders, as they were entered. A saved book is checked against all these claims as it's read.
pub type OrderBook { pub readonly orders: List<Order> }
  claim 1 <= @orders.size <= max_orders
  // allow(slow-guard): the claim above keeps the list short.
  claim every later in 0..@orders.size {
    every earlier in 0..later { @orders[earlier].name != @orders[later].name }
  }

pub OrderBook is Json

const samples_text = """
  Corner shop: A1 A4 B1 B4 D3 F2
  Station café: A3 B2 C2 D1 D2 F4
  Mill bakery: C1 C3 C4 D4 E3 F1
  Village hall: A2 B3 E1 E2 E4 F3
  """

pub const samples = parse(samples_text) catch _ { panic("the samples keep the rules") }

// Every bay is in some sample, so that each row of the sheet bears on a tote.
expect Bay.all.all(bay => samples.orders.sum(order => order.cases_of(bay)) == 1)

type Fault =
  | no_colon
  | no_name
  | long_name
  | repeated_name(Text)
  | unknown_bay(Text)
  | bad_count(Text)
  | no_cases
  | too_many_cases
  | too_many_orders

// Fails with BadText.
pub fn parse(text: Str) -> OrderBook {
  // The orders are taken whole: each line that isn't blank gives one, in turn.
  spec entered = text.lines().filter(line => not is_blank(line))
  claim if succeeds { are_read_from(result.orders, entered) }

  // No name has a tab, which would look like a space.
  claim if succeeds {
    every order in result.orders { not order.name.has('\t') }
  }

  (orders, _) =
    text_lines.read(text, parse_next, explain, "There are no orders. Enter at least one.")
  OrderBook { orders }
}

spec fn are_read_from(orders: [Order], lines: [Str]) -> Bool {
  orders.size == lines.size
    and every i in 0..lines.size { parse_line(lines[i]) returns order and orders[i] == order }
}

fn parse_next(earlier: [Order], line: Str) -> Order {
  if earlier.size >= max_orders { fail Fault.too_many_orders }
  order = parse_line(line)
  if earlier.any(other => other.name == order.name) { fail Fault.repeated_name(order.name) }
  order
}

fn parse_line(line: Str) -> Order {
  (heading, words) = text_lines.split(line) else fail Fault.no_colon
  name = heading.replace("\t", " ")
  if name.is_empty() { fail Fault.no_name }

  // It's trimmed, and has no colon or line break, so only its length can still be wrong.
  if not is_name(name) { fail Fault.long_name }

  var counts: [Count; 24] = [0; 24]
  for word in words {
    (bay, count) = parse_word(word)
    counts[Int(bay)] = Count.of(counts[Int(bay)] + count) else fail Fault.too_many_cases
  }

  if counts.sum() < 1 { fail Fault.no_cases }
  if counts.sum() > max_cases { fail Fault.too_many_cases }
  Order { name, counts }
}

// Reads a word such as "B1" or "b1x3".
fn parse_word(word: Str) -> (Bay, Count) {
  lowered = word.lower_ascii()
  (code, times) = lowered.cut('x')
  bay = Bay.from_name(code) else fail Fault.unknown_bay(word)
  digits = times else return (bay, 1)
  is_count = digits.bytes.all(byte => byte.is_digit()) and digits.bytes.any(byte => byte != '0')
  if not is_count { fail Fault.bad_count(word) }
  count = digits.parse_digits(10) else fail Fault.too_many_cases
  (bay, Count.of(count) else fail Fault.too_many_cases)
}

pub fn write(book: OrderBook) -> Text { book.orders.map(order => write_line(order)).join("\n") }

fn write_line(order: Order) -> Text {
  var line = "{order.name}:"
  for bay in Bay.all {
    count = order.cases_of(bay)
    if count > 0 { line += " {bay.code()}" }
    if count > 1 { line += "x{count}" }
  }

  line
}

fn explain(fault: Fault) -> Text {
  match fault {
    :no_colon => "There’s no colon. Write a name, a colon, and then the bays."
    :no_name => "There’s no name before the colon."
    :long_name => "The name has more than {max_name_length} characters."
    :repeated_name(name) => "There’s already an order named “{name}”."
    :unknown_bay(word) => explain_unknown_bay(word)
    :bad_count(word) => "“{word}” needs a whole number after the x, from 1 up."
    :no_cases => "There are no bays after the colon."
    :too_many_cases => "The order has more than {max_cases} cases."
    :too_many_orders => "There are more than {max_orders} orders."
  }
}
