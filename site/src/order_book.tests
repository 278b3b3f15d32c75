import json
import ./helpers { full_orders, random_book }

fn tidied(text: Str) -> Text {
  write(parse(text)) catch bad { bad.message() }
}

test tidied {
  "Deli: b1, a1x2 B1\n\nKiosk: A1 F2" => "Deli: A1x2 B1x2\nKiosk: A1 F2"
  " \u{a0}Deli \t:F4X03,,a1\u{a0}A1\tb2x1,\r\n \u{a0}\r\n" => "Deli: A1x2 B2 F4x3"
  "Deli: A1\ndeli: A1"                => "Deli: A1\ndeli: A1"
  "Fox, Box & A1x2: A1x20 B1x4"       => "Fox, Box & A1x2: A1x20 B1x4"
  ""                                  => "There are no orders. Enter at least one."
  " \n\n"                             => "There are no orders. Enter at least one."
  "Deli: A1\n\nKiosk: G1\nInn"        => "Line 3: “G1” isn’t a bay. The aisles are A to F, and their bays 1 to 4."
  "Deli: A1\n Deli : B1\nInn"         => "Line 2: There’s already an order named “Deli”."
  "Deli One: A1\nDeli\tOne: B1"       => "Line 2: There’s already an order named “Deli One”."
  "Deli\tOne:\tA1\ndeli one: B1"      => "Deli One: A1\ndeli one: B1"
  "Deli One: A1\nDeli\t\tOne: B1"     => "Deli One: A1\nDeli  One: B1"
  "Deli: A1x0"                        => "Line 1: “A1x0” needs a whole number after the x, from 1 up."
  "Deli: A1x20 B1x5"                  => "Line 1: The order has more than 24 cases."
  "Deli: ,"                           => "Line 1: There are no bays after the colon."
  ": A1"                              => "Line 1: There’s no name before the colon."
  "A1 B1"                             => "Line 1: There’s no colon. Write a name, a colon, and then the bays."
}

test "a line with two faults is refused for the first that's met" {
  expect tidied("Deli: A1x20 B1x5 G1").starts_with("Line 1: “G1” isn’t a bay.")
  expect tidied("Deli: A1x25 G1") == "Line 1: The order has more than 24 cases."
  expect tidied("Deli: A1\nDeli: A1x0").starts_with("Line 2: “A1x0” needs a whole number")
}

test "a count is digits alone, and at least 1" {
  word = "A1x{each("", "00", "-1", "+1", "1.5", "2x2", "٣")}"
  expect tidied("Deli: {word}") == "Line 1: {explain(:bad_count(word))}"
}

test "too many cases are refused, however they add up" {
  bays = each("A1x25", "A1x24 a1", "A1x99999999999999999999", "A1 A1x9223372036854775807")
  expect tidied("Deli: {bays}") == "Line 1: The order has more than 24 cases."
}

test "only a bay's code is a bay" {
  bays = each("A0", "A5", "A01", "A1B1", "A1 x2", "A1;B1", "A1 Kiosk: B1")
  expect parse("Deli: {bays}") fails bad
    and bad.line_number == 1
    and bad.reason.contains("isn’t a bay")
}

test "a name has up to 30 characters, as a reader would count them" {
  letter = each("a", "é", "e\u{301}", "🥐")
  expect parse("  {letter.repeat(30)}  : A1").orders[0].name == letter.repeat(30)
  expect tidied("{letter.repeat(31)}: A1") == "Line 1: The name has more than 30 characters."
}

test "200 orders are taken, and a 201st is refused at its own line" {
  expect tidied(full_orders(200) + "\n\n") == full_orders(200)
  expect tidied(full_orders(201)) == "Line 201: There are more than 200 orders."
  expect tidied("\n{full_orders(300)}") == "Line 202: There are more than 200 orders."
  expect tidied("Inn\n{full_orders(300)}") == "Line 1: {explain(:no_colon)}"
}

test "orders read back as they were written or saved" (seed: u64) {
  book = random_book(seed, 5)
  expect parse(write(book)) == book
  expect json.try_decode<OrderBook>(json.encode(book)) == book
}

test "any name that's taken reads back" (name: Text) {
  book = parse("{name}: A1") catch _ { return }
  expect parse(write(book)) == book
}

// The accent joins a space into one character, but not a tab, which matters in the longest name.
table Piece | text: Str {
  word      | "Deli"
  long_word | "abcdefghijklmnopqrstuvwxyz"
  space     | " "
  tab       | "\t"
  accent    | "\t\u{301}"
}

type Name = List<Piece> where it.size <= 4

test "text with tabs gives the same orders or refusal as with a space for each" (
  lines: List<(Name, Piece)>,
) {
  text = lines
    .map(((name, gap)) => "Inn{name.map(piece => piece.text).join("")}x:{gap.text}A1\tB1")
    .join("\n")

  spaced = text.replace("\t", " ")
  expect tidied(text) == tidied(spaced)
  expect tidied("{text}\n\t\n{spaced}") == tidied("{spaced}\n \n{spaced}")
}
