// What the orders' text and a sheet's have in common. Each line that isn't blank is a heading, a
// colon and some bays, and the whole text is refused at its first bad line.
import unicode

// A text that has nothing in it has no line to blame.
pub data BadText { line_number: Int?, reason: Text }

pub fn BadText.message(self) -> Text {
  if @line_number is some(number) { "Line {number}: {@reason}" } else { @reason }
}

pub fn is_blank(line: Str) -> Bool { unicode.trim(line).is_empty() }

// Returns an item for each line that isn't blank, and those lines' numbers, or fails with BadText.
// `parse_next` is given the items so far and the next line, and `explain` words its faults.
pub fn read<Item: Owned, Fault>(
  text: Str,
  parse_next: fn([Item], Str) -> Item fails Fault,
  explain: fn(Fault) -> Text,
  if_empty: Str,
) -> (List<Item>, List<Int>) {
  var items = List<Item>(), numbers = List<Int>()
  for index, line in text.lines() {
    if is_blank(line) { continue }
    item = parse_next(items, line) catch fault {
      fail BadText { line_number: index + 1, reason: explain(fault) }
    }

    items.push(item)
    numbers.push(index + 1)
  }

  if items.is_empty() { fail BadText { line_number: none, reason: if_empty } }
  (items, numbers)
}

// Returns what's before the first colon, trimmed, and the words after it, which spaces or commas
// separate. Returns none if there's no colon.
pub fn split(line: Str) -> (Str, List<Text>)? {
  (heading, some(rest)) = line.cut(':') else return none
  (unicode.trim(heading), unicode.words(rest.replace(",", " ")).map(word => Text(word)))
}

pub fn explain_unknown_bay(word: Str) -> Text {
  "“{word}” isn’t a bay. The aisles are A to F, and their bays 1 to 4."
}
