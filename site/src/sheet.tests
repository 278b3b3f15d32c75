fn letters(sheet: Sheet) -> Text { sheet.aisles().map(aisle => aisle.letter).join("") }

test "the original sheet follows the racks" { expect Sheet.original().route() == Bay.all }

test "a zone takes its aisles with it" {
  var sheet = Sheet.original()
  sheet.move(Move { branch: :zone(:blue), into: none, at: 1 })
  expect letters(sheet) == "CDABEF"
}

test "an aisle takes its bays into another zone, in their present order" {
  var sheet = Sheet.original()
  sheet.reverse(:f)
  sheet.move(Move { branch: :aisle(:f), into: :zone(:blue), at: 0 })
  expect letters(sheet) == "FABCDE" and sheet.zone_of(:f) == :blue
  expect sheet.route()[..5] == [:f4, :f3, :f2, :f1, :a1]
}

test "a zone can be emptied and filled again" {
  var sheet = Sheet.original()
  sheet.move(Move { branch: :aisle(:a), into: :zone(:amber), at: 99 })
  sheet.move(Move { branch: :aisle(:b), into: :zone(:green), at: 1 })
  expect sheet.aisles_in(:blue).is_empty() and letters(sheet) == "CBDEFA"
  sheet.move(Move { branch: :aisle(:e), into: :zone(:blue), at: 0 })
  expect letters(sheet) == "ECBDFA"
}

test "a refusal says which rule the move would break" {
  var sheet = Sheet.original()
  expect sheet.move(Move {
    branch: :bay(:a1),
    into: :aisle(:b),
    at: 0,
  }) fails Refusal.bay_leaves_aisle(:a1)

  expect sheet.move(Move {
    branch: :aisle(:a),
    into: :aisle(:b),
    at: 0,
  }) fails Refusal.aisle_outside_zone(:a)

  expect sheet.move(Move {
    branch: :zone(:blue),
    into: :zone(:green),
    at: 0,
  }) fails Refusal.nested_zone(:blue)

  expect sheet == Sheet.original()
}

test "after any moves, the route goes through one whole aisle at a time" (moves: List<Move>) {
  var sheet = Sheet.original()
  for move in moves {
    sheet.move(move) catch _ { continue }
  }

  expect sheet.route().size == 24
  for bays in sheet.route().chunks(4) {
    expect bays.sorted_by(bay => bay.number) == bays[0].aisle.bays()
  }
}
