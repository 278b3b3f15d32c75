import ./sheet { Move }

test "the corner shop's walk, leg by leg" {
  // It goes from the dock to A1, A4, B1, B4, D3 and F2, and back.
  expect pick(Sheet.original(), :shop).metres() == 8 + 9 + 19 + 9 + 19 + 25 + 41

  // With aisle B reversed, B4 is just round the corner from A4, but D3 is further from B1.
  var sheet = Sheet.original()
  sheet.reverse(:b)
  expect pick(sheet, :shop).metres() == 8 + 9 + 10 + 9 + 22 + 25 + 41
}

test "a heavy good crushes through an ordinary one, but never upward" {
  expect Tote { bays: [:a1, :a4, :b1] }.crushed() == [:a1]
  expect Tote { bays: [:b1, :a4, :a1] }.crushed() == []
}

test "only a heavy good crushes, and only a fragile one is crushed" {
  expect Tote { bays: [:a4, :b1, :b3, :a1, :c2, :a3] }.crushed() == []
  expect Tote { bays: [] }.crushed() == []
}

test "a good under two heavy ones counts once" {
  expect Tote { bays: [:a1, :b1, :b3] }.crushed() == [:a1]
}

test "both bays are stamped, but only if they share a tote" {
  totes = pick_all(Sheet.original())
  expect stamps(totes, :a1) == Stamps { crushed_by: [:b1, :b4, :f2], lands_on: [] }
  expect stamps(totes, :b1) == Stamps { crushed_by: [], lands_on: [:a1] }
  expect stamps(totes, :a4) == Stamps { crushed_by: [], lands_on: [] }
}

test "a change of zone that keeps the visiting order changes nothing else" {
  var sheet = Sheet.original()
  sheet.move(Move { branch: :aisle(:b), into: :zone(:green), at: 0 })
  expect score(sheet) == Score { crushed: 7, metres: 494 }
  expect score(sheet) == score(Sheet.original())
}
