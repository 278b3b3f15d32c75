import ./helpers { random_sheet }

fn entry(zone: Zone, bays: [Bay]) -> Entry { Entry { zone, bays } }

test "a sheet's own entries give that sheet, from any other" (seed: u64, other: u64) {
  sheet = random_sheet(seed)
  expect arranged(random_sheet(other), entries_of(sheet)) == sheet
}

test "what's named comes first, and the rest keeps its present order" {
  var sheet = Sheet.original()
  sheet.reverse(:c)
  after = arranged(sheet, [entry(:green, [:f2, :f1, :f4, :f3, :c1])]) else panic("it was refused")
  expect entries_of(after) == [
    entry(:green, [:f2, :f1, :f4, :f3, :c1, :c4, :c3, :c2, :d1, :d2, :d3, :d4]),
    entry(:blue, [:a1, :a2, :a3, :a4, :b1, :b2, :b3, :b4]),
    entry(:amber, [:e1, :e2, :e3, :e4]),
  ]
}

test "entries that would split an aisle, or repeat a zone or a bay, give no sheet" {
  given: List<Entry> = each(
    [entry(:blue, [:a1, :b1, :a2])],
    [entry(:blue, [:a1, :a2]), entry(:green, [:a3, :a4])],
    [entry(:blue, [:f4])],
    [entry(:blue, [:f1])],
    [entry(:blue, [:a1, :b1])],
    [entry(:green, [:d4])],
    [entry(:blue, [:a1, :a1])],
    [entry(:blue, []), entry(:blue, [])],
  )
  expect arranged(Sheet.original(), given) is none
}
