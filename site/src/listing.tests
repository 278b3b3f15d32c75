import ./helpers { random_sheet }

fn line(zone: Zone, bays: [Bay]) -> Line { Line { zone, bays } }

test "a sheet's own lines give that sheet, from any other" (seed: u64, other: u64) {
  sheet = random_sheet(seed)
  expect arranged(random_sheet(other), lines_of(sheet)) == sheet
}

test "what's named comes first, and the rest keeps its present order" {
  var sheet = Sheet.original()
  sheet.reverse(:c)
  after = arranged(sheet, [line(:green, [:f2, :f1, :f4, :f3, :c1])]) else panic("it was refused")
  expect lines_of(after) == [
    line(:green, [:f2, :f1, :f4, :f3, :c1, :c4, :c3, :c2, :d1, :d2, :d3, :d4]),
    line(:blue, [:a1, :a2, :a3, :a4, :b1, :b2, :b3, :b4]),
    line(:amber, [:e1, :e2, :e3, :e4]),
  ]
}

test "lines that would split an aisle, or repeat a zone or a bay, give no sheet" {
  given: List<Line> = each(
    [line(:blue, [:a1, :b1, :a2])],
    [line(:blue, [:a1, :a2]), line(:green, [:a3, :a4])],
    [line(:blue, [:f4])],
    [line(:blue, [:f1])],
    [line(:blue, [:a1, :b1])],
    [line(:green, [:d4])],
    [line(:blue, [:a1, :a1])],
    [line(:blue, []), line(:blue, [])],
  )
  expect arranged(Sheet.original(), given) is none
}
