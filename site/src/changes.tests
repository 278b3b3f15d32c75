test "a step stops at the ends of the sheet, and at the ends of a bay's aisle" {
  sheet = Sheet.original()
  expect step(sheet, each(Branch.zone(:blue), Branch.aisle(:a), Branch.bay(:c1)), :up) is none
  expect step(sheet, each(Branch.zone(:amber), Branch.aisle(:f), Branch.bay(:c4)), :down) is none
}

test "a step is never refused, and the opposite step undoes it" (
  earlier: List<Change>,
  branch: Branch,
  way: Way,
) {
  var sheet = Sheet.original()
  for change in earlier {
    sheet = applied(sheet, change) catch _ { continue }
  }

  there = step(sheet, branch, way) else return
  stepped = applied(sheet, :move(there))
  expect stepped != sheet
  back =
    step(stepped, branch, if way == :up { :down } else { :up }) else panic("there's no way back")
  expect applied(stepped, :move(back)) == sheet
}
