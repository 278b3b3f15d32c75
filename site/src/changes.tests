import ./helpers { random_sheet, sheet_after }

test "a step stops at the ends of the sheet, and at the ends of a bay's aisle" {
  sheet = Sheet.original()
  expect step(sheet, each(Branch.zone(:blue), Branch.aisle(:a), Branch.bay(:c1)), :up) is none
  expect step(sheet, each(Branch.zone(:amber), Branch.aisle(:f), Branch.bay(:c4)), :down) is none
}

test "a step is never refused, and the opposite step undoes it" (
  earlier: List<Change>,
  branch: Branch,
  way: Way,
) {
  sheet = sheet_after(earlier)
  there = step(sheet, branch, way) else return
  stepped = applied(sheet, :move(there))
  expect stepped != sheet
  back =
    step(stepped, branch, if way == :up { :down } else { :up }) else panic("there's no way back")
  expect applied(stepped, :move(back)) == sheet
}

// A plain model of dropping. It cuts lines out of the written sheet and pastes them back in.

fn lines_of(sheet: Sheet) -> List<Branch> {
  var lines = List<Branch>()
  for zone in sheet.zones {
    lines.push(:zone(zone))
    for aisle in sheet.aisles_in(zone) {
      lines.push(:aisle(aisle))
      for bay in sheet.bays_in(aisle) { lines.push(:bay(bay)) }
    }
  }

  lines
}

table indent(line: Branch?) -> Int {
  none            => 0
  some(:zone(_))  => 1
  some(:aisle(_)) => 2
  some(:bay(_))   => 3
}

// Where a branch's lines start and end.
fn extent(lines: [Branch], branch: Branch) -> (Int, Int) {
  start = lines.find(branch) else panic("every branch has a line")
  var end = start + 1
  while end < lines.size and indent(lines[end]) > indent(branch) { end += 1 }
  (start, end)
}

// A place to let go, as the tree reports it, and how many lines are above it.
data Place { into: Branch?, before: Branch?, gap: Int }

fn places_in(lines: [Branch]) -> List<Place> {
  var places: List<Place> = [Place { into: none, before: none, gap: lines.size }]
  for gap, line in lines {
    parent = lines[..gap].last_where(above => indent(above) < indent(line))
    places.push(Place { into: parent, before: line, gap })
    if line is not :bay(_) {
      places.push(Place { into: line, before: none, gap: extent(lines, line).1 })
    }
  }

  places
}

// The gap that the branch should go to, or none if it should be refused.
fn landing(lines: [Branch], branch: Branch, place: Place) -> Int? {
  if branch is :bay(bay) and place.into != Branch.aisle(bay.aisle) { return none }
  if branch is :aisle(_) and place.into is none { return none }
  if indent(place.into) < indent(branch) { return place.gap }
  host = lines[..place.gap].last_where(above => indent(above) == indent(branch))
    else panic("a deep place is inside something")
  if host == branch { return none }
  (top, bottom) = extent(lines, host)
  if place.gap - top <= bottom - place.gap { top } else { bottom }
}

fn pasted(lines: [Branch], branch: Branch, gap: Int) -> List<Branch> {
  (start, end) = extent(lines, branch)
  cut = lines[start..end]
  var after = lines[..gap].filter(line => not cut.has(line))
  after.extend(cut)
  after + lines[gap..].filter(line => not cut.has(line))
}

test "every branch, let go at every place, lands as it does on paper" (seed: u64) {
  set_time_limit(120s)
  sheet = random_sheet(seed)
  lines = lines_of(sheet)
  for place in places_in(lines) {
    for branch in lines {
      change = Change.move(dropped(sheet, branch, place.into, place.before))
      if landing(lines, branch, place) is some(gap) {
        expect (branch, place, lines_of(applied(sheet, change)))
          == (branch, place, pasted(lines, branch, gap))
      } else {
        expect applied(sheet, change) fails
      }
    }
  }
}

test "every branch, let go on every heading, goes the way that it was dragged" (seed: u64) {
  sheet = random_sheet(seed)
  lines = lines_of(sheet)
  for to, heading in lines {
    if heading is :bay(_) { continue }
    for from, branch in lines {
      change = Change.move(dropped_on(sheet, branch, heading))
      reach = if to < from { to + 1 } else { extent(lines, heading).1 }
      gap = landing(lines, branch, Place { into: heading, before: none, gap: reach }) else {
        expect applied(sheet, change) fails
        continue
      }

      after = lines_of(applied(sheet, change))
      landed = extent(after, branch).0
      expect if to < from { landed <= from } else { landed >= from }
      expect (branch, heading, after) == (branch, heading, pasted(lines, branch, gap))
    }
  }
}

test "Down takes a branch past its next sibling, or an aisle past the next zone's heading" (
  seed: u64,
) {
  sheet = random_sheet(seed)
  lines = lines_of(sheet)
  for branch in lines {
    end = extent(lines, branch).1
    gap: Int? = match (branch, lines.get(end)) {
      (:aisle(_), some(:zone(_))) => end + 1
      (_, some(next)) if indent(next) == indent(branch) => extent(lines, next).1
      else => none
    }

    down = step(sheet, branch, :down)
    expect (down is none) == (gap is none)
    (some(move), some(target)) = (down, gap) else continue
    stepped = applied(sheet, :move(move))
    expect lines_of(stepped) == pasted(lines, branch, target)
    up = step(stepped, branch, :up) else panic("there's no way back")
    expect applied(stepped, :move(up)) == sheet
  }
}
