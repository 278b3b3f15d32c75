fn leg_lengths(bays: [Bay]) -> List<Int> { round_trip(bays).map(leg => leg.metres()) }

test "with nothing to pick, the picker stays at the dock" { expect leg_lengths([]) == [0] }

test "within an aisle, the picker walks straight from bay to bay" {
  expect leg_lengths([:a1, :a4, :a2]) == [6 + 2, 9, 6, 5 + 6]
}

test "the picker goes round the nearer end of the racks" {
  expect leg_lengths([:a1, :b1])[1] == 2 + 6 + 2
  expect leg_lengths([:a4, :c3])[1] == 2 + 12 + 5
}

test "in a tie, the picker takes the front lane" {
  expect round_trip([:a1, :b4])[1].crossing == front_lane
}

test "a trip is as long backward as forward" (bays: List<Bay>) {
  expect leg_lengths(bays.reversed()) == leg_lengths(bays).reversed()
}

test "progress follows the lanes, and counts a leg on arrival" {
  legs = round_trip([:a2])
  expect progress(legs, 1.5) == Progress { x: 1.5, y: 0.0, legs_done: 0 }
  expect progress(legs, 8.5) == Progress { x: 6.0, y: 2.5, legs_done: 0 }
  expect progress(legs, 11.0) == Progress { x: 6.0, y: 5.0, legs_done: 1 }
  expect progress(legs, 99.0) == Progress { x: 0.0, y: 0.0, legs_done: 2 }
}
