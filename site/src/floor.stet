// Where everything in the warehouse stands. Nothing here can be rearranged.
//
// Six aisles run side by side between two cross lanes, one along the front wall and one along the
// back. The dock is at the start of the front lane. All lengths are in metres.

pub const front_lane = 0
pub const back_lane = 13
pub const lane_length = 36

pub type Across = Int where 0 <= it <= lane_length
pub type Depth = Int where front_lane <= it <= back_lane

// A place on the floor. `x` runs along the front lane from the dock, and `y` toward the back wall.
pub data Spot { x: Across, y: Depth }

pub const dock = Spot { x: 0, y: front_lane }

pub table Aisle | letter: Str | title: Str  | x: Across {
  a             | "A"         | "Snacks"    | 6
  b             | "B"         | "Tins"      | 12
  c             | "C"         | "Baking"    | 18
  d             | "D"         | "Fresh"     | 24
  e             | "E"         | "Household" | 30
  f             | "F"         | "Drinks"    | 36
}

// Bays are numbered from the front of their aisle to its far end.
pub table Bay | aisle: Aisle | number: Int {
  a1          | :a           | 1
  a2          | :a           | 2
  a3          | :a           | 3
  a4          | :a           | 4
  b1          | :b           | 1
  b2          | :b           | 2
  b3          | :b           | 3
  b4          | :b           | 4
  c1          | :c           | 1
  c2          | :c           | 2
  c3          | :c           | 3
  c4          | :c           | 4
  d1          | :d           | 1
  d2          | :d           | 2
  d3          | :d           | 3
  d4          | :d           | 4
  e1          | :e           | 1
  e2          | :e           | 2
  e3          | :e           | 3
  e4          | :e           | 4
  f1          | :f           | 1
  f2          | :f           | 2
  f3          | :f           | 3
  f4          | :f           | 4
}

pub const bays_per_aisle = 4
const first_bay_y = 2
const bay_length = 3

// What's painted on the rack, such as "B3".
pub fn Bay.code(self) -> Text { "{@aisle.letter}{@number}" }

// Where the picker stands to reach this bay.
pub fn Bay.spot(self) -> Spot {
  // It's in the bay's own aisle and no other, and off the cross lanes.
  claim every aisle: Aisle { (result.x == aisle.x) == (aisle == @aisle) }
  claim front_lane < result.y < back_lane

  Spot { x: @aisle.x, y: first_bay_y + (@number - 1) * bay_length }
}

// The aisle's bays as they stand, from the front to the far end.
pub fn Aisle.bays(self) -> List<Bay> { Bay.all.filter(bay => bay.aisle == self) }

expect Bay.b3.spot() == Spot { x: 12, y: 8 }
expect Aisle.all.map(aisle => aisle.x) == [6, 12, 18, 24, 30, 36]
expect Aisle.all.all(aisle => aisle.bays().map(bay => bay.spot().y) == [2, 5, 8, 11])
expect Aisle.all.all(aisle => aisle.bays().size == bays_per_aisle)
expect Aisle.c.bays() == [:c1, :c2, :c3, :c4]
expect Bay.all.all(bay => bay.code().lower_ascii() == bay.name)
