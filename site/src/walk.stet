// How a picker gets from bay to bay. This knows the floor, and nothing of zones or the route sheet.
import ./floor { Aisle, Bay, Depth, Spot, back_lane, dock, front_lane }

// The length of a straight stretch, which runs either along the floor or across it.
fn gap(from: Spot, to: Spot) -> Int { (from.x - to.x).abs() + (from.y - to.y).abs() }

// A picker can walk straight down an aisle or along a cross lane. Racks are in the way elsewhere.
spec fn is_clear(from: Spot, to: Spot) -> Bool {
  is_down_aisle = from.x == to.x and any aisle: Aisle { aisle.x == from.x }
  is_along_lane = from.y == to.y and (from.y == front_lane or from.y == back_lane)
  is_down_aisle or is_along_lane
}

// The length of a path whose stretches are all clear. It mustn't use `gap`, which it checks.
spec fn length(path: [Spot]) -> Int {
  if path.size < 2 { 0 } else { stretch_length(path[0], path[1]) + length(path[1..]) }
}

spec fn stretch_length(from: Spot, to: Spot) -> Int {
  if from.x == to.x { span(from.y, to.y) } else { span(from.x, to.x) }
}

spec fn span(one: Int, other: Int) -> Int { max(one, other) - min(one, other) }

// How far it is on foot: straight down the aisle, or else round the nearer end of the racks.
spec fn distance(from: Spot, to: Spot) -> Int {
  if from.x == to.x { return span(from.y, to.y) }
  by_front = span(from.y, front_lane) + span(front_lane, to.y)
  by_back = span(from.y, back_lane) + span(back_lane, to.y)
  span(from.x, to.x) + min(by_front, by_back)
}

// How far it is from the dock to each of these bays in turn, and back.
pub spec fn trip_length(bays: [Bay]) -> Int {
  stops = [dock] + bays.map(bay => bay.spot()) + [dock]
  range_list(0, stops.size - 1).sum(i => distance(stops[i], stops[i + 1]))
}

// The way from one stop to the next, in three straight stretches: to the depth `crossing`, across,
// and on to the stop. Within one aisle, the first two have no length.
pub data Leg { from: Spot, to: Spot, crossing: Depth }

fn Leg.first_corner(self) -> Spot { Spot { x: @from.x, y: @crossing } }
fn Leg.second_corner(self) -> Spot { Spot { x: @to.x, y: @crossing } }

pub fn Leg.spots(self) -> [Spot; 4] { [@from, @first_corner(), @second_corner(), @to] }

pub fn Leg.metres(self) -> Int {
  claim result == length(@spots())

  [start, first, second, end] = @spots()
  gap(start, first) + gap(first, second) + gap(second, end)
}

// Changes aisle by whichever cross lane is shorter, and by the front one in a tie.
fn shortest_leg(from: Spot, to: Spot) -> Leg {
  if from.x == to.x { return Leg { from, to, crossing: from.y } }
  by_front = Leg { from, to, crossing: front_lane }
  by_back = Leg { from, to, crossing: back_lane }
  if by_front.metres() <= by_back.metres() { by_front } else { by_back }
}

// The walk from the dock to each of these bays in turn, and back to the dock.
pub fn round_trip(bays: [Bay]) -> List<Leg> {
  claim result.size == bays.size + 1
  claim result[0].from == dock and result[bays.size].to == dock
  claim every i in 0..bays.size {
    result[i].to == bays[i].spot() and result[i + 1].from == bays[i].spot()
  }

  claim every leg in result { leg == shortest_leg(leg.from, leg.to) }
  claim every leg in result { leg.metres() == distance(leg.from, leg.to) }

  // The picker is never sent through a rack.
  claim every leg in result {
    every i in 0..3 { is_clear(leg.spots()[i], leg.spots()[i + 1]) }
  }

  List.filled_by(bays.size + 1, i => {
    from = if i == 0 { dock } else { bays[i - 1].spot() }
    to = if i == bays.size { dock } else { bays[i].spot() }
    shortest_leg(from, to)
  })
}

// No path that keeps out of the racks is shorter than the leg, however many turns it takes. This
// also vouches for `distance`, which each leg of a trip is proved to equal.
pub proof fn no_way_is_shorter(path: [Spot]) {
  require path.size > 0
  require every i in 1..path.size { is_clear(path[i - 1], path[i]) }
  claim shortest_leg(path[0], path[path.size - 1]).metres() <= length(path)

  if path.size > 1 { no_way_is_shorter(path[1..]) }
}

// Where the picker is partway through a trip, and how many of its legs are behind them.
pub data Progress { x: F64, y: F64, legs_done: Size }

pub fn progress(legs: [Leg], metres: F64) -> Progress {
  var left = metres
  for legs_done, leg in legs {
    spots = leg.spots()
    for i in 1..spots.size {
      (from, to) = (spots[i - 1], spots[i])
      stretch = F64(gap(from, to))
      if left < stretch {
        share = left / stretch
        return Progress {
          x: between(from.x, to.x, share),
          y: between(from.y, to.y, share),
          legs_done,
        }
      }

      left -= stretch
    }
  }

  Progress { x: F64(dock.x), y: F64(dock.y), legs_done: legs.size }
}

fn between(from: Int, to: Int, share: F64) -> F64 { F64(from) + F64(to - from) * share }
