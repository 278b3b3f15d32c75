// What comes of picking the orders by a sheet: the stacks, the damage and the distance.
import ./floor { Bay }
import ./goods { good_in }
import ./order_book { Order, OrderBook }
import ./sheet { Sheet }
import ./walk

part proofs/picking

const tote_size = 6

// The bay that each case came from. The first was picked first, and lies at the bottom.
pub type Tote { pub readonly bays: List<Bay> }
  claim @bays.size <= tote_size

// An order's totes share a trolley, so they're all filled on one walk.
pub type Trolley { pub readonly stops: List<Bay>, pub readonly totes: List<Tote> }
  claim every bay: Bay { @stops.count_of(bay) <= 1 }
  // This bound, like those in `score`, only serves to show that the totals can't overflow.
  claim @totes.size <= 100

pub fn pick(sheet: Sheet, order: Order) -> Trolley {
  claim result.stops == sheet.route().filter(bay => order.cases_of(bay) > 0)

  // Tote after tote, the cases come in the route's order.
  claim cases_in(result.totes) == result.stops.flat_map(bay => repeated(bay, order.cases_of(bay)))

  // No sheet makes a customer get too little, too much or the wrong thing.
  claim every bay: Bay { cases_in(result.totes).count_of(bay) == order.cases_of(bay) }
  claim are_packed(result.totes)

  stops = sheet.route().filter(bay => order.cases_of(bay) > 0)
  Trolley { stops, totes: pack(cases_from(stops, order)) }
}

fn cases_from(stops: [Bay], order: Order) -> List<Bay> {
  claim result == stops.flat_map(bay => repeated(bay, order.cases_of(bay)))
  claim every bay: Bay {
    result.count_of(bay) == stops.count_of(bay) * order.cases_of(bay)
  }

  claim result.size <= stops.size * order_book.max_cases

  var cases = List<Bay>()
  for done, stop in stops {
    invariant cases == stops[..done].flat_map(bay => repeated(bay, order.cases_of(bay)))
    invariant every bay: Bay {
      cases.count_of(bay) == stops[..done].count_of(bay) * order.cases_of(bay)
    }

    invariant cases.size <= done * order_book.max_cases

    cases.grow_by(order.cases_of(stop), stop)
  }

  cases
}

spec fn repeated(bay: Bay, count: Int) -> [Bay] { range_list(0, count).map(_ => bay) }

spec fn cases_in(totes: [Tote]) -> [Bay] { totes.flat_map(tote => tote.bays) }

// Only the last tote holds fewer than six, and none is empty or holds more.
spec fn are_packed(totes: [Tote]) -> Bool {
  every i in 0..totes.size {
    1 <= totes[i].bays.size <= 6 and (totes[i].bays.size == 6 or i == totes.size - 1)
  }
}

fn pack(cases: [Bay]) -> List<Tote> {
  claim cases_in(result) == cases and are_packed(result)
  claim result.size <= cases.size / tote_size + 1

  count = (cases.size + tote_size - 1) / tote_size
  totes = List.filled_by(count, i => Tote {
    bays: cases[i * tote_size..min((i + 1) * tote_size, cases.size)],
  })

  prove every i in 0..=count {
    cases_in(totes[..i]) == cases[..min(i * tote_size, cases.size)]
  }

  totes
}

// The totes partway through the walk. Those that haven't been started are there, empty.
pub fn Trolley.totes_after(self, stop_count: Size) -> List<Tote> {
  visited = @stops[..min(stop_count, @stops.size)]
  @totes.map(tote => Tote { bays: tote.bays.filter(bay => visited.has(bay)) })
}

pub fn Trolley.metres(self) -> Int {
  claim result == walk.trip_length(@stops)

  walk.round_trip(@stops).sum(leg => leg.metres())
}

// Weight bears down through whatever lies between, so the two needn't touch.
spec fn Tote.is_crushing(self, heavy: Bay, fragile: Bay) -> Bool {
  good_in(heavy).handling == :heavy
    and good_in(fragile).handling == :fragile
    and any above in 0..@bays.size { @bays[above] == heavy and @bays[..above].has(fragile) }
}

fn Tote.crushes(self, heavy: Bay, fragile: Bay) -> Bool {
  claim result == @is_crushing(heavy, fragile)

  if good_in(heavy).handling != :heavy or good_in(fragile).handling != :fragile { return false }
  height = @bays.find(fragile) else return false
  @bays[height + 1..].has(heavy)
}

spec fn Tote.is_crushed_at(self, level: Int) -> Bool {
  0 <= level < @bays.size
    and good_in(@bays[level]).handling == :fragile
    and any above in level + 1..@bays.size { good_in(@bays[above]).handling == :heavy }
}

spec fn Tote.is_unharmed(self) -> Bool {
  every level in 0..@bays.size { not @is_crushed_at(level) }
}

// The bay of each case that's spoiled. A case counts once, however much lands on it.
pub fn Tote.crushed(self) -> List<Bay> {
  claim result
    == range_list(0, @bays.size).filter(level => @is_crushed_at(level)).map(level => @bays[level])
  claim result.is_empty() == @is_unharmed()

  top_heavy = @bays.find_last_where(bay => good_in(bay).handling == :heavy) else return []
  proof crushed_lie_under_top_heavy(self, top_heavy, @bays.size)
  @bays[..top_heavy].filter(bay => good_in(bay).handling == :fragile)
}

// What's stamped beside a bay: how many cases it loses, the bays whose goods land on its own, and
// those that its own land on.
pub data Stamps { cases_lost: Int, crushed_by: List<Bay>, lands_on: List<Bay> }

pub fn Stamps.is_empty(self) -> Bool { @crushed_by.is_empty() and @lands_on.is_empty() }

const heavy_bays = Bay.all.filter(bay => good_in(bay).handling == :heavy)
const fragile_bays = Bay.all.filter(bay => good_in(bay).handling == :fragile)

pub fn stamps(totes: [Tote], bay: Bay) -> Stamps {
  claim result.cases_lost == totes.sum(tote => tote.crushed().count_of(bay))
  claim every other: Bay {
    result.crushed_by.has(other) == any tote in totes { tote.is_crushing(other, bay) }
  }

  claim every other: Bay {
    result.lands_on.has(other) == any tote in totes { tote.is_crushing(bay, other) }
  }

  Stamps {
    cases_lost: totes.sum(tote => tote.crushed().count(lost => lost == bay)),
    crushed_by: heavy_bays.filter(heavy => totes.any(tote => tote.crushes(heavy, bay))),
    lands_on: fragile_bays.filter(fragile => totes.any(tote => tote.crushes(bay, fragile))),
  }
}

// A trolley for each order.
pub fn pick_all(sheet: Sheet, book: OrderBook) -> List<Trolley> {
  claim result.size == book.orders.size
  claim every i in 0..result.size { result[i] == pick(sheet, book.orders[i]) }

  book.orders.map(order => pick(sheet, order))
}

pub data Score { crushed: Int, metres: Int }

spec fn Trolley.is_unharmed(self) -> Bool {
  every tote in @totes { tote.is_unharmed() }
}

pub fn Trolley.score(self) -> Score {
  claim result.crushed == @totes.sum(tote => tote.crushed().size)
  claim result.metres == walk.trip_length(@stops)
  claim (result.crushed == 0) == @is_unharmed()
  claim 0 <= result.crushed <= 600 and 0 <= result.metres <= 10_000

  proof pigeonhole(@stops, bay => bay, Bay.all)
  Score { crushed: @totes.sum(tote => tote.crushed().size), metres: @metres() }
}

// The totals over all the orders.
pub fn score(sheet: Sheet, book: OrderBook) -> Score {
  claim result.crushed == book.orders.sum(order => pick(sheet, order).score().crushed)
  claim result.metres == book.orders.sum(order => pick(sheet, order).score().metres)

  // The page says "Nothing crushed" just when no tote has a heavy case above a fragile one.
  claim (result.crushed == 0) == every order in book.orders { pick(sheet, order).is_unharmed() }

  claim never panics
  claim terminates

  var crushed = 0, metres = 0
  for done, next in book.orders {
    invariant crushed == book.orders[..done].sum(order => pick(sheet, order).score().crushed)
    invariant metres == book.orders[..done].sum(order => pick(sheet, order).score().metres)
    invariant (crushed == 0)
      == every order in book.orders[..done] { pick(sheet, order).is_unharmed() }
    invariant 0 <= crushed <= 600 * done and 0 <= metres <= 10_000 * done

    part = pick(sheet, next).score()
    crushed += part.crushed
    metres += part.metres
  }

  Score { crushed, metres }
}

// The positions of these scores, most crushed first, and ties as they came.
pub fn worst_first(scores: [Score]) -> List<Int> {
  claim is_permutation(result, range_list(0, scores.size))
  claim every later in 0..result.size {
    every earlier in 0..later {
      (one, other) = (result[earlier], result[later])
      scores[one].crushed > scores[other].crushed
        or (scores[one].crushed == scores[other].crushed and one < other)
    }
  }

  List.filled_by(scores.size, i => Int(i)).sorted_by(i => (-scores[i].crushed, i))
}
