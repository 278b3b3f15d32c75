// What comes of picking the orders by a sheet: the stacks, the damage and the distance.
import ./floor { Bay }
import ./goods { Order, good_in }
import ./sheet { Sheet }
import ./walk

// The bays that an order's goods came from. The first was picked first, and lies at the bottom.
pub data Tote { bays: List<Bay> }

pub fn pick(sheet: Sheet, order: Order) -> Tote {
  claim result.bays == sheet.route().filter(bay => order.bays.has(bay))

  // No sheet makes a customer get too little, too much or the wrong thing.
  claim every bay: Bay {
    result.bays.count_of(bay) == if order.bays.has(bay) { 1 } else { 0 }
  }

  Tote { bays: sheet.route().filter(bay => order.bays.has(bay)) }
}

pub fn Tote.after_picks(self, count: Size) -> Tote {
  Tote { bays: @bays[..min(count, @bays.size)] }
}

pub fn Tote.metres(self) -> Int {
  claim result == walk.trip_length(@bays)

  walk.round_trip(@bays).sum(leg => leg.metres())
}

// Weight bears down through whatever lies between, so the two needn't touch.
spec fn Tote.is_crushing(self, heavy: Bay, fragile: Bay) -> Bool {
  good_in(heavy).handling == :heavy
    and good_in(fragile).handling == :fragile
    and any above in 0..@bays.size { @bays[above] == heavy and @bays[..above].has(fragile) }
}

fn Tote.crushes(self, heavy: Bay, fragile: Bay) -> Bool {
  claim result == @is_crushing(heavy, fragile)

  if good_in(heavy).handling != :heavy or good_in(fragile).handling != :fragile { return false }
  height = @bays.find(fragile) else return false
  @bays[height + 1..].has(heavy)
}

// The goods that are spoiled. Each counts once, however much lands on it.
pub fn Tote.crushed(self) -> List<Bay> {
  claim every bay: Bay {
    result.has(bay) == any heavy: Bay { @is_crushing(heavy, bay) }
  }

  @bays.filter(fragile => @bays.any(heavy => @crushes(heavy, fragile)))
}

// What's stamped beside a bay: the bays whose goods land on its own, and those that its own land
// on.
pub data Stamps { crushed_by: List<Bay>, lands_on: List<Bay> }

pub fn Stamps.is_empty(self) -> Bool { @crushed_by.is_empty() and @lands_on.is_empty() }

pub fn stamps(totes: [Tote], bay: Bay) -> Stamps {
  claim every other: Bay {
    result.crushed_by.has(other) == any tote in totes { tote.is_crushing(other, bay) }
  }

  claim every other: Bay {
    result.lands_on.has(other) == any tote in totes { tote.is_crushing(bay, other) }
  }

  Stamps {
    crushed_by: Bay.all.filter(heavy => totes.any(tote => tote.crushes(heavy, bay))),
    lands_on: Bay.all.filter(fragile => totes.any(tote => tote.crushes(bay, fragile))),
  }
}

// A tote for each of `Order.all`.
pub fn pick_all(sheet: Sheet) -> List<Tote> { Order.all.map(order => pick(sheet, order)) }

pub data Score { crushed: Int, metres: Int }

pub fn Tote.score(self) -> Score { Score { crushed: @crushed().size, metres: @metres() } }

// The totals over all the sample orders.
pub fn score(sheet: Sheet) -> Score {
  scores = pick_all(sheet).map(tote => tote.score())
  Score { crushed: scores.sum(part => part.crushed), metres: scores.sum(part => part.metres) }
}
