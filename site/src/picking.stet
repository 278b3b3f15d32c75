// What comes of picking the orders by a sheet: the stacks, the damage and the distance.
import ./floor { Bay }
import ./goods { Order, good_in }
import ./sheet { Sheet }
import ./walk

// The bays that an order's goods came from. The first was picked first, and lies at the bottom.
pub type Tote { pub readonly bays: List<Bay> }
  claim every bay: Bay { @bays.count_of(bay) <= 1 }

pub fn pick(sheet: Sheet, order: Order) -> Tote {
  claim result.bays == sheet.route().filter(bay => order.bays.has(bay))

  // No sheet makes a customer get too little, too much or the wrong thing.
  claim every bay: Bay {
    result.bays.count_of(bay) == if order.bays.has(bay) { 1 } else { 0 }
  }

  Tote { bays: sheet.route().filter(bay => order.bays.has(bay)) }
}

pub fn Tote.after_picks(self, count: Size) -> Tote {
  Tote { bays: @bays[..min(count, @bays.size)] }
}

pub fn Tote.metres(self) -> Int {
  claim result == walk.trip_length(@bays)

  walk.round_trip(@bays).sum(leg => leg.metres())
}

// Weight bears down through whatever lies between, so the two needn't touch.
spec fn Tote.is_crushing(self, heavy: Bay, fragile: Bay) -> Bool {
  good_in(heavy).handling == :heavy
    and good_in(fragile).handling == :fragile
    and any above in 0..@bays.size { @bays[above] == heavy and @bays[..above].has(fragile) }
}

fn Tote.crushes(self, heavy: Bay, fragile: Bay) -> Bool {
  claim result == @is_crushing(heavy, fragile)

  if good_in(heavy).handling != :heavy or good_in(fragile).handling != :fragile { return false }
  height = @bays.find(fragile) else return false
  @bays[height + 1..].has(heavy)
}

spec fn Tote.is_crushed(self, bay: Bay) -> Bool {
  any heavy: Bay { @is_crushing(heavy, bay) }
}

spec fn Tote.is_unharmed(self) -> Bool {
  every bay: Bay { not @is_crushed(bay) }
}

// The goods that are spoiled. Each counts once, however much lands on it.
pub fn Tote.crushed(self) -> List<Bay> {
  claim every bay: Bay {
    result.count_of(bay) == if @is_crushed(bay) { 1 } else { 0 }
  }

  @bays.filter(fragile => @bays.any(heavy => @crushes(heavy, fragile)))
}

// What's stamped beside a bay: the bays whose goods land on its own, and those that its own land
// on.
pub data Stamps { crushed_by: List<Bay>, lands_on: List<Bay> }

pub fn Stamps.is_empty(self) -> Bool { @crushed_by.is_empty() and @lands_on.is_empty() }

pub fn stamps(totes: [Tote], bay: Bay) -> Stamps {
  claim every other: Bay {
    result.crushed_by.has(other) == any tote in totes { tote.is_crushing(other, bay) }
  }

  claim every other: Bay {
    result.lands_on.has(other) == any tote in totes { tote.is_crushing(bay, other) }
  }

  Stamps {
    crushed_by: Bay.all.filter(heavy => totes.any(tote => tote.crushes(heavy, bay))),
    lands_on: Bay.all.filter(fragile => totes.any(tote => tote.crushes(bay, fragile))),
  }
}

// A tote for each of `Order.all`.
pub fn pick_all(sheet: Sheet) -> List<Tote> {
  claim result.size == Order.all.size
  claim every order: Order { result[Int(order)] == pick(sheet, order) }

  Order.all.map(order => pick(sheet, order))
}

pub data Score { crushed: Int, metres: Int }

pub fn Tote.score(self) -> Score {
  claim result.crushed == @bays.count(bay => @is_crushed(bay))
  claim result.metres == walk.trip_length(@bays)
  claim (result.crushed == 0) == @is_unharmed()

  // These bounds only serve to show that the totals can't overflow.
  claim 0 <= result.crushed <= Bay.all.size and 0 <= result.metres <= 10_000

  proof pigeonhole(@bays, bay => bay, Bay.all)
  Score { crushed: @crushed().size, metres: @metres() }
}

// The totals over all the sample orders.
pub fn score(sheet: Sheet) -> Score {
  claim result.crushed == Order.all.sum(order => pick(sheet, order).score().crushed)
  claim result.metres == Order.all.sum(order => pick(sheet, order).score().metres)

  // The page says "Nothing crushed" just when no tote has a heavy good above a fragile one.
  claim (result.crushed == 0) == every order: Order { pick(sheet, order).is_unharmed() }

  claim never panics
  claim terminates

  scores = pick_all(sheet).map(tote => tote.score())
  Score { crushed: scores.sum(part => part.crushed), metres: scores.sum(part => part.metres) }
}
