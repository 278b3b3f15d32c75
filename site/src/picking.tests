import ./helpers { full_orders, random_book, random_sheet }
import ./order_book { samples }
import ./sheet { Move }

test "the corner shop's walk, leg by leg" {
  // It goes from the dock to A1, A4, B1, B4, D3 and F2, and back.
  expect pick(Sheet.original(), samples.orders[0]).metres() == 8 + 9 + 19 + 9 + 19 + 25 + 41

  // With aisle B reversed, B4 is just round the corner from A4, but D3 is further from B1.
  var sheet = Sheet.original()
  sheet.reverse(:b)
  expect pick(sheet, samples.orders[0]).metres() == 8 + 9 + 10 + 9 + 22 + 25 + 41
}

test "a heavy good crushes through an ordinary one, but never upward" {
  expect Tote { bays: [:a1, :a4, :b1] }.crushed() == [:a1]
  expect Tote { bays: [:b1, :a4, :a1] }.crushed() == []
}

test "only a heavy good crushes, and only a fragile one is crushed" {
  expect Tote { bays: [:a4, :b1, :b3, :a1, :c2, :a3] }.crushed() == []
  expect Tote { bays: [] }.crushed() == []
}

test "a good under two heavy ones counts once" {
  expect Tote { bays: [:a1, :b1, :b3] }.crushed() == [:a1]
}

fn all_totes(sheet: Sheet, book: OrderBook) -> List<Tote> {
  pick_all(sheet, book).flat_map(trolley => trolley.totes)
}

test "both bays are stamped, but only if they share a tote" {
  totes = all_totes(Sheet.original(), samples)
  expect stamps(totes, :a1) == Stamps { cases_lost: 1, crushed_by: [:b1, :b4, :f2], lands_on: [] }
  expect stamps(totes, :b1) == Stamps { cases_lost: 0, crushed_by: [], lands_on: [:a1] }
  expect stamps(totes, :a4) == Stamps { cases_lost: 0, crushed_by: [], lands_on: [] }
}

test "a change of zone that keeps the visiting order changes nothing else" {
  var sheet = Sheet.original()
  sheet.move(Move { branch: :aisle(:b), into: :zone(:green), at: 0 })
  expect score(sheet, samples) == Score { crushed: 7, metres: 494 }
  expect score(sheet, samples) == score(Sheet.original(), samples)
}

test "a full tote is set aside partway through a bay, and nothing lands on it after that" {
  book = order_book.parse("Deli: A1x7 B1")
  expect all_totes(Sheet.original(), book).map(tote => tote.crushed()) == [[], [:a1]]
  expect score(Sheet.original(), book) == Score { crushed: 1, metres: 32 }
}

test "200 full orders add up" {
  book = order_book.parse(full_orders(200))
  totes = all_totes(Sheet.original(), book)
  expect totes.size == 800
  expect score(Sheet.original(), book) == Score { crushed: 1200, metres: 40_800 }
  expect stamps(totes, :a1) == Stamps { cases_lost: 200, crushed_by: [:b1], lands_on: [] }
  expect stamps(totes, :e1).is_empty()
}

test "totes, stamps and totals agree with picking one case at a time" (seeds: [u64; 2]) {
  (sheet, book) = (random_sheet(seeds[0]), random_book(seeds[1], 4))
  var lost = List<Bay>(), landings = Set<(Bay, Bay)>(), metres = 0
  for order in book.orders {
    var stacks: List<List<Bay>> = [[]], stops = List<Bay>()
    for bay in sheet.route() {
      for _ in 0..order.cases_of(bay) {
        if not stops.has(bay) { stops.push(bay) }
        if stacks[stacks.size - 1].size == 6 { stacks.push([]) }
        stacks[stacks.size - 1].push(bay)
      }
    }

    expect pick(sheet, order).totes.map(tote => tote.bays) == stacks
    metres += walk.round_trip(stops).sum(leg => leg.metres())
    for stack in stacks {
      for level, bay in stack {
        if good_in(bay).handling != :fragile { continue }
        weights = stack[level..].filter(above => good_in(above).handling == :heavy)
        if not weights.is_empty() { lost.push(bay) }
        for heavy in weights { landings.add((heavy, bay)) }
      }
    }
  }

  expect score(sheet, book) == Score { crushed: lost.size, metres }
  totes = all_totes(sheet, book)
  for bay in Bay.all {
    expect stamps(totes, bay) == Stamps {
      cases_lost: lost.count(other => other == bay),
      crushed_by: Bay.all.filter(heavy => landings.has((heavy, bay))),
      lands_on: Bay.all.filter(fragile => landings.has((bay, fragile))),
    }
  }
}
