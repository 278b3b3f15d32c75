// The lemmas behind the claims about filling totes, and what's crushed in them.
part of picking

// Of the lowest `count` cases, those that are crushed are the fragile ones under the top heavy one.
proof fn crushed_lie_under_top_heavy(tote: Tote, top: Int, count: Int) {
  require 0 <= top < tote.bays.size and 0 <= count <= tote.bays.size
  require good_in(tote.bays[top]).handling == :heavy
  require every above in top + 1..tote.bays.size { good_in(tote.bays[above]).handling != :heavy }
  claim range_list(0, count)
      .filter(level => tote.is_crushed_at(level))
      .map(level => tote.bays[level])
    == tote.bays[..min(top, count)].filter(bay => good_in(bay).handling == :fragile)

  if count > 0 {
    crushed_lie_under_top_heavy(tote, top, count - 1)
    prove range_list(0, count) == range_list(0, count - 1) + [count - 1]
    prove tote.is_crushed_at(count - 1)
      == (count <= top and good_in(tote.bays[count - 1]).handling == :fragile)
  }
}
