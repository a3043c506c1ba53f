// The terms and lemmas that the proof of the windows is made of.
part of spill_windows

spec fn are_ranks_of(ranks: RangeMax, land: Grid, found: Flood) -> Bool {
  ranks.numbers().size == found.spills.size
    and every turn, spill in found.spills { ranks.numbers()[turn] == rank_of(land, spill.crossing) }
}

// Whether a rank is that of the spill which was taken when the later of two turns came.
spec fn is_spill(land: Grid, found: Flood, a: Int, b: Int, rank: Int) -> Bool {
  a != b and found.spills.get(max(a, b)) is some(spill) and rank_of(land, spill.crossing) == rank
}

// The window of a crossing's cell holds it up if that's its higher cell, and down if it's a spill.
spec fn holds(window: Window, land: Grid, found: Flood, pass: Crossing) -> Bool {
  (here, there) = (found.turn_at(pass.at), found.turn_at(target_of(land, pass)))
  level = level_of(land, pass)
  is_up = found.stays_under(land, here, there, rank_at_level(land, pass, window.low))
  pass.is_on(land)
    and (if land.cells[pass.at] == level { is_up })
    and (if is_spill(land, found, here, there, rank_of(land, pass)) { window.high <= level })
}

proof fn is_largest_between(
  ranks: RangeMax,
  land: Grid,
  found: Flood,
  pass: Crossing,
  largest: i128,
) {
  spec (here, there) = (found.turn_at(pass.at), found.turn_at(target_of(land, pass)))
  spec (start, end) = (min(here, there) + 1, max(here, there) + 1)

  require found.is_of(land), are_ranks_of(ranks, land, found), pass.is_on(land)
  require 0 <= start < end <= found.spills.size
  require every bound: i128 {
    (largest <= bound) == range_max.are_at_most(ranks.numbers(), start, end, bound)
  }

  claim found.stays_under(land, here, there, largest)
  claim rank_of(land, found.spills[end - 1].crossing) <= largest <= rank_of(land, pass)

  flood.outranks_turns_between(land, found, pass)
  prove range_max.are_at_most(ranks.numbers(), start, end, largest)
}

proof fn stays_up(land: Grid, found: Flood, windows: [Window], moved: Grid, pass: Crossing) {
  spec next = target_of(land, pass)

  require would_keep_flood(windows, land, found), is_within(windows, land, moved), pass.is_on(land)

  claim found.stays_under(land, found.turn_at(pass.at), found.turn_at(next), rank_of(moved, pass))

  crossing.same_on_land_alike(land, moved, pass)
  if next != outside { crossing.same_both_ways(land, pass) }
}

proof fn spill_is_kept(land: Grid, found: Flood, windows: [Window], moved: Grid, turn: Int) {
  require found.is_of(land), would_keep_flood(windows, land, found), is_within(windows, land, moved)
  require 0 <= turn < found.spills.size

  spec pass = found.spills[turn].crossing
  claim level_of(moved, pass) == level_of(land, pass)
    and rank_of(moved, pass) == rank_of(land, pass)
  claim found.leads_back(moved, turn)

  crossing.same_on_land_alike(land, moved, pass)
  stays_up(land, found, windows, moved, pass)

  // A spill is held up like any crossing, since it was on offer at its own turn.
  prove rank_of(land, pass) <= rank_of(moved, pass)
  next = target_of(land, pass)
  if next != outside { crossing.same_both_ways(land, pass) }
}
