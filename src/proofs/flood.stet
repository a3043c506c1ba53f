// The terms and lemmas that the proof of the flood is made of.
part of flood

// Whether the crossing leads to the flood.
spec fn Flood.can_take(self, land: Grid, pass: Crossing) -> Bool {
  pass.is_on(land) and @turn_at(target_of(land, pass)) != unreached
}

// The flood has gone on by one turn, in which it took `pass`.
spec fn Flood.follows(self, was: Flood, pass: Crossing) -> Bool {
  basin = was.basin_at(pass.at)
  @basins == was.basins
    and 0 <= basin < was.turns.size
    and was.turns[basin] == unreached
    and @turns == was.turns.with_item_at(basin, was.spills.size)
    and @spills.size == was.spills.size + 1
    and was.spills.is_prefix_of(@spills)
    and @spills[was.spills.size].crossing == pass
}

proof fn still_took_first(land: Grid, was: Flood, now: Flood, way_out: Crossing) {
  require was.took_first(land), now.follows(was, way_out)
  require every turn in was.turns { turn == unreached or turn < was.spills.size }
  require every pass: Crossing {
    if was.can_take(land, pass) and was.turn_at(pass.at) == unreached {
      rank_of(land, way_out) <= rank_of(land, pass)
    }
  }

  claim now.took_first(land)
}

spec fn are_good(offers: [Offer], land: Grid, flood: Flood) -> Bool {
  every offer in offers {
    flood.can_take(land, offer.crossing) and offer.rank == rank_of(land, offer.crossing)
  }
}

spec fn has_offer(offers: [Offer], flood: Flood, basin: Int, rank: Int) -> Bool {
  any offer in offers {
    offer.rank == rank and flood.basin_at(offer.crossing.at) == basin
  }
}

// Every offer leads to the flood, and the best that an unreached basin has had is still there.
spec fn Shore.is_sound(self, land: Grid, flood: Flood) -> Bool {
  @is_sound_but_for(land, flood, outside)
}

spec fn Shore.is_sound_but_for(self, land: Grid, flood: Flood, taken: Int) -> Bool {
  @best.size == flood.turns.size
    and is_heap(@offers.items(), is_earlier)
    and are_good(@offers.items(), land, flood)
    and are_good(@fresh, land, flood)
    and every basin, rank in @best {
      basin == taken
        or flood.turns[basin] != unreached
        or rank == no_offer
        or has_offer(@offers.items(), flood, basin, rank)
        or has_offer(@fresh, flood, basin, rank)
    }
}

spec fn Shore.is_no_worse(self, was: Shore) -> Bool {
  @best.size == was.best.size and every basin, rank in @best { rank <= was.best[basin] }
}

// If the flood could take the crossing next, its basin has had an offer that's at least as good.
spec fn Shore.has_seen(self, land: Grid, flood: Flood, pass: Crossing) -> Bool {
  basin = flood.basin_at(pass.at)
  if flood.can_take(land, pass) and flood.turn_at(pass.at) == unreached {
    basin < @best.size and @best[basin] <= rank_of(land, pass)
  }
}

// That goes for every crossing, but those that lead to the cells of basin `latest` from `start` on.
spec fn Shore.has_seen_all(self, land: Grid, flood: Flood, latest: Int, start: Int) -> Bool {
  every pass: Crossing {
    next = target_of(land, pass)
    (next >= start and flood.basin_at(next) == latest) or @has_seen(land, flood, pass)
  }
}

proof fn one_more_turn(land: Grid, was: Flood, now: Flood, shore: Shore, way_out: Crossing) {
  spec basin = was.basin_at(way_out.at)

  require was.basins.cover(land), now.follows(was, way_out)
  require shore.is_sound_but_for(land, was, basin), shore.has_seen_all(land, was, outside, 0)

  claim shore.is_sound(land, now) and shore.has_seen_all(land, now, basin, 0)
}

// What leads to a cell is what leads from it, turned around.
proof fn only_one_way_back(land: Grid, way_in: Crossing) {
  spec next = target_of(land, way_in)

  require way_in.is_on(land)

  claim if next != outside { target_of(land, way_in.seen_from(Size(next))) == way_in.at }
  claim every pass: Crossing {
    if pass.is_on(land)
        and target_of(land, pass) == way_in.at
        and pass.seen_from(way_in.at) == way_in {
      next != outside and pass == way_in.seen_from(Size(next))
    }
  }
}

// The first cell that's unreached would have had an offer from the north.
proof fn reaches_all(land: Grid, flood: Flood, shore: Shore) {
  require flood.is_begun(land), shore.best.size == flood.turns.size
  require shore.has_seen_all(land, flood, outside, 0)
  require every basin, rank in shore.best { flood.turns[basin] != unreached or rank == no_offer }
  claim every basin, turn in flood.turns { turn != unreached } by {
    reaches_cell(land, flood, shore, flood.basins.sinks[basin])
  }
}

proof fn reaches_cell(land: Grid, flood: Flood, shore: Shore, at: Size) {
  require flood.basins.cover(land), flood.turns.size == flood.basins.sinks.size
  require shore.best.size == flood.turns.size, shore.has_seen_all(land, flood, outside, 0)
  require every basin, rank in shore.best { flood.turns[basin] != unreached or rank == no_offer }
  decreases at
  claim flood.turn_at(at) != unreached

  pass = Crossing { at, way: Int(Drain.north) }

  // This is what makes the induction end.
  crossing.north_is_earlier(land, at)
  if target_of(land, pass) != outside {
    reaches_cell(land, flood, shore, Size(target_of(land, pass)))
  }
}

// Whether `link` is the first cell of the basin from `start` on, or the end if there's none.
spec fn is_link(of_cell: [Int], basin: Int, start: Int, link: Int) -> Bool {
  0 <= start <= link <= of_cell.size
    and (link == of_cell.size or of_cell[link] == basin)
    and every at in start..link { of_cell[at] != basin }
}

spec fn are_linked_from(first: [Size], next: [Size], found: Basins, start: Int) -> Bool {
  first.size == found.sinks.size
    and next.size == found.of_cell.size
    and (every basin, link in first { is_link(found.of_cell, basin, start, link) })
    and every at, basin in found.of_cell {
      at < start or basin == outside or is_link(found.of_cell, basin, at + 1, next[at])
    }
}

spec fn Members.are_of(self, found: Basins) -> Bool { are_linked_from(@first, @next, found, 0) }
