// Finds where each basin overflows, by flooding the land from outside.
//
// The flood always takes the first crossing, by rank, into a basin that it hasn't reached. No two
// crossings tie, so it takes just those that would be opened if all were taken in order: these are
// Prim's and Kruskal's ways to the same tree. The crossing that lets it in is that basin's spill.
part flood_rules, proofs/flood

import ./basins { Basins, outside }
import ./crossing { Crossing, level_of, rank_of, target_of }
import ./drainage { Drain }
import ./grid { Grid, Height, no_data }

// The crossing's cell is in the basin that overflows.
pub data Spill { crossing: Crossing, level: Height, fills_to: Height }

// The spills are in the order that the flood took them. A basin's turn is the index of its own.
pub data Flood { basins: Basins, turns: List<Int>, spills: List<Spill> }

const unreached = Int.max_value()

// The rule itself: whether these are the land's basins, each with its spill.
pub spec fn Flood.is_of(self, land: Grid) -> Bool {
  @basins.are_of(land) and @is_begun(land) and every turn in @turns { turn != unreached }
}

spec fn Flood.is_begun(self, land: Grid) -> Bool {
  @basins.cover(land)
    and @turns.size == @basins.sinks.size
    and (every basin, turn in @turns {
      turn == unreached
        or (0 <= turn < @spills.size and @basin_at(@spills[turn].crossing.at) == basin)
    })
    and (every turn in 0..@spills.size { @leads_back(land, turn) })
    and @took_first(land)
}

// A spill leads from its basin to one that was reached earlier, or outside.
pub spec fn Flood.leads_back(self, land: Grid, turn: Int) -> Bool {
  spill = @spills.get(turn) else return false
  beyond = @turn_at(target_of(land, spill.crossing))
  spill.crossing.is_on(land)
    and @turn_at(spill.crossing.at) == turn
    and -1 <= beyond < turn
    and spill.level == level_of(land, spill.crossing)
    and spill.fills_to
      == if beyond < 0 { spill.level } else { max(spill.level, @spills[beyond].fills_to) }
}

// No spill ranks above a crossing that the flood could have taken in its place.
pub spec fn Flood.took_first(self, land: Grid) -> Bool {
  opaque

  every pass: Crossing {
    every turn, spill in @spills {
      if pass.is_on(land) and @turn_at(target_of(land, pass)) < turn <= @turn_at(pass.at) {
        rank_of(land, spill.crossing) <= rank_of(land, pass)
      }
    }
  }
}

pub spec fn Flood.basin_at(self, at: Int) -> Int {
  if 0 <= at < @basins.of_cell.size { @basins.of_cell[at] } else { outside }
}

pub spec fn Flood.turn_at(self, at: Int) -> Int {
  if 0 <= @basin_at(at) < @turns.size { @turns[@basin_at(at)] } else { -1 }
}

// The flood starts outside, before the first turn.
pub inline fn Flood.turn_of(self, basin: Int) -> Int {
  if basin == outside { -1 } else { @turns[basin] }
}

pub fn of(land: Grid) -> Flood {
  claim result.is_of(land)
  claim never panics
  claim terminates

  found = basins.of(land)
  members = Members.of(found)
  var flood = Flood { turns: List.filled(found.sinks.size, unreached), basins: found, spills: [] }
  var shore = shore_of_outside(land, flood)
  loop {
    invariant flood.basins.are_of(land) and members.are_of(flood.basins) and flood.is_begun(land)
    invariant shore.is_sound(land, flood) and shore.has_seen_all(land, flood, outside, 0)
    decreases (flood.turns.count(turn => turn == unreached), shore.offers.size + shore.fresh.size)

    spec (was, had) = (flood, shore)
    way_out = shore.take_first(land, flood) else {
      proof reaches_all(land, flood, had)
      return flood
    }

    basin = flood.basins.of_cell[way_out.at]
    if flood.turns[basin] != unreached { continue }
    flood.take_spill(land, way_out)
    proof one_more_turn(land, was, flood, shore, way_out)
    shore.add_basin(land, flood, members, basin)
  }
}

fn Flood.take_spill(edit self, land: Grid, way_out: Crossing) {
  proved require @is_begun(land) and @can_take(land, way_out) and @turn_at(way_out.at) == unreached
  proved require every pass: Crossing {
    if @can_take(land, pass) and @turn_at(pass.at) == unreached {
      rank_of(land, way_out) <= rank_of(land, pass)
    }
  }

  claim @is_begun(land) and @follows(old self, way_out)
  claim never panics

  level = way_out.level(land)
  beyond = way_out.basin_beyond(land, @basins)
  fills_to = if beyond == outside { level } else { max(level, @spills[@turns[beyond]].fills_to) }
  @turns[@basins.of_cell[way_out.at]] = @spills.size
  @spills.push(Spill { crossing: way_out, level, fills_to })
  proof still_took_first(land, old self, self, way_out)
}

// The crossings that lead from unreached basins to the flood, and the best rank that each basin has
// had. The heap is slow once it's large, so an offer waits in `fresh`, where most are soon beaten.
data Shore { offers: Heap<Offer> = Heap(), fresh: List<Offer> = [], best: List<i128> }
data Offer { rank: i128, crossing: Crossing }

const no_offer = i128.max_value()

fn is_earlier(a: Offer, b: Offer) -> Bool { a.rank < b.rank }

fn shore_of_outside(land: Grid, flood: Flood) -> Shore {
  proved require flood.is_begun(land) and flood.spills.size == 0
  claim result.is_sound(land, flood) and result.has_seen_all(land, flood, outside, 0)
  claim never panics

  var shore = Shore { best: List.filled(flood.turns.size, no_offer) }
  for at, cell in land.cells {
    if cell == no_data { continue }
    for way in 0..8 {
      invariant every pass: Crossing {
        if pass.at < at or (pass.at == at and pass.way < way) { shore.has_seen(land, flood, pass) }
      }

      way_out = Crossing { at, way }
      if way_out.target(land) is none { shore.add(land, flood, way_out) }
    }
  }

  shore
}

// Offers the crossings that lead to a basin that has just been reached.
fn Shore.add_basin(edit self, land: Grid, flood: Flood, members: Members, basin: Size) {
  proved require flood.is_begun(land) and members.are_of(flood.basins)
  proved require basin < flood.turns.size and flood.turns[basin] != unreached
  proved require @is_sound(land, flood) and @has_seen_all(land, flood, basin, 0)
  claim @is_sound(land, flood) and @has_seen_all(land, flood, outside, 0)
  claim never panics
  claim terminates

  var at = members.first[basin]
  while at < land.cells.size {
    invariant at >= land.cells.size or flood.basins.of_cell[at] == basin
    invariant @is_sound(land, flood) and @has_seen_all(land, flood, basin, at)
    decreases land.cells.size - at

    @add_around(land, flood, at)
    at = members.next[at]
  }
}

fn Shore.add_around(edit self, land: Grid, flood: Flood, at: Size) {
  proved require flood.is_begun(land) and @is_sound(land, flood)
  proved require at < land.cells.size
    and land.cells[at] != no_data
    and flood.turn_at(at) != unreached
  claim @is_sound(land, flood) and @is_no_worse(old self)
  claim every pass: Crossing {
    if target_of(land, pass) == at { @has_seen(land, flood, pass) }
  }

  claim never panics

  for way in 0..8 {
    invariant every pass: Crossing {
      if target_of(land, pass) == at and pass.seen_from(at).way < way {
        @has_seen(land, flood, pass)
      }
    }

    way_in = Crossing { at, way }
    proof only_one_way_back(land, way_in)
    if way_in.target(land) is some(next) and flood.turns[flood.basins.of_cell[next]] == unreached {
      @add(land, flood, way_in.seen_from(next))
    }
  }
}

inline fn Shore.add(edit self, land: Grid, flood: Flood, way_out: Crossing) {
  proved require flood.is_begun(land) and @is_sound(land, flood) and flood.can_take(land, way_out)
  claim @is_sound(land, flood) and @is_no_worse(old self) and @has_seen(land, flood, way_out)
  claim never panics

  (basin, rank) = (flood.basins.of_cell[way_out.at], way_out.rank(land))
  if rank < @best[basin] {
    @best[basin] = rank
    @fresh.push(Offer { rank, crossing: way_out })
  }
}

// The flood may have reached the crossing's basin since it was offered.
fn Shore.take_first(edit self, land: Grid, flood: Flood) -> Crossing? {
  proved require flood.is_begun(land) and @is_sound(land, flood)
  claim @best == old @best
  claim if result is some(pass) {
    flood.can_take(land, pass)
      and @is_sound_but_for(land, flood, flood.basin_at(pass.at))
      and @offers.size + @fresh.size < old @offers.size + old @fresh.size
      and every basin, rank in @best {
        flood.turns[basin] != unreached or rank_of(land, pass) <= rank
      }
  } else {
    every basin, rank in @best { flood.turns[basin] != unreached or rank == no_offer }
  }

  claim never panics
  claim terminates

  for _done, offer in @fresh {
    invariant are_good(@offers.items(), land, flood) and is_heap(@offers.items(), is_earlier)
    invariant @offers.size <= old @offers.size + _done
    invariant every basin, rank in @best {
      flood.turns[basin] != unreached
        or rank == no_offer
        or has_offer(@offers.items(), flood, basin, rank)
        or has_offer(@fresh[_done..], flood, basin, rank)
    }

    if offer.rank == @best[flood.basins.of_cell[offer.crossing.at]] {
      @offers.push(offer, is_earlier)
    }
  }

  @fresh.clear()
  @offers.pop(is_earlier)?.crossing
}

// The first cell of each basin, and the next of the same basin after each cell. Where there's none,
// these give the number of cells.
data Members { first: List<Size>, next: List<Size> }

fn Members.of(found: Basins) -> Members {
  proved require every basin in found.of_cell { outside <= basin < found.sinks.size }
  claim result.are_of(found)
  claim never panics

  end: Size = found.of_cell.size
  var first = List.filled(found.sinks.size, end), next = List.filled(end, end)
  for at, basin in reverse found.of_cell {
    if basin != outside { (next[at], first[basin]) = (first[basin], at) }
  }

  Members { first, next }
}
