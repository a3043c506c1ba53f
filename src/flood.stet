// Finds where each basin overflows, by flooding the land from outside.
//
// The flood always takes the first crossing, by rank, into a basin that it hasn't reached. No two
// crossings tie, so it takes just those that would be opened if all were taken in order: these are
// Prim's and Kruskal's ways to the same tree. The crossing that lets it in is that basin's spill.
import ./basins { Basins, outside }
import ./crossing { Crossing }
import ./grid { Grid, Height, no_data }

// The crossing's cell is in the basin that overflows.
pub data Spill { crossing: Crossing, level: Height, fills_to: Height }

// The spills are in the order that the flood took them. A basin's turn is the place of its own.
pub data Flood { basins: Basins, turns: List<Int>, spills: List<Spill> }

// The flood starts outside, before the first turn.
pub inline fn Flood.turn_of(self, basin: Int) -> Int {
  if basin == outside { -1 } else { @turns[basin] }
}

const unreached = Int.max_value()

pub fn of(land: Grid) -> Flood {
  found = basins.of(land)
  members = Members.of(found)
  var flood = Flood { turns: List.filled(found.sinks.size, unreached), basins: found, spills: [] }
  var shore = shore_of_outside(land, flood.basins)
  while shore.take_first(flood.basins) is some(way_out) {
    basin = flood.basins.of_cell[way_out.at]
    if flood.turns[basin] != unreached { continue }
    flood.take_spill(land, way_out)
    var at = members.first[basin]
    while at < land.cells.size {
      shore.add_around(land, flood, at)
      at = members.next[at]
    }
  }

  flood
}

fn Flood.take_spill(edit self, land: Grid, way_out: Crossing) {
  level = way_out.level(land)
  beyond = way_out.basin_beyond(land, @basins)
  fills_to = if beyond == outside { level } else { max(level, @spills[@turns[beyond]].fills_to) }
  @turns[@basins.of_cell[way_out.at]] = @spills.size
  @spills.push(Spill { crossing: way_out, level, fills_to })
}

// The crossings that lead from unreached basins to the flood, and the best rank that each basin has
// had. The heap is slow once it's large, so an offer waits in `fresh`, where most are soon beaten.
data Shore { offers: Heap<Offer> = Heap(), fresh: List<Offer> = [], best: List<i128> }
data Offer { rank: i128, crossing: Crossing }

fn is_earlier(a: Offer, b: Offer) -> Bool { a.rank < b.rank }

fn shore_of_outside(land: Grid, found: Basins) -> Shore {
  var shore = Shore { best: List.filled(found.sinks.size, i128.max_value()) }
  for at, cell in land.cells {
    if cell == no_data { continue }
    for way in 0..8 {
      way_out = Crossing { at, way }
      if way_out.target(land) is none { shore.add(land, found, way_out) }
    }
  }

  shore
}

// Offers the crossings that lead to a cell that has just been reached.
fn Shore.add_around(edit self, land: Grid, flood: Flood, at: Size) {
  for way in 0..8 {
    way_in = Crossing { at, way }
    if way_in.target(land) is some(next) and flood.turns[flood.basins.of_cell[next]] == unreached {
      @add(land, flood.basins, way_in.seen_from(next))
    }
  }
}

inline fn Shore.add(edit self, land: Grid, found: Basins, way_out: Crossing) {
  (basin, rank) = (found.of_cell[way_out.at], way_out.rank(land))
  if rank < @best[basin] {
    @best[basin] = rank
    @fresh.push(Offer { rank, crossing: way_out })
  }
}

// The flood may have reached the crossing's basin since it was offered.
fn Shore.take_first(edit self, found: Basins) -> Crossing? {
  for offer in @fresh {
    if offer.rank == @best[found.of_cell[offer.crossing.at]] { @offers.push(offer, is_earlier) }
  }

  @fresh.clear()
  @offers.pop(is_earlier)?.crossing
}

// The first cell of each basin, and the next of the same basin after each cell. Where there's none,
// these give the number of cells.
data Members { first: List<Size>, next: List<Size> }

fn Members.of(found: Basins) -> Members {
  end: Size = found.of_cell.size
  var first = List.filled(found.sinks.size, end), next = List.filled(end, end)
  for at, basin in reverse found.of_cell {
    if basin != outside { (next[at], first[basin]) = (first[basin], at) }
  }

  Members { first, next }
}
