// The places where water can pass from one basin to another or outside, and the order in which
// they're opened.
import ./basins { Basins, outside }
import ./drainage { Drain }
import ./grid { Cell, Grid, Height, max_height, no_data }

// A cell, and one of its eight directions as an index into `Drain.all`.
pub data Crossing { at: Size, way: Way }
pub type Way = Int where 0 <= it < 8

// A rank has the level in its high bits. The low ones break ties, and have room for 8 directions
// from each of 2^56 cells.
const tie_bits = 60
const ranks_per_level = 1 << tie_bits

pub spec fn Crossing.is_on(self, land: Grid) -> Bool {
  @at < land.cells.size and land.cells[@at] != no_data
}

// The cell that a crossing leads to, or `outside`.
pub spec fn target_of(land: Grid, pass: Crossing) -> Int {
  opaque

  claim result == outside or (0 <= result < land.cells.size and land.cells[result] != no_data)

  direction = Drain.all[pass.way]
  next = pass.at + direction.dy * land.columns + direction.dx
  is_on_grid = drainage.leads_to(land.cells.size, land.columns, pass.at, direction, next)
  if is_on_grid and land.cells[next] != no_data { next } else { outside }
}

pub spec fn level_of(land: Grid, pass: Crossing) -> Int {
  if not pass.is_on(land) { return 0 }
  next = target_of(land, pass)
  if next == outside { land.cells[pass.at] } else { max(land.cells[pass.at], land.cells[next]) }
}

// Crossings are taken in order of their rank, which is by level, then by cell, then by direction.
pub spec fn rank_of(land: Grid, pass: Crossing) -> Int {
  rank_at_level(land, pass, level_of(land, pass))
}

pub spec fn rank_at_level(land: Grid, pass: Crossing, level: Int) -> Int {
  level * ranks_per_level + tie_rank_of(land, pass)
}

// A crossing between two cells comes up twice, and only the first time can open it.
spec fn tie_rank_of(land: Grid, pass: Crossing) -> Int {
  opaque

  claim 0 <= result < ranks_per_level

  next = target_of(land, pass)
  if next != outside and next < pass.at {
    next * 8 + opposite(pass.way)
  } else {
    pass.at * 8 + pass.way
  }
}

pub inline fn Crossing.direction(self) -> Drain { Drain.all[@way] }

// `Drain` lists the four sides clockwise, and then the four corners, so opposites are two apart.
inline fn opposite(way: Way) -> Way {
  claim Drain.all[result].dy == -Drain.all[way].dy and Drain.all[result].dx == -Drain.all[way].dx

  way ^ 2
}

// Returns the cell that it leads to, or none if that's outside.
pub inline fn Crossing.target(self, land: Grid) -> Size? {
  claim (result else outside) == target_of(land, self)

  direction = @direction()
  next = @at + direction.dy * land.columns + direction.dx
  is_on_grid = 0 <= next < land.cells.size and 0 <= @at % land.columns + direction.dx < land.columns
  if is_on_grid and land.cells[next] != no_data { Size(next) } else { none }
}

// The same crossing, as it's seen from its target.
pub inline fn Crossing.seen_from(self, target: Size) -> Crossing {
  Crossing { at: target, way: opposite(@way) }
}

pub inline fn Crossing.basin_beyond(self, land: Grid, basins: Basins) -> Int {
  proved require basins.of_cell.size == land.cells.size

  if @target(land) is some(next) { basins.of_cell[next] } else { outside }
}

pub inline fn Crossing.level(self, land: Grid) -> Height {
  proved require @is_on(land)
  claim result == level_of(land, self)

  height = land.cells[@at]
  if @target(land) is some(next) { max(height, land.cells[next]) } else { height }
}

pub inline fn Crossing.rank(self, land: Grid) -> i128 {
  proved require @is_on(land)
  claim result == rank_of(land, self)

  i128(@level(land)) * ranks_per_level + @tie_rank(land)
}

// Returns how low its level could be without its rank falling below `rank`.
pub inline fn Crossing.lowest_level_for(self, land: Grid, rank: i128) -> Cell {
  proved require @is_on(land) and -max_height * i128(ranks_per_level) <= rank <= rank_of(land, self)
  claim result <= level_of(land, self) and rank_at_level(land, self, result) >= rank

  Cell(Int((rank - @tie_rank(land) + ranks_per_level - 1) >> tie_bits))
}

inline fn Crossing.tie_rank(self, land: Grid) -> Int {
  claim result == tie_rank_of(land, self)

  first = if @target(land) is some(next) and next < @at { @seen_from(next) } else { self }
  first.at * 8 + first.way
}

// A crossing can be passed both ways, and has the same level and rank from either side.
pub proof fn same_both_ways(land: Grid, pass: Crossing) {
  require pass.is_on(land), target_of(land, pass) != outside

  spec back = pass.seen_from(Size(target_of(land, pass)))
  claim back.is_on(land) and target_of(land, back) == pass.at
  claim level_of(land, back) == level_of(land, pass) and rank_of(land, back) == rank_of(land, pass)
}

pub proof fn never_tie(land: Grid, a: Crossing, b: Crossing) {
  require a.is_on(land), b.is_on(land), rank_of(land, a) == rank_of(land, b)
  claim a == b or target_of(land, a) == b.at or target_of(land, b) == a.at

  prove tie_rank_of(land, a) == tie_rank_of(land, b)
}

// So the first of any set of cells has a way out of that set.
pub proof fn north_is_earlier(land: Grid, at: Size) {
  claim target_of(land, Crossing { at, way: Int(Drain.north) }) < at
}

// Only a crossing's level depends on the heights.
pub proof fn same_on_land_alike(a: Grid, b: Grid, pass: Crossing) {
  require basins.drain_alike(a, b)
  claim pass.is_on(a) == pass.is_on(b) and target_of(a, pass) == target_of(b, pass)
  claim rank_of(b, pass) == rank_at_level(a, pass, level_of(b, pass))
}
