import random
import ./grid { Cell }
import ./model { Small, Spot, Width }
import ./repair
import ./rounding { Limits }

test "a spill keeps its level, the rest of the rim stays above it, and the floor is free" {
  land = Grid { columns: 3, cells: [90, 80, 70, 60, 10, 50, 90, 90, 90] }
  windows = of(land, flood.of(land))
  expect windows[5] == Window { low: 50, high: 50 }
  expect windows[4] == Window {}

  // A tie would go to the earlier cell.
  expect windows[3] == Window { low: 51 } and windows[6] == Window { low: 50 }
}

fn expect_same_spills(land: Grid, limits: Limits) {
  windows = of(land, flood.of(land))
  rounded = repair.round_safely(land, model.crests_at(land, []), limits, 3, windows)
  expect model.overflows(rounded) == model.overflows(land)
}

test "any small grid keeps its spills" (columns: Width, spots: List<Spot>, limits: Limits) {
  expect_same_spills(model.land_of(columns, spots.first_items(36)), limits)
}

test "land with many ties keeps its spills" (roughness: Small, tolerance: Small, seed: u16) {
  expect_same_spills(model.pitted_land(7, 6, 3 * roughness, seed), Limits { tolerance })
}

test "no move within the windows changes a spill, unless it changes the drainage" (
  roughness: u8,
  seed: u16,
) {
  land = model.pitted_land(9, 8, roughness, seed)
  before = flood.of(land)
  var moved = copy land, rng = random.new(seed)
  for at, window in of(land, before) {
    expect window.has(land.cells[at])
    if land.cells[at] == no_data { continue }
    moved.cells[at] = Cell((land.cells[at] + rng.between(-20, 20)).clamp(window.low, window.high))
    if model.ways_down(moved) != model.ways_down(land) { moved.cells[at] = land.cells[at] }
  }

  expect flood.of(moved) == before
}
