import random
import ./model { Spot, Width }

fn round_row(take cells: List<Cell>, tolerance: Int) -> List<Cell> {
  crests = List.filled(cells.size, false)
  round_safely(Grid { columns: cells.size, cells }, crests, Limits { tolerance }, 1).cells
}

test "a steep slope is left coarse" { expect round_row([900, 500, 100], 100) == [896, 512, 128] }

test "a gentle ditch keeps running, and only its cells are refined" {
  expect round_row([900, 140, 135, 130, 900], 100) == [896, 144, 136, 128, 896]
}

test "a flat stays flat beside a crest that can't move" {
  land = Grid { columns: 5, cells: [77, 77, 77, 77, 77] }
  crests = [false, false, false, false, true]
  expect round_safely(land, crests, Limits { tolerance: 100 }, 1) == land
}

test "any small grid keeps its promises" (
  columns: Width,
  spots: List<Spot>,
  marks: List<u8>,
  limits: Limits,
  band_rows: Width,
) {
  land = model.land_of(columns, spots)
  crests = model.crests_at(land, marks)
  model.expect_faithful(
    land,
    crests,
    limits.tolerance,
    round_safely(land, crests, limits, band_rows),
  )
}

// Repairs here set off others, and cross the seams between bands.
test "rough land keeps its promises" (roughness: u8, tolerance: u8, band_rows: Width, seed: u16) {
  land = model.rough_land(9, 14, roughness, seed)
  crests = model.crests_at(land, [30, 40, 50, 60])
  rounded = round_safely(land, crests, Limits { tolerance }, band_rows)
  model.expect_faithful(land, crests, tolerance, rounded)
}

test "each cell stays in its window through every repair" (
  roughness: u8,
  tolerance: u8,
  band_rows: Width,
  seed: u16,
) {
  land = model.rough_land(9, 14, roughness, seed)
  var rng = random.new(seed)
  windows = land.cells.map(cell => {
    Window { low: cell - rng.below(40), high: min(cell + rng.below(40), no_data) }
  })

  crests = model.crests_at(land, [30, 40])
  rounded = round_safely(land, crests, Limits { tolerance }, band_rows, windows)
  model.expect_faithful(land, crests, tolerance, rounded)
  for at, window in windows { expect window.low <= rounded.cells[at] <= window.high }
}
