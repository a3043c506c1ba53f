import random
import ./grid { Cell, Side, no_data }
import ./model

test "rough land gets all of a small tolerance, and gentle land only part of a huge one" {
  (rough, gentle) = (model.rough_land(40, 40, 5000, 1), model.rough_land(40, 40, 20, 1))
  crests = model.crests_at(rough, [])
  expect best_limits(rough, crests, Limits { tolerance: 20 }) == Limits { tolerance: 20 }
  expect best_limits(gentle, crests, Limits { tolerance: 100_000 }).tolerance < 100
}

// Level water, where this many tenths of the cells have no data.
data Sea { level: i16 = 0, hole_tenths: Tenths }
type Tenths = Int where 0 <= it <= 10

// A large grid that has `sea` everywhere but in `patch`.
fn set_in(patch: Grid, sea: Sea, columns: Side, rows: Side, top: Int, left: Int) -> Grid {
  var rng = random.new(1)
  var cells: List<Cell> = List.filled_by(columns * rows, _ => {
    if rng.below(10) < sea.hole_tenths { no_data } else { Int(sea.level) }
  })

  for at, cell in patch.cells {
    cells[(top + at / patch.columns) * columns + left + at % patch.columns] = cell
  }

  Grid { columns, cells }
}

fn tolerance_used(land: Grid, allowed: rounding.Tolerance) -> Int {
  best_limits(land, List.filled(land.cells.size, false), Limits { tolerance: allowed }).tolerance
}

test "a narrow survey in a large grid gets the tolerance" {
  survey = model.rough_land(100, 20, 5000, 1)
  expect tolerance_used(set_in(survey, Sea { hole_tenths: 10 }, 100, 3200, 1590, 0), 20) == 20
}

type PatchSide = Int where 20 <= it <= 80
type Margin = Int where 0 <= it <= 400
data Margins { north: Margin, south: Margin, west: Margin, east: Margin }

test "rough land gets the tolerance wherever it lies, amid any mix of no data and level water" (
  width: PatchSide,
  height: PatchSide,
  margins: Margins,
  sea: Sea,
  seed: u16,
) {
  (columns, rows) = (margins.west + width + margins.east, margins.north + height + margins.south)
  patch = model.rough_land(width, height, 5000, seed)
  land = set_in(patch, sea, columns, rows, margins.north, margins.west)
  expect tolerance_used(land, 7) == 7
}

test "land that its windows keep exact gets no coarser step" {
  land = model.rough_land(40, 40, 5000, 1)
  windows = land.cells.map(cell => Window { low: cell, high: cell })
  expect best_limits(land, model.crests_at(land, []), Limits { tolerance: 200 }, windows).tolerance
    < 2
}
