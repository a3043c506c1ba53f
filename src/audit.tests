import ./grid { Cell, max_height }
import ./holes { Reserved }
import ./near_values

fn accepts(take before: List<Cell>, take after: List<Cell>) -> Bool {
  limits = Limits {
    tolerance: 5,
    reserved: Reserved { exact: 0, near: near_values.of("1e8").in_places(0) },
  }

  passes(Grid { columns: 3, cells: before }, [true, false, false], limits, Grid {
    columns: 3,
    cells: after,
  })
}

test "changes within the tolerance pass" { expect accepts([90, 50, 20], [90, 55, 15]) }

test "each broken promise is caught" {
  expect not accepts([90, 50, 20], [89, 50, 20])  // a notch in the crest
  expect not accepts([90, 50, 20], [90, 56, 20])  // too high
  expect not accepts([90, 50, 20], [90, 50, 14])  // too low
  expect not accepts([90, 50, 48], [90, 49, 50])  // a ditch that runs backward
  expect not accepts([90, 50, 48], [90, 48, 48])  // a new sink
  expect not accepts([90, 50, 50], [90, 50, 49])  // a lost sink
  expect not accepts([90, 50, 2], [90, 50, 0])  // a height that would be read as no data
  expect not accepts([90, 50, 100_000_005], [90, 50, 100_000_004])  // or that a GIS would hide
  expect not accepts([9, no_data, max_height], [9, no_data, no_data])
  expect not accepts([9, no_data, no_data], [9, no_data, max_height])
  expect not accepts([90, 50, 20], [90, 50, 20, 90, 50, 20])
}

test "a height outside its window is caught" {
  windows = [Window { low: 50 }, Window { high: 20 }]
  expect fits_windows(windows, Grid { columns: 2, cells: [50, 20] })
  expect not fits_windows(windows, Grid { columns: 2, cells: [49, 20] })
  expect not fits_windows(windows, Grid { columns: 2, cells: [50, 21] })
}
