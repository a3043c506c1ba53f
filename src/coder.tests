import ./grid { Grid, no_data }
import ./model { Spot, Width }

fn distance(text: Str) -> Distance { Distance.read(text) else panic("not a distance") }

test "a tolerance is rounded down to the grid's finest place" {
  expect distance("0.05").in_units(3) == 50
  expect distance("0.059").in_units(2) == 5
  expect distance("0.9").in_units(0) == 0
  expect distance("1e16").in_units(5) == max_height
  expect Distance.read("-0.1") is none and Distance.read("5cm") is none
}

test "any small grid decodes with its promises kept" (
  columns: Width,
  spots: List<Spot>,
  marks: List<u8>,
  centimeters: u16,
) {
  land = model.land_of(columns, spots)
  crests = model.crests_at(land, marks)
  file = encode(model.raster_of(land, 2), crests, distance("{centimeters}e-2")).file
  model.expect_faithful(land, crests, centimeters, packed.unpack(file).raster.grid)
}

// This goes all the way to the decoded text, where a height of 0 would turn into a hole.
test "land at sea level survives a NODATA_value of 0" (roughness: u8, tolerance: u8, seed: u16) {
  var land = model.rough_land(8, 8, roughness, seed)
  for edit cell in land.cells {
    if cell == 0 { cell = no_data }
  }

  crests = model.crests_at(land, [9, 18, 27])
  file = encode(model.raster_of(land, 0, "0"), crests, distance("{tolerance}")).file
  var text = List<u8>()
  ascii_grid.write(packed.unpack(file).raster, piece => text.extend(piece))
  model.expect_faithful(land, crests, tolerance, ascii_grid.parse(text).grid)
}

test "a looser tolerance makes a smaller file" {
  land = model.raster_of(model.rough_land(40, 40, 5000, 1), 0)
  crests = model.crests_at(land.grid, [])
  sizes = ["0", "10", "100"].map(text => encode(land, crests, distance(text)).file.size)
  expect sizes[0] > sizes[1] > sizes[2]
}

test "a tolerance that's far too loose doesn't make the file grow" {
  land = model.raster_of(model.rough_land(40, 40, 20, 1), 0)
  crests = model.crests_at(land.grid, [])
  sizes = ["100000", "1000", "10", "0"].map(text => encode(land, crests, distance(text)).file.size)
  expect sizes.is_sorted()
}
