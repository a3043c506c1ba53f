import ./grid { Cell, Grid, no_data }
import ./grid_reader
import ./header
import ./model { Marker, Offset, Spot, Width }
import ./texts { text_of }

fn distance(text: Str) -> Distance { Distance.read(text) else panic("not a distance") }

test "a tolerance is rounded down to the grid's finest place" {
  expect distance("0.05").in_units(3) == 50
  expect distance("0.059").in_units(2) == 5
  expect distance("0.9").in_units(0) == 0
  expect distance("1e16").in_units(5) == max_height
  expect Distance.read("-0.1") is none and Distance.read("5cm") is none
}

test "any small grid decodes with its promises kept" (
  columns: Width,
  spots: List<Spot>,
  marks: List<u8>,
  centimeters: u16,
) {
  land = model.land_of(columns, spots)
  crests = model.crests_at(land, marks)
  file = encode(model.raster_of(land, 2), crests, distance("{centimeters}e-2")).file
  model.expect_faithful(land, crests, centimeters, packed.unpack(file).raster.grid)
}

test "pitted land keeps its spills along with every other promise" (
  roughness: u8,
  tolerance: u8,
  marks: List<u8>,
  seed: u16,
) {
  var land = model.pitted_land(7, 6, roughness, seed)
  for edit cell in land.cells {
    if cell == 0 { cell = no_data }
  }

  crests = model.crests_at(land, marks.first_items(4))
  file = encode(model.raster_of(land, 0, "0"), crests, distance("{tolerance}"), true).file
  back = packed.unpack(file).raster.grid
  model.expect_faithful(land, crests, tolerance, back)
  expect model.overflows(back) == model.overflows(land) and not back.cells.has(0)
}

// This goes all the way to the decoded text, where a height of 0 would turn into a hole.
test "land at sea level survives a NODATA_value of 0" (roughness: u8, tolerance: u8, seed: u16) {
  var land = model.rough_land(8, 8, roughness, seed)
  for edit cell in land.cells {
    if cell == 0 { cell = no_data }
  }

  crests = model.crests_at(land, [9, 18, 27])
  file = encode(model.raster_of(land, 0, "0"), crests, distance("{tolerance}")).file
  text = text_of(packed.unpack(file).raster)
  model.expect_faithful(land, crests, tolerance, grid_reader.parse(text).grid)
}

test "land around any NODATA_value decodes to the same holes in a GIS, and is accepted again" (
  marker: Marker,
  columns: Width,
  offsets: List<Offset>,
  marks: List<u8>,
  reach: Offset,
) {
  (declared, places) = (marker.word(), marker.center.places)
  var cells: List<Cell> = offsets.map(offset => marker.units_at(offset))
  cells.grow_to(max(cells.size, 1).round_up(columns), marker.center.units)
  for edit cell in cells {
    if model.looks_like_hole("{cell}e-{places}", declared) { cell = no_data }
  }

  land = Grid { columns, cells }
  crests = model.crests_at(land, marks)
  tolerance = (marker.units_at(reach) - marker.center.units).abs()
  raster = model.raster_of(land, places, declared)
  file = encode(raster, crests, distance("{tolerance}e-{places}")).file
  text = text_of(packed.unpack(file).raster)
  (_, body) = header.parse(text)
  expect body.utf8_lossy().words().map(word => model.looks_like_hole(word, declared))
    == cells.map(cell => cell == no_data)

  // The decoded heights may need fewer places than the land did.
  var back = grid_reader.parse(text)
  for edit cell in back.grid.cells {
    if cell != no_data { cell *= 10.pow(places - back.places) }
  }

  model.expect_faithful(land, crests, tolerance, back.grid)
}

test "a looser tolerance makes a smaller file" {
  land = model.raster_of(model.rough_land(40, 40, 5000, 1), 0)
  crests = model.crests_at(land.grid, [])
  sizes = ["0", "10", "100"].map(text => encode(land, crests, distance(text)).file.size)
  expect sizes[0] > sizes[1] > sizes[2]
}

test "a tolerance that's far too loose doesn't make the file grow" {
  land = model.raster_of(model.rough_land(40, 40, 20, 1), 0)
  crests = model.crests_at(land.grid, [])
  sizes = ["100000", "1000", "10", "0"].map(text => encode(land, crests, distance(text)).file.size)
  expect sizes.is_sorted()
}
