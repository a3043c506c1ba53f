import ./grid { Cell }
import ./model { Overflow, Small, Spot, Width }

fn overflows(land: Grid) -> List<Overflow> {
  flood = of(land)
  List.filled_by(flood.turns.size, basin => {
    Spill { crossing: way_out, level, fills_to } = flood.spills[flood.turns[basin]]
    Overflow { sink: flood.basins.sinks[basin], at: way_out.at, way: way_out.way, level, fills_to }
  })
}

test "a hollow that spills into a lower one fills as high as that one does" {
  wall: List<Cell> = [9, 9, 9, 9, 9]
  found = overflows(Grid { columns: 5, cells: wall + [9, 1, 4, 2, 6] + wall })
  expect found == [
    Overflow { sink: 6, at: 7, way: 0, level: 4, fills_to: 6 },
    Overflow { sink: 8, at: 9, way: 0, level: 6, fills_to: 6 },
  ]
}

test "any small grid matches the plain model" (columns: Width, spots: List<Spot>) {
  land = model.land_of(columns, spots.first_items(48))
  expect overflows(land) == model.overflows(land)
}

test "land with many ties matches the plain model" (roughness: Small, seed: u16) {
  land = model.pitted_land(8, 7, roughness, seed)
  expect overflows(land) == model.overflows(land)
}

test "water gets out of a hollow at the level that it fills to, and no lower" (
  roughness: u8,
  seed: u16,
) {
  land = model.pitted_land(11, 10, roughness, seed)
  for found in overflows(land) {
    expect not model.escapes_below(land, found.sink, found.fills_to)
    expect model.escapes_below(land, found.sink, found.fills_to + 1)
  }
}
