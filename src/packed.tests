import ./model { Spot, Width }

fn sample() -> List<u8> {
  pack(Contents { raster: model.raster_of(model.rough_land(7, 5, 200, 1)), coarse_shift: 3 }, 2)
}

fn with_checksum(content: [u8]) -> List<u8> { concat([content, crc.crc32(0, content).le_bytes()]) }

test "any grid reads back" (
  columns: Width,
  spots: List<Spot>,
  places: Places,
  coarse_shift: Shift,
  band_rows: Width,
  version: Version,
) {
  contents = Contents {
    raster: model.raster_of(model.land_of(columns, spots), places),
    coarse_shift,
  }

  expect unpack(pack(contents, band_rows, version)) == contents
}

test "a file that's cut short, or has any bit flipped, is refused" {
  file = sample()
  for at in 0..file.size {
    expect unpack(file[..at]) fails _
    for bit in 0..8 {
      var flipped = copy file
      flipped[at] ^= u8(1) << bit
      expect unpack(flipped) fails _
    }
  }
}

test "each refusal says why" {
  expect unpack("ncols 4") fails :wrong_format
  expect unpack(each("DSHC\u{0}", "DSHC\u{3}")) fails :wrong_version
  expect unpack("DSHC") fails :damaged
  expect unpack(sample() + [0]) fails :damaged
}

test "damage behind a matching checksum can't crash the decoder" (changes: List<(u16, u8)>) {
  var file = sample()
  file.truncate(file.size - 4)
  for (at, byte) in changes { file[Int(at) % file.size] = byte }
  contents = unpack(with_checksum(file)) catch _ { return }
  expect contents.raster.grid.rows() == contents.raster.header.rows
}

test "a tiny file can't ask for a huge grid" {
  var contents = unpack(sample())
  contents.raster.header.placement =
    contents.raster.header.placement.replace("ncols 7", "ncols {each(1 << 40, 1 << 56)}")
  expect unpack(pack(contents, 2)) fails :damaged
}

// A round trip still passes if the encoder and the decoder change together, but then files that
// people have saved would decode to other land. If this fails, the format needs a new version.
test "each version of the format stays as it is" {
  (version, wanted) = each(
    (Version(1), [1254879145, 896835323, 287007113]),
    (2, [3801614343, 1811673411, 2664441374]),
  )

  var land = model.rough_land(60, 40, 3000, 1)
  for at in 0..land.cells.size by 97 { land.cells[at] = at << 30 }
  checksums = [0, 5, 20].map(shift => {
    file = pack(Contents { raster: model.raster_of(land), coarse_shift: shift }, 25, version)
    Int(file.load_le32(file.size - 4))
  })

  expect checksums == wanted
}
