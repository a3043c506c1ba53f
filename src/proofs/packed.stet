// What links the proof of `pack` to that of `unpack`.
part of packed

// All that goes into a file.
pub spec data Layout {
  version: Version,
  contents: Contents,
  band_rows: Side,
  streams: List<List<u8>>,
}

pub spec fn is_file_of(file: [u8], layout: Layout) -> Bool {
  end = file.size - 4
  magic.size < end < Size.max_items()
    and file.starts_with(magic)
    and file[magic.size] == layout.version
    and file.le32(end) == crc.crc32(0, file[..end])
    and is_body_of(file[magic.size + 1..end], layout)
}

spec fn is_body_of(body: [u8], layout: Layout) -> Bool {
  opaque

  body == framed(layout.contents.raster.header.written()) + layout.after_header()
    and layout.is_consistent()
}

spec fn Layout.after_header(self) -> List<u8> {
  [u8(@contents.raster.places), u8(@contents.coarse_shift)]
    + leb128.encoding(@band_rows)
    + @streams.flat_map(framed)
}

spec fn Layout.is_consistent(self) -> Bool {
  (head, land) = (@contents.raster.header, @contents.raster.grid)
  @contents.raster.is_whole()
    and head.reads_back()
    and are_streams_of(
      @streams,
      land,
      @contents.coarse_shift,
      @version,
      min(@band_rows, head.rows) * head.columns,
    )
    and @streams.size == head.rows.ceil_div(@band_rows)
    and land.cells.size <= @streams.flat_map(framed).size * entropy.max_symbols_per_byte
}

spec fn framed(bytes: [u8]) -> List<u8> { leb128.encoding(bytes.size) + bytes }

spec fn nth_band(cells: [Cell], band_size: Int, n: Int) -> List<Cell> {
  (start, end) = (n * band_size, min(n * band_size + band_size, cells.size))
  if 0 <= start <= end { cells[start..end] } else { [] }
}

spec fn are_streams_of(
  streams: [[u8]],
  land: Grid,
  coarse_shift: Shift,
  version: Version,
  band_size: Int,
) -> Bool {
  opaque

  band_size > 0
    and streams.size == land.cells.size.ceil_div(band_size)
    and every k in 0..streams.size {
      band.is_stream_of(
        streams[k],
        nth_band(land.cells, band_size, k),
        land.columns,
        coarse_shift,
        version,
      )
    }
}

// Returns the bytes that follow a size, and then the rest.
spec fn unframed(bytes: [u8]) -> (List<u8>, List<u8>)? {
  claim if result is some((_, rest)) { rest.size < bytes.size }

  start = leb128.end(bytes, 0)
  end = start + Int(leb128.first(bytes))
  if start > 0 and end <= bytes.size { (bytes[start..end], bytes[end..]) } else { none }
}

spec fn streams_in(bytes: [u8]) -> List<List<u8>>? {
  decreases bytes.size

  if bytes.size == 0 { return some([]) }
  (first, rest) = try unframed(bytes)
  [first] + try streams_in(rest)
}

proof fn streams_read_back(streams: [List<u8>]) {
  require streams.flat_map(framed).size <= Size.largest()
  decreases streams.size
  claim streams_in(streams.flat_map(framed)) == streams

  if streams.size > 0 {
    prove streams == [streams[0]] + streams[1..]
    streams_read_back(streams[1..])
  }
}

// The body as its reader meets it.
spec fn has_fields(body: [u8], layout: Layout) -> Bool {
  (text, rest) = unframed(body) else return false
  text == layout.contents.raster.header.written()
    and rest.size > 2
    and rest[0] == layout.contents.raster.places
    and rest[1] == layout.contents.coarse_shift
    and leb128.end(rest[2..], 0) > 0
    and leb128.first(rest[2..]) == layout.band_rows
    and streams_in(rest[2 + leb128.end(rest[2..], 0)..]) == layout.streams
    and layout.streams.flat_map(framed).size <= body.size
    and layout.is_consistent()
}

proof fn body_in_parts(body: [u8], layout: Layout) {
  require is_body_of(body, layout), body.size <= Size.largest()
  claim has_fields(body, layout)

  streams_read_back(layout.streams)
}

proof fn bands_are_rows(columns: Side, rows: Side, band_rows: Side) {
  spec band_size = min(band_rows, rows) * columns
  claim 0 < band_size <= columns * rows
    and band_size % columns == 0
    and columns * rows % columns == 0
  claim (columns * rows).ceil_div(band_size) == rows.ceil_div(band_rows)

  (count, height) = (rows.ceil_div(band_rows), min(band_rows, rows))
  prove (count - 1) * height < rows <= count * height
}

proof fn band_is_whole(size: Size, columns: Side, band_size: Side, k: Int) {
  require size % columns == 0, band_size % columns == 0, 0 <= k < size.ceil_div(band_size)
  claim k <= k * band_size < size and (size - k * band_size) % columns == 0
}
