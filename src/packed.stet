// The compressed file. Sizes and counts are LEB128 varints.
//
//   4 bytes   "DSHC"
//   1 byte    the format's version
//   a size    and then the grid's Esri header, as text
//   1 byte    the number of decimal places
//   1 byte    the coarse step, as a power of two
//   a count   of the rows in a band. The last band may have fewer
//   a size    and then a stream, for each band (see band.stet)
//   4 bytes   the CRC-32 of all that's above, little-endian
import crc
import cursor
import leb128
import parallel
import ./ascii_grid { Raster }
import ./band
import ./entropy
import ./grid { Cell, Grid, Side }
import ./header
import ./number { Places }
import ./rounding { Shift }

const magic = "DSHC"
const version = 1

pub data Contents { raster: Raster, coarse_shift: Shift }

pub table Problem | message: LogLine {
  wrong_format    | "isn't a file that drainsafe compressed"
  wrong_version   | "is damaged, or was written by a later version of drainsafe"
  damaged         | "is damaged or incomplete"
}

// This loses nothing: the heights have already been rounded.
pub fn pack(contents: Contents, band_rows: Side) -> List<u8> {
  land = contents.raster.grid
  var out = concat([magic, [version]])
  cursor.put_length_prefixed(edit out, contents.raster.header.lines())
  out.extend([u8(contents.raster.places), u8(contents.coarse_shift)])
  leb128.put(edit out, u64(band_rows))
  bands = land.cells.chunks(band_rows * land.columns).list()
  for stream in parallel.map(
    bands,
    cells => band.encode(cells, land.columns, contents.coarse_shift),
  ) {
    cursor.put_length_prefixed(edit out, stream)
  }

  out.put_le32(crc.crc32(0, out))
  out
}

pub fn unpack(file: [u8]) -> Contents fails Problem {
  claim never panics
  claim terminates

  if not file.starts_with(magic) { fail :wrong_format }
  if file.get(magic.size) is some(found) and found != version { fail :wrong_version }
  end = file.size - 4
  body = file.slice(magic.size + 1, end) else fail :damaged
  if file.le32(end) != crc.crc32(0, file[..end]) { fail :damaged }
  unpack_body(body) catch _ { fail :damaged }
}

// Anyone can make a checksum match, so nothing here is trusted.
fn unpack_body(body: [u8]) -> Contents {
  var input = cursor.new(body)
  (head, _) = header.parse(input.length_prefixed())
  places = Places.of(input.u8()) else fail Problem.damaged
  coarse_shift = Shift.of(input.u8()) else fail Problem.damaged
  band_rows = Side.of(input.varint_size()) else fail Problem.damaged
  var streams = List<[u8]>()
  while not input.is_at_end() { streams.push(input.length_prefixed()) }
  if streams.size != head.rows.ceil_div(band_rows) { fail Problem.damaged }

  // Every cell takes a symbol, so a header can't ask for more memory than the file could fill.
  count = head.columns.checked_mul(head.rows) else fail Problem.damaged
  if count / entropy.max_symbols_per_byte > body.size { fail Problem.damaged }

  var cells = List.filled(count, Cell(0))
  band_size = min(band_rows, head.rows) * head.columns
  parallel.each_index(streams.size, k => {
    band.decode(streams[k], head.columns, coarse_shift, edit cells.chunk_up_to(k, band_size))
  })

  Contents {
    raster: Raster { header: head, places, grid: Grid { columns: head.columns, cells } },
    coarse_shift,
  }
}
