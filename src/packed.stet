// The compressed file. Sizes and counts are LEB128 varints.
//
//   4 bytes   "DSHC"
//   1 byte    the format's version, which is 1 or 2. They only differ in how a band predicts
//   a size    and then the grid's Esri header, as text
//   1 byte    the number of decimal places
//   1 byte    the coarse step, as a power of two
//   a count   of the rows in a band. The last band may have fewer
//   a size    and then a stream, for each band (see band.stet)
//   4 bytes   the CRC-32 of all that's above, little-endian
part proofs/packed

import crc
import cursor
import leb128
import parallel
import ./ascii_grid { Raster }
import ./band { Version, latest_version }
import ./entropy
import ./grid { Cell, Grid, Side }
import ./grid_text { is_word }
import ./header
import ./number { Places }
import ./rounding { Shift }

const magic = "DSHC"

pub data Contents { raster: Raster, coarse_shift: Shift }

pub table Problem | message: LogLine {
  wrong_format    | "isn't a file that drainsafe compressed"
  wrong_version   | "is damaged, or was written by a later version of drainsafe"
  damaged         | "is damaged or incomplete"
}

// This loses nothing: the heights have already been rounded. Only tests write an earlier version.
pub fn pack(contents: Contents, band_rows: Side, version: Version = latest_version) -> List<u8> {
  proved require contents.raster.is_whole()
  claim if contents.raster.header.reads_back() { unpack(result) == contents }
  claim never panics
  claim terminates

  raster = contents.raster
  band_size = min(band_rows, raster.header.rows) * raster.header.columns
  proof bands_are_rows(raster.header.columns, raster.header.rows, band_rows)
  streams = encode_bands(raster.grid, contents.coarse_shift, version, band_size)
  var out = concat([magic, [u8(version)]])
  cursor.put_length_prefixed(edit out, raster.header.lines())
  out.extend([u8(raster.places), u8(contents.coarse_shift)])
  leb128.put(edit out, u64(band_rows))
  spec front = out
  for _done, stream in streams {
    invariant out == front + streams[.._done].flat_map(framed)

    cursor.put_length_prefixed(edit out, stream)
  }

  spec layout = Layout { version, contents, band_rows, streams }
  prove if raster.header.reads_back() { is_body_of(out[magic.size + 1..], layout) }
  spec checked = out
  out.put_le32(crc.crc32(0, out))
  prove out[..out.size - 4] == checked
    and out[magic.size + 1..out.size - 4] == checked[magic.size + 1..]
  out
}

fn encode_bands(
  land: Grid,
  coarse_shift: Shift,
  version: Version,
  band_size: Side,
) -> List<List<u8>> {
  proved require land.cells.size % land.columns == 0 and band_size % land.columns == 0
  claim are_streams_of(result, land, coarse_shift, version, band_size)
  claim land.cells.size <= result.flat_map(framed).size * entropy.max_symbols_per_byte
  claim never panics

  streams = parallel.filled_by(land.cells.size.ceil_div(band_size), k => {
    proof band_is_whole(land.cells.size, land.columns, band_size, k)
    band.encode(land.cells.chunk_up_to(k, band_size), land.columns, coarse_shift, version)
  })

  streams
}

pub fn unpack(file: [u8]) -> Contents fails Problem {
  claim never panics
  claim terminates
  claim every layout: Layout {
    if is_file_of(file, layout) { succeeds and result == layout.contents }
  }

  // Whatever is accepted has a matching checksum, and as many cells as its header says.
  claim if succeeds {
    file.size >= 4 and file.le32(file.size - 4) == crc.crc32(0, file[..file.size - 4])
  }

  claim if succeeds {
    result.raster.is_whole() and is_word(result.raster.header.no_data_word)
  }

  if not file.starts_with(magic) { fail :wrong_format }
  version_byte = file.get(magic.size) else fail :damaged
  version = Version.of(version_byte) else fail :wrong_version
  end = file.size - 4
  body = file.slice(magic.size + 1, end) else fail :damaged
  if file.le32(end) != crc.crc32(0, file[..end]) { fail :damaged }
  unpack_body(body, version) catch _ { fail :damaged }
}

// Anyone can make a checksum match, so nothing here is trusted.
fn unpack_body(body: [u8], version: Version) -> Contents {
  claim never panics
  claim terminates
  claim every layout: Layout {
    if is_body_of(body, layout) and layout.version == version {
      succeeds and result == layout.contents
    }
  }

  claim if succeeds {
    result.raster.is_whole() and is_word(result.raster.header.no_data_word)
  }

  prove every layout: Layout {
    if is_body_of(body, layout) { has_fields(body, layout) }
  } by {
    body_in_parts(body, layout)
  }

  var input = cursor.new(body)
  (head, _) = header.parse(input.length_prefixed())
  places = Places.of(input.u8()) else fail Problem.damaged
  coarse_shift = Shift.of(input.u8()) else fail Problem.damaged
  band_rows = Side.of(input.varint_size()) else fail Problem.damaged
  streams = read_streams(edit input)
  if streams.size != head.rows.ceil_div(band_rows) { fail Problem.damaged }

  // Every cell takes a symbol, so a header can't ask for more memory than the file could fill.
  count = head.columns.checked_mul(head.rows) else fail Problem.damaged
  if count / entropy.max_symbols_per_byte > body.size { fail Problem.damaged }

  var cells = List.filled(count, Cell(0))
  band_size = min(band_rows, head.rows) * head.columns
  decode_bands(streams, head.columns, coarse_shift, version, band_size, edit cells)
  Contents {
    raster: Raster { header: head, places, grid: Grid { columns: head.columns, cells } },
    coarse_shift,
  }
}

fn read_streams(edit input: cursor.Cursor) -> List<[u8]> {
  claim never panics
  claim terminates
  claim if streams_in(old input.rest) is some(wanted) { succeeds and result == wanted }

  var streams = List<[u8]>()
  while not input.is_at_end() {
    invariant if streams_in(old input.rest) is some(wanted) {
      streams_in(input.rest) is some(later) and wanted == streams + later
    }

    streams.push(input.length_prefixed())
  }

  streams
}

fn decode_bands(
  streams: [[u8]],
  columns: Side,
  coarse_shift: Shift,
  version: Version,
  band_size: Side,
  edit cells: [Cell],
) fails Problem {
  proved require cells.size % columns == 0 and band_size % columns == 0
  proved require streams.size == cells.size.ceil_div(band_size)
  claim never panics
  claim terminates
  claim every wanted: Grid {
    if wanted.columns == columns
        and wanted.cells.size == cells.size
        and are_streams_of(streams, wanted, coarse_shift, version, band_size) {
      succeeds and cells == wanted.cells
    }
  }

  // A pass notes its failure, since a proof can't follow one that fails.
  var is_corrupt = List.filled(streams.size, false)
  parallel.each_index(streams.size, k => {
    invariant every wanted: Grid {
      if wanted.columns == columns
          and wanted.cells.size == cells.size
          and are_streams_of(streams, wanted, coarse_shift, version, band_size) {
        not is_corrupt.has(true)
          and every at in 0..min(k * band_size, cells.size) { cells[at] == wanted.cells[at] }
      }
    }

    proof band_is_whole(cells.size, columns, band_size, k)

    band.decode(
      streams[k],
      columns,
      coarse_shift,
      version,
      edit cells.chunk_up_to(k, band_size),
    ) catch _ {
      is_corrupt[k] = true
    }
  })

  if is_corrupt.has(true) { fail :damaged }
}
