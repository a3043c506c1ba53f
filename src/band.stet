// Codes a band of rows, in reading order. Bands share nothing, so each can have its own core.
//
// A cell is coded as its precision and then its residual. Precision 0 means no data, precision 1 is
// a height on the coarse step, and each precision above halves the step. The residual counts from
// the predicted height, through only those heights that have that precision.
part proofs/band

import leb128
import ./entropy {
  BitCount, Corrupt, Decoder, Encoder, Model, Position, Span, bit_spans, learned, max_symbol,
  span_of,
}
import ./grid { Cell, Height, Side, max_height, no_data }
import ./rounding { Shift, max_shift }

// Version 1 of the format leaves the slope from north to south out of its predictions.
pub type Version = Int where 1 <= it <= latest_version
pub const latest_version = 2

type Precision = Int where 0 <= it <= max_shift + 1

// Decoding undoes encoding: `encode` claims to make such a stream, and `decode` to read any.
pub spec fn is_stream_of(
  stream: [u8],
  cells: [Cell],
  columns: Side,
  coarse_shift: Shift,
  version: Version,
) -> Bool {
  opaque

  entropy.holds(stream, progress(cells, columns, coarse_shift, version, cells.size).spans)
}

pub simd fn encode(
  cells: [Cell],
  columns: Side,
  coarse_shift: Shift,
  version: Version = latest_version,
) -> List<u8> {
  require cells.size % columns == 0
  claim is_stream_of(result, cells, columns, coarse_shift, version)
  claim cells.size <= result.size * entropy.max_symbols_per_byte
  claim never panics

  var encoder = Encoder.new(), models = Models.new(), scan = Scan.new(columns, version)
  for _at, cell in cells {
    spec so_far = progress(cells, columns, coarse_shift, version, _at)

    invariant encoder.spans == so_far.spans and models == so_far.models and scan == so_far.scan
    invariant encoder.spans.size >= _at

    context = scan.context()
    precision = precision_of(cell, coarse_shift)
    put_cell(edit encoder, edit models, context, coarse_shift, cell, precision)
    scan.advance(context, cell, precision)
  }

  encoder.finish()
}

pub simd fn decode(
  stream: [u8],
  columns: Side,
  coarse_shift: Shift,
  version: Version,
  edit cells: [Cell],
) fails Corrupt {
  require cells.size % columns == 0
  claim never panics
  claim terminates
  claim every wanted: List<Cell> {
    if wanted.size == cells.size and is_stream_of(stream, wanted, columns, coarse_shift, version) {
      succeeds and cells == wanted
    }
  }

  var decoder = Decoder.new(stream), models = Models.new(), scan = Scan.new(columns, version)
  for at in 0..cells.size {
    invariant every wanted: List<Cell> {
      if wanted.size == cells.size
          and is_stream_of(stream, wanted, columns, coarse_shift, version) {
        so_far = progress(wanted, columns, coarse_shift, version, at)
        cells[..at] == wanted[..at]
          and models == so_far.models
          and scan == so_far.scan
          and reached(stream, so_far.spans) == decoder.position()
      }
    }

    prove every wanted: List<Cell> {
      if wanted.size == cells.size
          and is_stream_of(stream, wanted, columns, coarse_shift, version) {
        comes_next(
          stream,
          progress(wanted, columns, coarse_shift, version, at),
          progress(wanted, columns, coarse_shift, version, at + 1),
          coarse_shift,
          wanted[at],
        )
      }
    } by {
      next_cell_is_there(stream, wanted, columns, coarse_shift, version, at)
    }

    context = scan.context()
    (cell, precision) = get_cell(edit decoder, edit models, context, coarse_shift)
    cells[at] = cell
    scan.advance(context, cell, precision)
  }

  decoder.finish()
}

inline fn precision_of(cell: Cell, coarse_shift: Shift) -> Precision {
  if cell == no_data { 0 } else { 1 + rounding.extra_bits(cell, coarse_shift) }
}

inline fn put_cell(
  edit encoder: Encoder,
  edit models: Models,
  context: Context,
  coarse_shift: Shift,
  cell: Cell,
  precision: Precision,
) {
  spec coded = cell_coded(old models, context, coarse_shift, cell)
  proved require precision == precision_of(cell, coarse_shift)
  claim encoder.spans == old encoder.spans + coded.spans and models == coded.models
  claim never panics

  class = context.precision_class(coarse_shift)
  put_count(edit encoder, edit models.precision[class], edit models.high_precision, precision)
  if precision > 0 {
    ladder = Ladder.of(context.prediction, precision, coarse_shift)
    put_residual(edit encoder, edit models, context.spread(ladder), ladder.code_of(cell))
  }
}

inline fn get_cell(
  edit decoder: Decoder,
  edit models: Models,
  context: Context,
  coarse_shift: Shift,
) -> (Cell, Precision) fails Corrupt {
  spec start = (old decoder).position()
  claim never panics
  claim terminates
  claim every wanted: Cell {
    coded = cell_coded(old models, context, coarse_shift, wanted)
    if start.after(coded.spans) is some(next) {
      succeeds
        and result == (wanted, precision_of(wanted, coarse_shift))
        and decoder.position() == next
        and models == coded.models
    }
  }

  prove every wanted: Cell {
    if start.after(cell_coded(models, context, coarse_shift, wanted).spans) is some(next) {
      has_cell(start, next, models, context, coarse_shift, wanted)
    }
  } by {
    cell_in_parts(start, models, context, coarse_shift, wanted)
  }

  class = context.precision_class(coarse_shift)
  precision = get_count(edit decoder, edit models.precision[class], edit models.high_precision)
  if precision > coarse_shift + 1 { fail Corrupt {} }
  if precision == 0 { return (no_data, 0) }
  ladder = Ladder.of(context.prediction, precision, coarse_shift)
  prove every wanted: Cell {
    whole = cell_coded(old models, context, coarse_shift, wanted)
    if start.after(whole.spans) is some(next) {
      precision == precision_of(wanted, coarse_shift)
        and wanted != no_data
        and has_height(decoder.position(), next, models, whole.models, context, ladder, wanted)
    }
  }

  code = get_residual(edit decoder, edit models, context.spread(ladder))
  cell: Cell = ladder.height_of(code) else fail Corrupt {}
  (cell, precision)
}

// What's remembered of a coded cell. One with no data takes the height that was predicted for it.
// `rise` is how far it's above the cell to its north.
data Seen { height: Height = 0, rise: Rise = 0, miss: Miss = 0, precision: Precision = 1 }
type Rise = Int where -2 * max_height <= it <= 2 * max_height
type Miss = Int where 0 <= it <= 2 * max_height

// What the coded neighbors say about the next cell.
data Context { prediction: Height, west: Seen, north_west: Seen, north: Seen, north_east: Seen }

// A walk over a band's cells. The encoder and the decoder both use it, so they can't disagree about
// a context. `row` has the latest cell that was seen in each column.
data Scan {
  version: Version,
  row: List<Seen>,
  column: Size = 0,
  is_first_row: Bool = true,
  west: Seen = Seen {},
  north_west: Seen = Seen {},
} where column < row.size

inline fn Scan.new(columns: Side, version: Version) -> Scan {
  Scan { version, row: List.filled(columns, Seen {}) }
}

inline fn Scan.context(self) -> Context {
  north = if @is_first_row { @west } else { @row[@column] }
  north_east = if @is_first_row or @column + 1 == @row.size { north } else { @row[@column + 1] }
  prediction = predict(@west, @north_west, north, north_east)
  Context { prediction, west: @west, north_west: @north_west, north, north_east }
}

inline fn Scan.advance(edit self, context: Context, cell: Cell, precision: Precision) {
  height = if cell == no_data { context.prediction } else { cell }
  rise = if @is_first_row or @version == 1 { 0 } else { height - context.north.height }
  @west = Seen { height, rise, miss: (height - context.prediction).abs(), precision }
  @north_west = if @is_first_row { @west } else { context.north }
  @row[@column] = @west
  if @column + 1 < @row.size {
    @column += 1
  } else {
    (@column, @is_first_row) = (0, false)
    (@west, @north_west) = (@row[0], @row[0])
  }
}

// This spreads its weight so that rounding errors partly cancel. The heights alone would then fall
// short by a quarter of the rise from one row to the next, so that's added.
inline fn predict(west: Seen, north_west: Seen, north: Seen, north_east: Seen) -> Height {
  // It's exact on a plane, whichever way that slopes.
  claim every height: Height {
    (east, south) = (height - west.height, height - north.height)
    if north_west.height == height - east - south
        and north_east.height == height + east - south
        and [west.rise, north.rise, north_east.rise] == [south, south, south] {
      result == height
    }
  }

  heights = 3 * west.height + 2 * (north.height - north_west.height) + north_east.height
  rise = shared_rise(west.rise, north.rise, north_east.rise)
  ((heights + rise + 2) >> 2).clamp(-max_height, max_height)
}

// Returns the gentlest of three rises, or 0 if they go different ways. An average would take noise,
// or the edge of a cliff, for a slope.
inline fn shared_rise(a: Rise, b: Rise, c: Rise) -> Rise {
  max(min(a, min(b, c)), min(max(a, max(b, c)), 0))
}

// A cell's precision has a model for each class of its surroundings. Amid land, there's a class for
// each pair of how refined and how flat the neighbors are. After those come one each for 1, 2 or 3
// holes.
const refinement_classes = 16
const flatness_classes = 8
const land_classes = refinement_classes * flatness_classes
const class_count = land_classes + 3

// A cell is likelier to be refined if its neighbors were, and if they're nearly flat.
inline fn Context.precision_class(self, coarse_shift: Shift) -> Int {
  holes = Int(@west.precision == 0) + Int(@north.precision == 0) + Int(@north_east.precision == 0)
  if holes > 0 { return land_classes + holes - 1 }
  total = @west.precision + @north.precision + (@north_west.precision + @north_east.precision) / 2
  relief = (@west.height - @north.height).abs()
    + (@north.height - @north_west.height).abs()
    + (@north.height - @north_east.height).abs()
  flatness = (coarse_shift + 3 - u64(relief).bit_width()).clamp(0, flatness_classes - 1)
  min(total - 2, refinement_classes - 1) * flatness_classes + flatness
}

// How far off the prediction has been nearby, as the bit width of 12 times that many rungs.
inline fn Context.spread(self, ladder: Ladder) -> Spread {
  misses = 2 * (@west.miss + @north.miss) + @north_west.miss + @north_east.miss
  (u64(2 * misses) >> ladder.shift).bit_width()
}

type Spread = Int where 0 <= it <= 62

// The heights that have one precision. They're 2^`shift` apart, and get the codes 0, 1, 2… in order
// of their distance from the prediction. `sign` is the side that the second nearest is on, negated.
data Ladder { nearest: Rung, shift: Shift, sign: Sign }
type Rung = Int where -3 * max_height <= it <= 3 * max_height
type Sign = Int where -1 <= it <= 1

inline fn Ladder.of(prediction: Height, precision: Precision, coarse_shift: Shift) -> Ladder {
  require 1 <= precision <= coarse_shift + 1
  claim never panics

  // An even multiple of a finer step has a coarser precision, so only the odd ones are on the
  // ladder.
  shift = coarse_shift - max(precision - 2, 0)
  spacing = 1 << shift
  offset = if precision == 1 { 0 } else { spacing / 2 }
  nearest = ((prediction - offset + spacing / 2) & -spacing) + offset
  Ladder { nearest, shift, sign: if prediction > nearest { -1 } else { 1 } }
}

inline fn Ladder.code_of(self, height: Height) -> u64 {
  claim result < 1 << 63
  claim never panics

  leb128.zigzag(((height - @nearest) >> @shift) * @sign)
}

inline fn Ladder.height_of(self, code: u64) -> Height? {
  distance = try leb128.from_zigzag(code).checked_mul(@sign * (1 << @shift))
  Height.of(try @nearest.checked_add(distance))
}

data Models {
  precision: [Model; class_count],
  high_precision: Model,
  residual: [Model; 63],
  outlier_width: Model,
  high_width: Model,
}

fn Models.new() -> Models {
  fresh = Model.new()
  Models {
    precision: [fresh; class_count],
    high_precision: fresh,
    residual: [fresh; 63],
    outlier_width: fresh,
    high_width: fresh,
  }
}

// The low bits of a large residual are noise, so they're written plainly, and the rest is a symbol.
fn noise_bits(spread: Spread) -> BitCount { max(spread - 5, 0) }

// The last symbol stands for an outlier, whose excess follows as its bit width and its bits.
inline fn put_residual(edit encoder: Encoder, edit models: Models, spread: Spread, code: u64) {
  spec coded = residual_coded(old models, spread, code)
  proved require code < 1 << 63
  claim encoder.spans == old encoder.spans + coded.spans and models == coded.models
  claim never panics

  high = code >> noise_bits(spread)
  encoder.put(edit models.residual[spread], Int(min(high, max_symbol)))
  if high >= max_symbol {
    excess = high - max_symbol
    put_count(edit encoder, edit models.outlier_width, edit models.high_width, excess.bit_width())
    encoder.put_bits(excess, excess.bit_width())
  }

  encoder.put_bits(code, noise_bits(spread))
}

inline fn get_residual(edit decoder: Decoder, edit models: Models, spread: Spread) -> u64
    fails Corrupt {
  spec start = (old decoder).position()
  claim never panics
  claim terminates
  claim every wanted: u64 {
    coded = residual_coded(old models, spread, wanted)
    if wanted < 1 << 63 and start.after(coded.spans) is some(next) {
      succeeds and result == wanted and decoder.position() == next and models == coded.models
    }
  }

  prove every wanted: u64 {
    if wanted < 1 << 63
        and start.after(residual_coded(models, spread, wanted).spans) is some(next) {
      has_residual(start, next, models, spread, wanted)
    }
  } by {
    residual_in_parts(start, models, spread, wanted)
  }

  var high = u64(decoder.get(edit models.residual[spread]))
  if high == max_symbol {
    high += decoder.get_bits(
      get_count(edit decoder, edit models.outlier_width, edit models.high_width)
    )
  }

  noise = decoder.get_bits(noise_bits(spread))
  with_noise(high, noise_bits(spread), noise) else fail Corrupt {}
}

inline fn with_noise(high: u64, count: BitCount, noise: u64) -> u64? {
  (try high.checked_mul(u64(1) << count)) | noise
}

// A count is a sum of symbols, which ends with the first that isn't the largest.
inline fn put_count(edit encoder: Encoder, edit first: Model, edit later: Model, count: BitCount) {
  spec coded = count_coded(old first, old later, count)
  claim encoder.spans == old encoder.spans + coded.spans
  claim first == coded.first and later == coded.later
  claim never panics

  encoder.put(edit first, min(count, max_symbol))
  for done in max_symbol..count + 1 by max_symbol {
    spec rest = run_of(later, count - done)

    invariant encoder.spans + rest.spans == old encoder.spans + coded.spans
      and rest.model == coded.later

    encoder.put(edit later, min(count - done, max_symbol))
  }
}

inline fn get_count(edit decoder: Decoder, edit first: Model, edit later: Model) -> BitCount
    fails Corrupt {
  spec start = (old decoder).position()
  claim never panics
  claim terminates
  claim every wanted: BitCount {
    coded = count_coded(old first, old later, wanted)
    if start.after(coded.spans) is some(next) {
      succeeds
        and result == wanted
        and decoder.position() == next
        and first == coded.first
        and later == coded.later
    }
  }

  var symbol = decoder.get(edit first), count: BitCount = symbol
  while symbol == max_symbol {
    invariant every wanted: BitCount {
      coded = count_coded(old first, old later, wanted)
      if start.after(coded.spans) is some(next) {
        rest = run_of(later, if symbol == max_symbol { wanted - count } else { -1 })
        (if symbol == max_symbol { count <= wanted } else { count == wanted })
          and first == coded.first
          and rest.model == coded.later
          and decoder.position().after(rest.spans) == next
      }
    }

    decreases 2 * (63 - count) + Int(symbol == max_symbol)

    symbol = decoder.get(edit later)
    count = BitCount.of(count + symbol) else fail Corrupt {}
  }

  count
}
