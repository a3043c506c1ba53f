// The spans that each part of a band is coded as, and the models that it leaves. These only link
// the encoder's proof to the decoder's, so a mistake here can't make the round trip's claim say
// less.
part of band

// ## A count

spec data Run { spans: List<Span>, model: Model }

// The symbols after a count's first, when they have `left` to add up to.
spec fn run_of(model: Model, left: Int) -> Run {
  decreases left + max_symbol

  if left < 0 { return Run { spans: [], model } }
  symbol = min(left, max_symbol)
  rest = run_of(learned(model, symbol), left - max_symbol)
  Run { spans: [span_of(model, symbol)] + rest.spans, model: rest.model }
}

spec data CodedCount { spans: List<Span>, first: Model, later: Model }

spec fn count_coded(first: Model, later: Model, count: BitCount) -> CodedCount {
  opaque

  claim result.spans.size > 0

  (symbol, rest) = (min(count, max_symbol), run_of(later, count - max_symbol))
  CodedCount {
    spans: [span_of(first, symbol)] + rest.spans,
    first: learned(first, symbol),
    later: rest.model,
  }
}

// ## A residual

spec data Coded { spans: List<Span>, models: Models }

spec fn residual_coded(models: Models, spread: Spread, code: u64) -> Coded {
  opaque

  high = code >> noise_bits(spread)
  symbol = Int(min(high, max_symbol))
  var spans: List<Span> = [span_of(models.residual[spread], symbol)], next = models
  next.residual[spread] = learned(models.residual[spread], symbol)
  if high >= max_symbol {
    excess = u64(high - max_symbol)
    width = count_coded(models.outlier_width, models.high_width, width_of(excess))
    spans = spans + width.spans + bit_spans(excess, 0, width_of(excess))
    next.outlier_width = width.first
    next.high_width = width.later
  }

  Coded { spans: spans + bit_spans(code, 0, noise_bits(spread)), models: next }
}

spec fn width_of(excess: u64) -> BitCount { min(excess.bit_width(), 63) }

// Whether the residual's parts lie between `start` and `end`, and add up to it.
spec fn has_residual(
  start: Position,
  end: Position,
  models: Models,
  spread: Spread,
  code: u64,
) -> Bool {
  noise = noise_bits(spread)
  high = code >> noise
  var at =
    start.after_one(span_of(models.residual[spread], Int(min(high, max_symbol)))) else return false
  if high >= max_symbol {
    excess = u64(high - max_symbol)
    width = width_of(excess)
    if entropy.low_bits(excess, width) != excess { return false }
    at = at.after(count_coded(models.outlier_width, models.high_width, width).spans)
      else return false
    at = at.after(bit_spans(excess, 0, width)) else return false
  }

  at.after(bit_spans(code, 0, noise)) == end
    and with_noise(high, noise, entropy.low_bits(code, noise)) == code
}

proof fn noise_rejoins(code: u64, count: BitCount) {
  claim with_noise(code >> count, count, entropy.low_bits(code, count)) == code
}

proof fn width_is_enough(excess: u64) {
  require excess < 1 << 63
  claim entropy.low_bits(excess, width_of(excess)) == excess
}

proof fn residual_in_parts(start: Position, models: Models, spread: Spread, code: u64) {
  require code < 1 << 63
  claim if start.after(residual_coded(models, spread, code).spans) is some(end) {
    has_residual(start, end, models, spread, code)
  }

  noise_rejoins(code, noise_bits(spread))
  high = code >> noise_bits(spread)
  symbol = [span_of(models.residual[spread], Int(min(high, max_symbol)))]
  noise = bit_spans(code, 0, noise_bits(spread))
  if high >= max_symbol {
    excess = u64(high - max_symbol)
    width_is_enough(excess)
    width = count_coded(models.outlier_width, models.high_width, width_of(excess)).spans
    bits = bit_spans(excess, 0, width_of(excess))
    entropy.after_both(start, symbol + width + bits, noise)
  }
}

// ## A cell

spec fn precision_coded(
  models: Models,
  context: Context,
  coarse_shift: Shift,
  precision: Precision,
) -> Coded {
  class = context.precision_class(coarse_shift)
  count = count_coded(models.precision[class], models.high_precision, precision)
  var next = models
  next.precision[class] = count.first
  next.high_precision = count.later
  Coded { spans: count.spans, models: next }
}

spec fn cell_coded(models: Models, context: Context, coarse_shift: Shift, cell: Cell) -> Coded {
  opaque

  claim result.spans.size > 0

  precision = precision_of(cell, coarse_shift)
  front = precision_coded(models, context, coarse_shift, precision)
  if precision == 0 { return front }
  ladder = Ladder.of(context.prediction, precision, coarse_shift)
  back = residual_coded(front.models, context.spread(ladder), ladder.code_of(cell))
  Coded { spans: front.spans + back.spans, models: back.models }
}

spec fn has_cell(
  start: Position,
  end: Position,
  models: Models,
  context: Context,
  coarse_shift: Shift,
  cell: Cell,
) -> Bool {
  precision = precision_of(cell, coarse_shift)
  (front, whole) = (
    precision_coded(models, context, coarse_shift, precision),
    cell_coded(models, context, coarse_shift, cell),
  )
  middle = start.after(front.spans) else return false
  if precision == 0 { return middle == end and front.models == whole.models }
  ladder = Ladder.of(context.prediction, precision, coarse_shift)
  has_height(middle, end, front.models, whole.models, context, ladder, cell)
}

spec fn has_height(
  start: Position,
  end: Position,
  before: Models,
  after: Models,
  context: Context,
  ladder: Ladder,
  height: Height,
) -> Bool {
  code = ladder.code_of(height)
  coded = residual_coded(before, context.spread(ladder), code)
  ladder.height_of(code) == height and start.after(coded.spans) == end and coded.models == after
}

// A height is on the ladder for its own precision.
proof fn ladder_reads_back(prediction: Height, coarse_shift: Shift, height: Height) {
  spec ladder = Ladder.of(prediction, precision_of(height, coarse_shift), coarse_shift)
  claim ladder.code_of(height) < 1 << 63 and ladder.height_of(ladder.code_of(height)) == height

  on_a_rung(
    prediction,
    height,
    ladder.shift,
    precision_of(height, coarse_shift) == 1,
    ladder.nearest,
  )
  rung_reads_back(ladder, height)
}

proof fn on_a_rung(
  prediction: Height,
  height: Height,
  shift: Shift,
  is_coarse: Bool,
  nearest: Int,
) {
  spec spacing = 1 << shift
  spec offset = if is_coarse { 0 } else { spacing / 2 }

  require nearest == ((prediction - offset + spacing / 2) & -spacing) + offset
  require is_coarse == (height % spacing == 0),
    is_coarse or (shift > 0 and height % (1 << (shift - 1)) == 0)

  claim (height - nearest) % spacing == 0 and nearest.abs() <= 3 * max_height by { cases shift }
}

proof fn rung_reads_back(ladder: Ladder, height: Height) {
  require (height - ladder.nearest) % (1 << ladder.shift) == 0
  require ladder.nearest.abs() <= 3 * max_height, ladder.sign.abs() == 1
  claim ladder.code_of(height) < 1 << 63 and ladder.height_of(ladder.code_of(height)) == height

  rungs = (height - ladder.nearest) >> ladder.shift
  prove rungs * (1 << ladder.shift) == height - ladder.nearest
      and rungs.abs() <= 4 * max_height by {
    cases ladder.shift
  }
}

proof fn cell_in_parts(
  start: Position,
  models: Models,
  context: Context,
  coarse_shift: Shift,
  cell: Cell,
) {
  claim if start.after(cell_coded(models, context, coarse_shift, cell).spans) is some(end) {
    has_cell(start, end, models, context, coarse_shift, cell)
  }

  precision = precision_of(cell, coarse_shift)
  if precision > 0 {
    ladder_reads_back(context.prediction, coarse_shift, cell)
    ladder = Ladder.of(context.prediction, precision, coarse_shift)
    front = precision_coded(models, context, coarse_shift, precision)
    back = residual_coded(front.models, context.spread(ladder), ladder.code_of(cell))
    entropy.after_both(start, front.spans, back.spans)
  }
}

// ## A band

spec data Progress { spans: List<Span>, models: Models, scan: Scan }

// Where coding stands after the first `count` cells.
spec fn progress(
  cells: [Cell],
  columns: Side,
  coarse_shift: Shift,
  version: Version,
  count: Int,
) -> Progress {
  decreases count

  if not (0 < count <= cells.size) {
    return Progress {
      spans: [],
      models: Models.new(),
      scan: Scan.new(min(columns, Size.max_items()), version),
    }
  }

  progress(cells, columns, coarse_shift, version, count - 1).then(coarse_shift, cells[count - 1])
}

spec fn Progress.then(self, coarse_shift: Shift, cell: Cell) -> Progress {
  context = @scan.context()
  coded = cell_coded(@models, context, coarse_shift, cell)
  var scan = @scan
  scan.advance(context, cell, precision_of(cell, coarse_shift))
  Progress { spans: @spans + coded.spans, models: coded.models, scan }
}

spec fn reached(stream: [u8], spans: [Span]) -> Position? {
  (try entropy.start_of(stream)).after(spans)
}

spec fn comes_next(
  stream: [u8],
  before: Progress,
  after: Progress,
  coarse_shift: Shift,
  cell: Cell,
) -> Bool {
  after == before.then(coarse_shift, cell)
    and reached(stream, before.spans) is some(start)
    and reached(stream, after.spans) is some(end)
    and start.after(cell_coded(before.models, before.scan.context(), coarse_shift, cell).spans)
      == end
}

proof fn next_cell_is_there(
  stream: [u8],
  cells: [Cell],
  columns: Side,
  coarse_shift: Shift,
  version: Version,
  at: Int,
) {
  require is_stream_of(stream, cells, columns, coarse_shift, version), 0 <= at < cells.size
  decreases cells.size - at

  spec before = progress(cells, columns, coarse_shift, version, at)
  claim comes_next(
    stream,
    before,
    progress(cells, columns, coarse_shift, version, at + 1),
    coarse_shift,
    cells[at],
  )

  if at + 1 < cells.size {
    next_cell_is_there(stream, cells, columns, coarse_shift, version, at + 1)
  }

  if entropy.start_of(stream) is some(start) {
    coded = cell_coded(before.models, before.scan.context(), coarse_shift, cells[at])
    entropy.after_both(start, before.spans, coded.spans)
  }
}
