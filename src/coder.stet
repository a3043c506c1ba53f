// Compresses a grid, and checks the very bytes that will be saved.
import ./ascii_grid { Raster }
import ./audit
import ./flood { Flood }
import ./grid { Grid, Side, max_height }
import ./holes
import ./number { Number, Places }
import ./packed { Contents }
import ./repair
import ./rounding { Limits, Tolerance, Window, are_windows_for }
import ./spelling
import ./spill_windows
import ./tuning

// How far a height may move, in the units that the grid's text uses.
pub type Distance { pub readonly value: Number } where value.units >= 0

pub Distance is Shown {
  fn text(self) -> Text { "{@value}" }
}

pub Distance is FromText {
  misfit = "must be a number that's 0 or more, of up to 17 digits, such as 0.05"

  fn read(text: Str) -> Distance? {
    claim if result is some(found) { spelling.means(text, found.value.units, found.value.places) }

    value = number.parse(text) catch _ { return none }
    if value.units >= 0 { Distance { value } } else { none }
  }
}

// Rounds down, so that the result never allows more than the distance does.
pub fn Distance.in_units(self, places: Places) -> Tolerance {
  claim result * pow10(@value.places) <= @value.units * pow10(places)

  // Nor does it give up a whole unit of it.
  claim result == max_height or (result + 1) * pow10(@value.places) > @value.units * pow10(places)

  spec gap = (places - @value.places).abs()
  proof pow10_of_sum(min(places, @value.places), gap)
  prove Int(10).power(gap) == pow10(gap)
  if places < @value.places { return @value.units / 10.pow(@value.places - places) }

  // A tolerance too large for a height is no use, since the coarse step has to be a height too.
  number.scale(@value.units, places - @value.places) else max_height
}

pub fn limits_for(land: Raster, tolerance: Distance) -> Limits {
  claim result.tolerance * pow10(tolerance.value.places)
    <= tolerance.value.units * pow10(land.places)

  Limits { tolerance: tolerance.in_units(land.places), reserved: holes.reserved_in(land) }
}

// `decoded` is what unpacking `file` gives. The spills are only counted if they were kept.
pub data Encoded { file: List<u8>, decoded: Contents, spill_count: Size? }

pub spec fn keeps_promises(file: [u8], land: Raster, crests: [Bool], tolerance: Distance) -> Bool {
  opaque

  packed.unpack(file) returns decoded
    and decoded.raster.header == land.header
    and decoded.raster.places == land.places
    and (if holes.are_unambiguous(land) { holes.are_unambiguous(decoded.raster) })
    and audit.is_faithful(land.grid, crests, limits_for(land, tolerance), decoded.raster.grid)
}

// The decoded grid has the same basins as the land, with the same spills and levels.
pub spec fn keeps_spills(file: [u8], land: Grid) -> Bool {
  opaque

  packed.unpack(file) returns decoded and have_same_spills(land, decoded.raster.grid)
}

spec fn have_same_spills(a: Grid, b: Grid) -> Bool {
  opaque

  every before: Flood {
    every after: Flood {
      if before.is_of(a) and after.is_of(b) { before == after }
    }
  }
}

pub fn encode(
  land: Raster,
  crests: [Bool],
  tolerance: Distance,
  keep_spills: Bool = false,
) -> Encoded {
  proved require land.is_whole() and land.header.reads_back()
  proved require crests.size == land.grid.cells.size
  claim packed.unpack(result.file) == result.decoded
  claim keeps_promises(result.file, land, crests, tolerance)
  claim if keep_spills { keeps_spills(result.file, land.grid) }

  // So the final check never fails. It stays, to catch a fault in the compiler or the machine.
  claim never panics
  claim terminates

  limits = limits_for(land, tolerance)
  kept: KeptSpills? = if keep_spills { spills_to_keep(land.grid) } else { none }
  windows: [Window]? = kept?.windows
  file = compress(land, crests, tuning.best_limits(land.grid, crests, limits, windows), windows)
  decoded = packed.unpack(file) catch e { panic("the compressed grid {e.message}") }
  back = decoded.raster
  has_same_header = back.header == land.header and back.places == land.places
  is_faithful = audit.passes(land.grid, crests, limits, back.grid)
  is_in_windows = if windows is some(all) { audit.fits_windows(all, back.grid) } else { true }
  if not (has_same_header and is_faithful and is_in_windows) {
    panic("the compressed grid failed its final check")
  }

  proof if windows is some(all) { spills_are_kept(land.grid, all, back.grid) }
  Encoded { file, decoded, spill_count: kept?.count }
}

// How many spills the land has, and the windows that keep them.
data KeptSpills { count: Size, windows: List<Window> }

fn spills_to_keep(land: Grid) -> KeptSpills {
  claim are_spill_windows(result.windows, land)
  claim every at, window in result.windows { window.has(land.cells[at]) }
  claim never panics
  claim terminates

  found = flood.of(land)
  windows = spill_windows.of(land, found)
  prove every other: Flood {
    if other.is_of(land) { other == found }
  } by {
    flood.only_one_flood(land, other, found)
  }

  KeptSpills { count: found.basins.sinks.size, windows }
}

spec fn are_spill_windows(windows: [Window], land: Grid) -> Bool {
  windows.size == land.cells.size and every found: Flood {
    if found.is_of(land) { spill_windows.would_keep_flood(windows, land, found) }
  }
}

proof fn spills_are_kept(land: Grid, windows: [Window], back: Grid) {
  require are_spill_windows(windows, land), spill_windows.is_within(windows, land, back)
  claim have_same_spills(land, back)

  prove every before: Flood {
    every after: Flood {
      if before.is_of(land) and after.is_of(back) { before == after }
    }
  } by {
    spill_windows.flood_is_kept(land, before, windows, back)
    flood.only_one_flood(back, before, after)
  }
}

fn compress(land: Raster, crests: [Bool], limits: Limits, windows: [Window]?) -> List<u8> {
  proved require land.is_whole() and land.header.reads_back()
  proved require crests.size == land.grid.cells.size and are_windows_for(windows, crests.size)

  rows = band_rows(land.grid.columns)
  rounded = repair.round_safely(land.grid, crests, limits, rows, windows)
  raster = Raster { header: land.header, places: land.places, grid: rounded }
  packed.pack(Contents { raster, coarse_shift: limits.coarse_shift() }, rows)
}

// A band has to be large enough to pay for training its models, and tall enough that few of its
// rows are seams. It doesn't depend on the number of cores, so neither does the file.
fn band_rows(columns: Side) -> Side { max((1 << 19) / columns, 32) }
