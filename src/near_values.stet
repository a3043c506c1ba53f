// A GIS compares a cell with NODATA_value as a 32-bit float, so it takes a whole range of values
// for holes. Those that don't mark no data here are called near.
import ./grid { Cell, Height, max_digits, max_height, no_data }
import ./grid_text { are_finer }
import ./number { Places }

// The range `start..end`, which has the NODATA_value itself too. It counts in units of 10^-17, so
// it suits any number of places.
pub data NearValues { start: i128 = 0, end: i128 = 0 }

// Every height is closer to 0 than this, in those units.
const bound = i128(max_height + 1) * (max_height + 1)

pub fn of(no_data_word: Str) -> NearValues {
  claim never panics
  claim terminates

  marker = no_data_word.to_f32() else return NearValues {}
  NearValues { start: end_of(float => float < marker), end: end_of(float => float <= marker) }
}

pub fn NearValues.has(self, units: Height, places: Places) -> Bool {
  @start <= number.in_finest_units(units, places) < @end
}

// The same range in one grid's units, which is quicker to test.
pub data NearHeights { start: Int = 0, end: Int = 0 }

pub fn NearHeights.has(self, height: Height) -> Bool { height < @end and height >= @start }

pub fn NearValues.in_places(self, places: Places) -> NearHeights {
  claim every height: Height { result.has(height) == @has(height, places) }

  NearHeights { start: first_height_from(@start, places), end: first_height_from(@end, places) }
}

// Returns the lowest height that's at least `value`, or one past the highest.
fn first_height_from(value: i128, places: Places) -> Int {
  count = 2 * max_height + 1
  count.partition_point(i => number.in_finest_units(i - max_height, places) < value) - max_height
}

// For a word that has too many digits to be a height.
pub fn is_near(word: [u8], no_data_word: Str) -> Bool {
  word.to_f32() is some(float) and float == no_data_word.to_f32()
}

// Returns the first value whose float isn't `is_low`. Each is read from text, since dividing floats
// would round more than once, and could misplace the range's edge.
fn end_of(is_low: fn(F32) -> Bool) -> i128 {
  var low = -bound, high = bound
  while low < high {
    decreases high - low

    middle = low + (high - low) / 2
    if "{middle}e-{max_digits}".to_f32() is some(float) and is_low(float) {
      low = middle + 1
    } else {
      high = middle
    }
  }

  low
}

// No height is in the range.
pub spec fn are_clear(near: NearValues, cells: [Cell], places: Places) -> Bool {
  opaque

  every cell in cells { cell == no_data or not near.has(cell, places) }
}

pub proof fn same_in_finer_places(
  near: NearValues,
  was: Height,
  places: Places,
  now: Height,
  finest: Places,
) {
  require places <= finest, now == was * pow10(finest - places)
  claim near.has(now, finest) == near.has(was, places)

  pow10_of_sum(finest - places, max_digits - finest)
}

// So a height that was checked as it was read needn't be checked again after rescaling.
pub proof fn still_clear(
  near: NearValues,
  was: [Cell],
  places: Places,
  now: [Cell],
  finest: Places,
) {
  require are_clear(near, was, places), places <= finest, are_finer(was, now, finest - places)
  claim are_clear(near, now, finest)

  prove every i in 0..now.size { now[i] == no_data or not near.has(now[i], finest) } by {
    if now[i] != no_data { same_in_finer_places(near, was[i], places, now[i], finest) }
  }
}
