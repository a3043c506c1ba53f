// Rounds heights to multiples of a power of two, as coarsely as the tolerance allows, and refines
// them a step at a time. A rounded height's trailing zero bits say how coarse it is, so its
// precision needn't be kept anywhere else.
import ./grid { Cell, Height, max_height, no_data }
import ./holes { Reserved }

// A step of 2^shift. The largest is still a Height.
pub type Shift = Int where 0 <= it <= max_shift
pub const max_shift = 56

pub type Tolerance = Int where 0 <= it <= max_height

// No height may be rounded to a reserved one.
pub data Limits { tolerance: Tolerance, reserved: Reserved = Reserved {} }

// The heights that one cell may be rounded to, whatever else the limits allow.
pub data Window { low: Cell = -max_height, high: Cell = no_data }

pub fn Window.has(self, height: Cell) -> Bool { @low <= height <= @high }

// A grid that has windows has one for each cell. Without them, every cell is free.
pub spec fn are_windows_for(windows: [Window]?, size: Int) -> Bool {
  if windows is some(all) { all.size == size }
}

// Whether the cell at `at` is in its window, if it has one.
pub spec fn fits(windows: [Window]?, at: Int, height: Cell) -> Bool {
  if windows is some(all) and 0 <= at < all.size { all[at].has(height) }
}

pub fn windows_in(windows: [Window]?, start: Size, end: Size) -> [Window]? {
  (try windows)[start..end]
}

// The largest step that can't move a height by more than the tolerance.
pub fn Limits.coarse_shift(self) -> Shift { min(u64(@tolerance).bit_width(), max_shift) }

pub fn Limits.round(self, height: Height, window: Window = Window {}) -> Height {
  claim (result - height).abs() <= @tolerance
  claim result == height or (window.has(result) and not @reserved.has(result))

  @coarsest_within(height, window, @coarse_shift(), @tolerance)
}

// Returns the coarsest rounding of `height` that's closer to it than `rounded` is.
pub fn Limits.refine(self, height: Height, rounded: Height, window: Window = Window {}) -> Height {
  require rounded != height
  claim (result - height).abs() < (rounded - height).abs()
  claim result == height or (window.has(result) and not @reserved.has(result))

  @coarsest_within(height, window, shift_of(rounded, @coarse_shift()), (rounded - height).abs() - 1)
}

// Returns the largest step, up to the coarse one, that `rounded` is a multiple of.
fn shift_of(rounded: Height, coarse_shift: Shift) -> Shift {
  claim result <= coarse_shift

  min(u64.wrap(rounded).trailing_zeros(), coarse_shift)
}

// Whether the coarse step has to be halved exactly `count` times to reach `rounded`.
pub spec fn needs_halvings(rounded: Int, coarse_shift: Shift, count: Int) -> Bool {
  opaque

  0 <= count <= coarse_shift
    and rounded % (1 << (coarse_shift - count)) == 0
    and (count == 0 or rounded % (1 << (coarse_shift - count + 1)) != 0)
}

pub fn extra_bits(rounded: Height, coarse_shift: Shift) -> Shift {
  claim needs_halvings(rounded, coarse_shift, result)

  coarse_shift - shift_of(rounded, coarse_shift)
}

fn Limits.coarsest_within(
  self,
  height: Height,
  window: Window,
  from: Shift,
  max_error: Int,
) -> Height {
  for shift in reverse 1..from + 1 {
    step = 1 << shift
    some(nearest) = Height.of((height + step / 2) & -step) else continue
    if (nearest - height).abs() <= max_error
        and window.has(nearest)
        and not @reserved.has(nearest) {
      return nearest
    }
  }

  height
}
