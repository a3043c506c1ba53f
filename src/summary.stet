// What `encode` tells its user.
import ./coder { Encoded }
import ./grid { Grid, Height, no_data }
import ./number { Number }
import ./rounding

pub fn of(land: Grid, crests: [Bool], encoded: Encoded) -> Text {
  spec back = encoded.decoded.raster.grid.cells
  proved require back.size == land.cells.size and crests.size == land.cells.size
  proved require every at in 0..back.size { (back[at] - land.cells[at]).abs() <= grid.max_height }
  claim never panics

  decoded = encoded.decoded
  var crest_count = 0, refined_count = 0, largest_change = 0
  for at, height in decoded.raster.grid.cells {
    if height == no_data { continue }
    crest_count += Int(crests[at])
    refined_count += Int((rounding.extra_bits(height, decoded.coarse_shift) > 0) & (not crests[at]))
    largest_change = max(largest_change, (height - land.cells[at]).abs())
  }

  bits = 8.0 * F64(encoded.file.size) / F64(land.cells.size)
  change = Number { units: Height(largest_change), places: decoded.raster.places }
  step = Number { units: 1 << decoded.coarse_shift, places: decoded.raster.places }
  spills = if encoded.spill_count is some(count) {
    "\n{counted(count, "spill")} kept exact"
  } else {
    ""
  }

  """
    {counted(land.cells.size, "cell")} in {counted(encoded.file.size, "byte")}, {bits.to_fixed(2)} bits for each
    {counted(crest_count, "crest cell")} kept exact, and {counted(refined_count, "other cell")} refined
    the rest rounded to steps of {step}, and no height moved by more than {change}{spills}
    """
}

fn counted(count: Int, noun: Str) -> Text {
  "{count.with_commas()} {noun}{if count == 1 { "" } else { "s" }}"
}
