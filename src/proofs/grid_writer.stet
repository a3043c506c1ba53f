// Lemmas for writing a grid in pieces.
part of grid_writer

proof fn text_grows(text: [u8], more: [u8], raster: Raster, start: Int, middle: Int, end: Int) {
  claim if is_text_of(text, raster, start, middle) and is_text_of(more, raster, middle, end) {
    is_text_of(text + more, raster, start, end)
  }

  if is_text_of(text, raster, start, middle) and is_text_of(more, raster, middle, end) {
    (front, back) = (raster.grid.cells[start..middle], raster.grid.cells[middle..end])
    grid_text.texts_join(text, more, raster.header.no_data_word, front, back, raster.places)
  }
}

proof fn texts_grow(pieces: [List<u8>], raster: Raster, start: Int, end: Int, each_size: Int) {
  require 0 <= start <= end <= raster.grid.cells.size,
    every k, piece in pieces {
      is_text_of(piece, raster, start + k * each_size, min(start + k * each_size + each_size, end))
    }

  decreases pieces.size
  claim is_text_of(
    pieces.flat_map(piece => piece),
    raster,
    start,
    min(start + pieces.size * each_size, end),
  )

  if pieces.size > 0 {
    k = pieces.size - 1
    first = start + k * each_size
    texts_grow(pieces[..k], raster, start, end, each_size)
    text_grows(
      pieces[..k].flat_map(piece => piece),
      pieces[k],
      raster,
      start,
      first,
      min(first + each_size, end),
    )
  }
}
