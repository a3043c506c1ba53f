// Why a header's lines read back as the same header.
part of header

spec fn Line.is_valid(self) -> Bool {
  is_word(@name) and is_word(@value) and key_of(@name) == @key and @key != :dx and @key != :dy
}

spec fn are_valid(lines: [Line]) -> Bool {
  every j in 0..lines.size {
    lines[j].is_valid() and every i in 0..j { lines[i].key != lines[j].key }
  }
}

spec fn listing(lines: [Line]) -> [u8] {
  lines.flat_map(line => line.name.bytes + " " + line.value.bytes + "\n")
}

spec fn placing(lines: [Line]) -> [Line] { lines.filter(line => line.key != :nodata_value) }

spec fn gap_before(line: Int) -> [u8] {
  if line == 0 { [] } else { ['\n'] }
}

proof fn word_is_first(text: [u8], gap: [u8], word: [u8], rest: [u8]) {
  require text == gap + word + rest, is_word(word), rest.size > 0, rest[0] <= ' '
  require every byte in gap { byte <= ' ' }
  claim first_word(text) == (word, rest)
}

// The lines that `Header.lines` writes.
spec fn rewritten(lines: [Line]) -> [Line] {
  value = value_of(lines, :nodata_value) else default_no_data
  placing(lines) + [Line { key: :nodata_value, name: "NODATA_value", value }]
}

proof fn placing_is_valid(lines: [Line]) {
  require are_valid(lines)
  decreases lines.size
  claim are_valid(placing(lines))

  if lines.size > 0 { placing_is_valid(lines[..lines.size - 1]) }
}

proof fn few_lines(lines: [Line]) {
  require are_valid(lines)
  claim lines.size <= Key.all.size

  pigeonhole_in_range(lines, line => Int(line.key), 0, Key.all.size)
}

proof fn rewriting_keeps_values(lines: [Line]) {
  require are_valid(lines), lines.size <= Key.all.size
  claim are_valid(rewritten(lines)) and placing(rewritten(lines)) == placing(lines)
  claim every key: Key {
    value_of(rewritten(lines), key)
      == if key == :nodata_value {
        some(value_of(lines, key) else default_no_data)
      } else {
        value_of(lines, key)
      }
  }

  placing_is_valid(lines)
  prove are_valid(rewritten(lines))
}

spec fn describes(lines: [Line], head: Header) -> Bool {
  side(lines, :ncols) returns columns
    and side(lines, :nrows) returns rows
    and outline_of(lines, columns, rows) returns outline
    and (columns, rows, outline) == (head.columns, head.rows, head.outline)
    and head.placement == listing(placing(lines))
    and head.no_data_word == (value_of(lines, :nodata_value) else default_no_data)
    and can_mark_no_data(head.no_data_word)
}

spec fn are_lines_of(lines: [Line], head: Header) -> Bool {
  are_valid(lines) and describes(lines, head) and listing(lines) == head.written()
}

// So a header's lines aren't taken for a byte-order mark.
proof fn starts_in_ascii(head: Header) {
  require head.reads_back()
  claim head.written()[0] < 128

  prove every lines: List<Line> {
    if are_lines_of(lines, head) { head.written()[0] < 128 }
  } by {
    prove lines == [lines[0]] + lines[1..] and lines[0].is_valid()
  }
}

spec fn place_alike(a: [Line], b: [Line]) -> Bool {
  every key: Key { key == :nodata_value or value_of(a, key) == value_of(b, key) }
}

proof fn same_outline(a: [Line], b: [Line], columns: Side, rows: Side) {
  require place_alike(a, b)
  claim if outline_of(a, columns, rows) returns found {
    identical(outline_of(b, columns, rows), found)
  }
}

proof fn rewritten_reads_back(lines: [Line], head: Header) {
  require are_valid(lines), describes(lines, head)
  claim head.reads_back()

  few_lines(lines)
  rewriting_keeps_values(lines)
  again = rewritten(lines)
  prove side(again, :ncols) == head.columns and side(again, :nrows) == head.rows
  same_outline(lines, again, head.columns, head.rows)
  prove describes(again, head)
  prove are_lines_of(again, head)
}
