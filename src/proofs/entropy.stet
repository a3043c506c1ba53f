// Lemmas for the entropy coder.
part of entropy

proof fn keeps_order(low: i16, low_target: i16, high: i16, high_target: i16, rate: Rate) {
  require 0 <= low < high, 0 <= low_target < high_target
  claim moved(low, low_target, rate) < moved(high, high_target, rate)
}

proof fn estimate_is_close(state: Int, size: Int, reciprocal: Int) {
  require 0 <= state < 1 << 64, 1 <= size, reciprocal == ((1 << 64) - 1) / size

  spec estimate = state * reciprocal / (1 << 64)
  claim 0 <= state - estimate * size < 2 * size

  prove (1 << 64) - size <= reciprocal * size < 1 << 64
  prove estimate * size * (1 << 64) <= state * reciprocal * size < (estimate + 1) * size * (1 << 64)
}

pub proof fn after_both(start: Position, front: [Span], back: [Span]) {
  decreases front.size
  claim start.after(front + back)
    == if start.after(front) is some(middle) { middle.after(back) } else { none }

  if front.size > 0 {
    if start.after_one(front[0]) is some(next) { after_both(next, front[1..], back) }
  }
}

// The words are saved last first.
spec fn bytes_of(words: [u32]) -> List<u8> {
  claim result.size == 4 * words.size

  last = words.last() else return []
  word_bytes(last) + bytes_of(words[..words.size - 1])
}

spec fn word_bytes(n: u32) -> List<u8> {
  [u8.wrap(n), u8.wrap(n >> 8), u8.wrap(n >> 16), u8.wrap(n >> 24)]
}

spec fn with_span(state: Int, span: Span) -> Int {
  state + state / span.size * (slots - span.size) + span.start
}

// The state `was` is cut down to `kept` if it needs room, and takes in a span. Reading undoes both.
proof fn span_reads_back(span: Span, was: Int, old_rest: [u8], kept: Int, rest: [u8]) {
  require least_state <= was < 1 << 63
  require if was / (1 << 48) >= span.size {
    kept == was / (1 << 32) and rest == word_bytes(u32(was % (1 << 32))) + old_rest
  } else {
    kept == was and rest == old_rest
  }

  spec state = with_span(kept, span)
  claim least_state <= state < 1 << 63
  claim Position { state, rest }.after_one(span) == Position { state: was, rest: old_rest }
}

proof fn bits_read_back(wanted: u64, done: BitCount, width: BitCount, slot: u64) {
  require 1 <= width <= slot_bits, done + width <= 63, slot < slots

  spec (span, bits) = (bits_span(wanted >> done, width), slot >> (slot_bits - width))

  require span.start <= slot < span.start + span.size

  claim bits_span(bits, width) == span
  claim low_bits(wanted, done) | (bits << done) == low_bits(wanted, done + width)

  prove bits == (wanted >> done) & ((u64(1) << width) - 1)
}

// The most spans that could have made a state this large: about 2,048 for each bit above 15.
spec fn room_in(state: Int) -> Int {
  decreases state
  claim result >= 0

  if state >= 65_536 { return 2048 + room_in(state / 2) }
  if state >= 49_152 { 1100 + (state - 49_152) / 22 } else { max(state - 32_768, 0) / 15 }
}

proof fn growth_takes_room(state: Int, grown: Int) {
  require state >= slots, grown >= state + max_symbol * state / slots
  decreases state
  claim room_in(grown) > room_in(state)

  if state >= 65_536 { growth_takes_room(state / 2, grown / 2) }
}

proof fn room_is_limited(state: Int, bits: Int) {
  require bits >= 0, state < 1 << bits
  decreases bits
  claim room_in(state) <= 2048 * bits

  if bits > 0 { room_is_limited(state / 2, bits - 1) }
}

proof fn byte_frees_room(state: Int) {
  require state >= 1 << 24
  claim room_in(state) == max_symbols_per_byte + room_in(state / 256)
}

proof fn span_takes_room(span: Span, was: Int, kept: Int) {
  require least_state <= was,
    kept == if was / (1 << 48) >= span.size { was / (1 << 32) } else { was }
  claim room_in(with_span(kept, span)) + 4 * max_symbols_per_byte * Int(kept != was) > room_in(was)

  if kept != was {
    byte_frees_room(was / (1 << 8))
    byte_frees_room(was / (1 << 16))
    byte_frees_room(was / (1 << 24))
  }

  growth_takes_room(kept, with_span(kept, span))
}
