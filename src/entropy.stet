// An entropy coder: rANS, with adaptive models of 16 symbols that each fit in one vector.
//
// Each symbol owns a span of the 2^15 slots, in proportion to how likely it is. A stream is the
// coder's 64-bit state and then its 32-bit words, all little-endian.
part proofs/entropy

import masks

const slot_bits = 15
const slots = 1 << slot_bits

// The state is at least this between symbols, and exactly this at the end of a stream.
const least_state: u64 = 1 << 31

// No symbol gets more than 32,753 slots, so each costs over 1/2,048 of a bit.
pub const max_symbols_per_byte = 8 * 2048

pub type Symbol = Int where 0 <= it <= max_symbol
pub const max_symbol = 15

pub type BitCount = Int where 0 <= it <= 63

// The stream ended too soon, went on too long or held an impossible value.
pub data Corrupt {}

pub type Span { start: u16, size: u16 }
  claim 1 <= @size <= slots - max_symbol and @start + @size <= slots

// `starts` has each symbol's first slot. It always rises, so every symbol can be coded.
pub type Model { starts: [i16; 16], seen: u8 }
  claim @starts[0] == 0 and every k in 0..16 { k <= @starts[k] <= slots - 16 + k }
  claim every k in 1..16 { @starts[k - 1] < @starts[k] }

pub fn Model.new() -> Model {
  claim never panics

  var starts = [i16(0); 16]
  for k in 0..16 { starts[k] = i16(k * slots / 16) }
  Model { starts, seen: 0 }
}

inline fn Model.span(self, symbol: Symbol) -> Span {
  claim never panics

  start = Int(@starts[symbol])
  end = if symbol == max_symbol { slots } else { Int(@starts[symbol + 1]) }
  Span { start: u16(start), size: u16(end - start) }
}

inline fn Model.symbol_at(self, slot: i16) -> Symbol {
  require slot >= 0
  claim never panics
  claim @starts[result] <= slot and if result < max_symbol { slot < @starts[result + 1] }

  later = masks.bitmask_x16(k => @starts[k] > slot)
  min(masks.first_set_bit(u64(later)), 16) - 1
}

// Moves each start part of the way to where it would be if `symbol` had all the slots but one for
// each of the others. A new model moves half the way, and a settled one 1/128 of it.
inline fn Model.learn(edit self, symbol: Symbol) {
  claim never panics

  rate = Int(@seen.bit_width() & 7) + 1
  @seen += u8(Int(@seen < 63))
  var starts = @starts
  for k in 0..16 { starts[k] = moved(starts[k], target_of(k, symbol), rate) }

  prove every k in 1..16 { starts[k - 1] < starts[k] } by {
    keeps_order(@starts[k - 1], target_of(k - 1, symbol), @starts[k], target_of(k, symbol), rate)
  }

  @starts = starts
}

type Rate = Int where 1 <= it <= 8

inline fn target_of(k: Symbol, seen: Symbol) -> i16 {
  if i16(k) > i16(seen) { i16(slots - 16 + k) } else { i16(k) }
}

// Neither number is ever negative, so nothing wraps. The operators only save guards in the vector.
inline fn moved(start: i16, target: i16, rate: Rate) -> i16 { start +% ((target -% start) >> rate) }

// ## What a stream means
// A writer claims to add some spans. Its reader claims that if those come next, it returns the same
// value and moves past them.

pub spec fn span_of(model: Model, symbol: Symbol) -> Span {
  opaque

  model.span(symbol)
}

pub spec fn learned(model: Model, symbol: Symbol) -> Model {
  opaque

  var next = model
  next.learn(symbol)
  next
}

// The spans for the bits of `value` from `done` up to `count`.
pub spec fn bit_spans(value: u64, done: Int, count: Int) -> List<Span> {
  decreases count + slot_bits - done

  if not (0 <= done < count <= 63) { return [] }
  [bits_span(value >> done, min(count - done, slot_bits))]
    + bit_spans(value, done + slot_bits, count)
}

// A position in a stream.
pub spec data Position { state: Int, rest: List<u8> }

// Returns none unless `spans` come next.
pub spec fn Position.after(self, spans: [Span]) -> Position? {
  decreases spans.size

  if spans.size == 0 { self } else { (try @after_one(spans[0])).after(spans[1..]) }
}

pub spec fn Position.after_one(self, span: Span) -> Position? {
  opaque

  offset = @state % slots - span.start
  if not (0 <= offset < span.size) { return none }
  state = span.size * (@state / slots) + offset
  if state >= least_state { return Position { state, rest: @rest } }
  word = try @rest.le32(0)
  Position { state: state * (1 << 32) + word, rest: @rest[4..] }
}

pub spec fn Position.is_end(self) -> Bool { @state == least_state and @rest.size == 0 }

pub spec fn start_of(stream: [u8]) -> Position? {
  if stream.size < 8 {
    none
  } else {
    Position { state: Int(stream.load_le64(0)), rest: stream[8..] }
  }
}

// Whether `stream` has just these spans.
pub spec fn holds(stream: [u8], spans: [Span]) -> Bool {
  start_of(stream) is some(start) and start.after(spans) is some(end) and end.is_end()
}

// ## Writing

// rANS is read in the opposite order to how it's written, so the spans wait here for `finish`.
pub type Encoder { pub readonly spans: List<Span> }

pub fn Encoder.new() -> Encoder { Encoder { spans: [] } }

pub inline fn Encoder.put(edit self, edit model: Model, symbol: Symbol) {
  claim @spans == old @spans + [span_of(old model, symbol)] and model == learned(old model, symbol)
  claim never panics

  @spans.push(model.span(symbol))
  model.learn(symbol)
}

// Writes the lowest `count` bits of `value`, with no model.
pub inline fn Encoder.put_bits(edit self, value: u64, count: BitCount) {
  claim @spans == old @spans + bit_spans(value, 0, count)
  claim never panics

  for done in 0..count by slot_bits {
    invariant @spans + bit_spans(value, done, count) == old @spans + bit_spans(value, 0, count)

    @spans.push(bits_span(value >> done, min(count - done, slot_bits)))
  }
}

// The span for the lowest `count` bits of `value`.
inline fn bits_span(value: u64, count: Int) -> Span {
  require 1 <= count <= slot_bits
  claim never panics

  spare = slot_bits - count
  Span { start: u16((value <<% spare) & (slots - 1)), size: u16(1) << spare }
}

pub fn Encoder.finish(self) -> List<u8> {
  claim holds(result, @spans)
  claim @spans.size <= result.size * max_symbols_per_byte
  claim never panics

  var state = least_state, words = List<u32>()
  for _at, span in reverse @spans {
    spec position = Position { state: Int(state), rest: bytes_of(words) }

    // The state stays in this range, which is how a reader knows when to take another word.
    invariant least_state <= state < 1 << 63
    invariant position.after(@spans[_at..]) is some(end) and end.is_end()
    invariant @spans.size - _at <= 4 * max_symbols_per_byte * words.size + room_in(Int(state))

    spec (was, old_rest) = (Int(state), bytes_of(words))
    size = u64(span.size)
    if state >> (63 - slot_bits) >= size {
      words.push(u32.wrap(state))
      state >>= 32
    }

    spec kept = Int(state)
    proof span_reads_back(span, was, old_rest, kept, bytes_of(words))
    proof span_takes_room(span, was, kept)
    state += divide(state, span.size) * (slots - size) + u64(span.start)
  }

  var out = List<u8>()
  out.put_le64(state)
  spec head = out
  for _at, word in reverse words {
    invariant out + bytes_of(words[.._at]) == head + bytes_of(words)

    out.put_le32(word)
  }

  proof room_is_limited(Int(state), 63)
  out
}

type Reciprocals { values: List<u64> } where values.size == slots
  claim every n in 0..slots { @values[n] == u64.max_value() / u64(n + 1) }

fn Reciprocals.new() -> Reciprocals {
  Reciprocals { values: List.filled_by(slots, n => u64.max_value() / u64(n + 1)) }
}

const reciprocals: Reciprocals = Reciprocals.new()

// Multiplying by a reciprocal is faster than dividing, and falls short by at most 1.
inline fn divide(state: u64, size: u16) -> u64 {
  require 1 <= size <= slots
  claim result == state / size
  claim never panics

  proof estimate_is_close(Int(state), Int(size), Int(reciprocals.values[size - 1]))
  estimate = state.mul_high(reciprocals.values[size - 1])
  estimate + u64(Int(state - estimate * u64(size) >= size))
}

// ## Reading

pub type Decoder { state: u64, rest: [u8] }

pub spec fn Decoder.position(self) -> Position { Position { state: Int(@state), rest: @rest } }

pub fn Decoder.new(stream: [u8]) -> Decoder fails Corrupt {
  claim if start_of(stream) is some(start) { succeeds and result.position() == start }

  state = stream.le64(0) else fail Corrupt {}
  Decoder { state, rest: stream[8..] }
}

pub fn Decoder.get(edit self, edit model: Model) -> Symbol fails Corrupt {
  claim never panics
  claim every wanted: Symbol {
    if (old self).position().after_one(span_of(old model, wanted)) is some(next) {
      succeeds and result == wanted and @position() == next and model == learned(old model, wanted)
    }
  }

  symbol = model.symbol_at(i16(@state & (slots - 1)))
  prove every wanted: Symbol {
    if @position().after_one(span_of(model, wanted)) is not none { symbol == wanted }
  }

  @consume(model.span(symbol))
  model.learn(symbol)
  symbol
}

pub fn Decoder.get_bits(edit self, count: BitCount) -> u64 fails Corrupt {
  spec start = (old self).position()
  claim never panics
  claim if succeeds { result < 1 << 63 }
  claim every wanted: u64 {
    if start.after(bit_spans(wanted, 0, count)) is some(next) {
      succeeds and result == low_bits(wanted, count) and @position() == next
    }
  }

  var value = u64(0)
  for done in 0..count by slot_bits {
    invariant every wanted: u64 {
      if start.after(bit_spans(wanted, 0, count)) is some(next) {
        value == low_bits(wanted, min(done, count))
          and @position().after(bit_spans(wanted, done, count)) == next
      }
    }

    width = min(count - done, slot_bits)
    bits = (@state & (slots - 1)) >> (slot_bits - width)
    prove every wanted: u64 {
      if start.after(bit_spans(wanted, 0, count)) is some(next) {
        value | (bits << done) == low_bits(wanted, done + width)
          and @position().after_one(bits_span(bits, width)) is some(moved_to)
          and moved_to.after(bit_spans(wanted, done + slot_bits, count)) == next
      }
    } by {
      unfold bit_spans(wanted, done, count)
      unfold @position().after(bit_spans(wanted, done, count))
      unfold @position().after_one(bits_span(wanted >> done, width))
      bits_read_back(wanted, done, width, @state & (slots - 1))
    }

    @consume(bits_span(bits, width))
    value |= bits << done
  }

  value
}

pub spec fn low_bits(value: u64, count: BitCount) -> u64 {
  opaque

  value & ((u64(1) << count) - 1)
}

pub fn Decoder.finish(self) fails Corrupt {
  claim succeeds == @position().is_end()

  if @state != least_state or not @rest.is_empty() { fail Corrupt {} }
}

inline fn Decoder.consume(edit self, span: Span) fails Corrupt {
  proved require span.start <= @state % slots < span.start + span.size and span.size <= slots
  claim never panics
  claim if (old self).position().after_one(span) is some(next) { succeeds and @position() == next }

  @state = u64(span.size) * (@state >> slot_bits) + ((@state & (slots - 1)) - u64(span.start))
  if @state < least_state {
    word = @rest.le32(0) else fail Corrupt {}
    @state = (@state << 32) | u64(word)
    @rest = @rest[4..]
  }
}
