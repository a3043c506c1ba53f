// An entropy coder: rANS, with adaptive models of 16 symbols that each fit in one vector.
//
// Each symbol owns a span of the 2^15 slots, in proportion to how likely it is. A stream is the
// coder's 64-bit state and then its 32-bit words, all little-endian.
import masks

const slot_bits = 15
const slots = 1 << slot_bits

// The state is at least this between symbols, and exactly this at the end of a stream.
const least_state: u64 = 1 << 31

// No symbol gets more than 32,753 slots, so each costs over 1/2,048 of a bit.
pub const max_symbols_per_byte = 8 * 2048

pub type Symbol = Int where 0 <= it <= max_symbol
pub const max_symbol = 15

pub type BitCount = Int where 0 <= it <= 63

// The stream ended too soon, went on too long or held an impossible value.
pub data Corrupt {}

data Span { start: u16, size: u16 }

// `starts` has each symbol's first slot. It always rises, so every symbol can be coded.
pub type Model { starts: [i16; 16], seen: u8 }
  claim @starts[0] == 0 and every k in 0..16 { k <= @starts[k] <= slots - 16 + k }
  claim every k in 1..16 { @starts[k - 1] < @starts[k] }

pub fn Model.new() -> Model {
  var starts = [i16(0); 16]
  for k in 0..16 { starts[k] = i16(k * slots / 16) }
  Model { starts, seen: 0 }
}

inline fn Model.span(self, symbol: Symbol) -> Span {
  start = Int(@starts[symbol])
  end = if symbol == max_symbol { slots } else { Int(@starts[symbol + 1]) }
  Span { start: u16(start), size: u16(end - start) }
}

inline fn Model.symbol_at(self, slot: i16) -> Symbol {
  require slot >= 0
  claim never panics
  claim @starts[result] <= slot and if result < max_symbol { slot < @starts[result + 1] }

  later = masks.bitmask_x16(k => @starts[k] > slot)
  min(masks.first_set_bit(u64(later)), 16) - 1
}

// Moves each start part of the way to where it would be if `symbol` had all the slots but one for
// each of the others. A new model moves half the way, and a settled one 1/128 of it.
inline fn Model.learn(edit self, symbol: Symbol) {
  rate = Int(@seen.bit_width() & 7) + 1
  @seen += u8(Int(@seen < 63))
  var starts = @starts
  for k in 0..16 { starts[k] = moved(starts[k], target_of(k, symbol), rate) }

  prove every k in 0..16 {
    min(@starts[k], target_of(k, symbol)) <= starts[k] <= max(@starts[k], target_of(k, symbol))
  }

  prove every k in 1..16 { starts[k - 1] < starts[k] } by {
    keeps_order(@starts[k - 1], target_of(k - 1, symbol), @starts[k], target_of(k, symbol), rate)
  }

  @starts = starts
}

type Rate = Int where 1 <= it <= 8

inline fn target_of(k: Symbol, seen: Symbol) -> i16 {
  if i16(k) > i16(seen) { i16(slots - 16 + k) } else { i16(k) }
}

// Neither number is ever negative, so nothing wraps. The operators only save guards in the vector.
inline fn moved(start: i16, target: i16, rate: Rate) -> i16 { start +% ((target -% start) >> rate) }

proof fn keeps_order(low: i16, low_target: i16, high: i16, high_target: i16, rate: Rate) {
  require 0 <= low < high, 0 <= low_target < high_target
  claim moved(low, low_target, rate) < moved(high, high_target, rate)
}

// rANS is read in the opposite order to how it's written, so the spans wait here for `finish`.
pub type Encoder { spans: List<Span> }

pub fn Encoder.new() -> Encoder { Encoder { spans: [] } }

pub inline fn Encoder.put(edit self, edit model: Model, symbol: Symbol) {
  @spans.push(model.span(symbol))
  model.learn(symbol)
}

// Writes the lowest `count` bits of `value`, with no model.
pub inline fn Encoder.put_bits(edit self, value: u64, count: BitCount) {
  for done in 0..count by slot_bits {
    spare = slot_bits - min(count - done, slot_bits)
    start = ((value >> done) <<% spare) & (slots - 1)
    @spans.push(Span { start: u16(start), size: u16(1) << spare })
  }
}

pub fn Encoder.finish(self) -> List<u8> {
  var state = least_state, words = List<u32>()
  for span in reverse @spans {
    size = u64(span.size)
    if state >> (63 - slot_bits) >= size {
      words.push(u32.wrap(state))
      state >>= 32
    }

    state += divide(state, span.size) * (slots - size) + u64(span.start)
  }

  var out = List<u8>()
  out.put_le64(state)
  for word in reverse words { out.put_le32(word) }
  out
}

type Reciprocals { values: List<u64> } where values.size == slots
  claim every n in 0..slots { @values[n] == u64.max_value() / u64(n + 1) }

fn Reciprocals.new() -> Reciprocals {
  Reciprocals { values: List.filled_by(slots, n => u64.max_value() / u64(n + 1)) }
}

const reciprocals: Reciprocals = Reciprocals.new()

// Multiplying by a reciprocal is faster than dividing, and falls short by at most 1.
inline fn divide(state: u64, size: u16) -> u64 {
  require 1 <= size <= slots
  claim result == state / size
  claim never panics

  proof estimate_is_close(Int(state), Int(size), Int(reciprocals.values[size - 1]))
  estimate = state.mul_high(reciprocals.values[size - 1])
  estimate + u64(Int(state - estimate * u64(size) >= size))
}

proof fn estimate_is_close(state: Int, size: Int, reciprocal: Int) {
  require 0 <= state < 1 << 64, 1 <= size, reciprocal == ((1 << 64) - 1) / size

  spec estimate = state * reciprocal / (1 << 64)
  claim 0 <= state - estimate * size < 2 * size

  prove (1 << 64) - size <= reciprocal * size < 1 << 64
  prove state * ((1 << 64) - size) <= state * reciprocal * size <= state * (1 << 64)
  prove estimate * size * (1 << 64) <= state * reciprocal * size < (estimate + 1) * size * (1 << 64)
  prove state * size < (1 << 64) * size
}

pub type Decoder { state: u64, rest: [u8] }

pub fn Decoder.new(stream: [u8]) -> Decoder fails Corrupt {
  state = stream.le64(0) else fail Corrupt {}
  Decoder { state, rest: stream[8..] }
}

pub fn Decoder.get(edit self, edit model: Model) -> Symbol fails Corrupt {
  claim never panics

  symbol = model.symbol_at(i16(@state & (slots - 1)))
  @consume(model.span(symbol))
  model.learn(symbol)
  symbol
}

pub fn Decoder.get_bits(edit self, count: BitCount) -> u64 fails Corrupt {
  claim never panics
  claim if succeeds { result < 1 << 63 }

  var value = u64(0)
  for done in 0..count by slot_bits {
    spare = slot_bits - min(count - done, slot_bits)
    bits = (@state & (slots - 1)) >> spare
    @consume(Span { start: u16(bits << spare), size: u16(1) << spare })
    value |= bits << done
  }

  value
}

pub fn Decoder.finish(self) fails Corrupt {
  if @state != least_state or not @rest.is_empty() { fail Corrupt {} }
}

inline fn Decoder.consume(edit self, span: Span) fails Corrupt {
  proved require span.start <= @state % slots < span.start + span.size and span.size <= slots
  claim never panics

  @state = u64(span.size) * (@state >> slot_bits) + ((@state & (slots - 1)) - u64(span.start))
  if @state < least_state {
    word = @rest.le32(0) else fail Corrupt {}
    @state = (@state << 32) | u64(word)
    @rest = @rest[4..]
  }
}
