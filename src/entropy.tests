type Item = symbol(Symbol) | run(Symbol, u8) | bits(u64, BitCount)

fn stream_of(items: [Item]) -> List<u8> {
  var encoder = Encoder.new(), model = Model.new()
  for item in items {
    match item {
      :symbol(symbol) => encoder.put(edit model, symbol)
      :run(symbol, length) => for _ in 0..length { encoder.put(edit model, symbol) }
      :bits(value, count) => encoder.put_bits(value, count)
    }
  }

  encoder.finish()
}

fn expect_items(stream: [u8], items: [Item]) {
  var decoder = Decoder.new(stream), model = Model.new()
  for item in items {
    match item {
      :symbol(symbol) => expect decoder.get(edit model) == symbol
      :run(symbol, length) => for _ in 0..length { expect decoder.get(edit model) == symbol }
      :bits(value, count) => expect decoder.get_bits(count) == value % (u64(1) << count)
    }
  }

  decoder.finish()
}

test "symbols and bits read back" (items: List<Item>) { expect_items(stream_of(items), items) }

fn read_three_words(stream: [u8]) {
  var decoder = Decoder.new(stream)
  for _ in 0..3 { _ = decoder.get_bits(32) }
  decoder.finish()
}

test "a stream that's too short or too long is refused" {
  stream = stream_of([:bits(12345, 32), :bits(0, 32), :bits(7, 32)])
  read_three_words(stream)
  expect read_three_words(stream[..each(0..stream.size)]) fails Corrupt {}
  expect read_three_words(concat([stream, [0]])) fails Corrupt {}
}

test "a long run is nearly free, and leaves every other symbol a slot" {
  (common, rare) = (Symbol(each(0, 7, 15)), Symbol(each(0, 1, 14, 15)))
  items = List.filled(100, Item.run(common, 200)) + [Item.symbol(rare)]
  stream = stream_of(items)
  expect stream.size <= 32
  expect_items(stream, items)
}

test "the cheapest symbol stays within max_symbols_per_byte" {
  count = 2000 * 250
  stream = stream_of(List.filled(2000, Item.run(each(0, 15), 250)))
  expect count <= stream.size * max_symbols_per_byte
}
