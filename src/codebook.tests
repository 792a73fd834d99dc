import random
import ./training { train }

const words: List<Text> = ["kaixo ", "agur ", "etxe", "aren ", "ak ", "msgstr \"", "\"\n", "ñ", "a"]

fn text_of(count: Size, seed: u64) -> List<u8> {
  var rng = random.new(seed)
  List.filled_by(count, _ => copy words[rng.below(words.size)]).join("").into_bytes()
}

fn compressed(codebook: Codebook, bytes: [u8]) -> List<u8> {
  var codes = List<u8>()
  Compressor.new(codebook).compress(bytes, edit codes)
  codes
}

// Reads a bit at a time, and shares no code with `expand`.
fn plain_expand(codebook: Codebook, codes: [u8], size: Size) -> List<u8> {
  var bits = codes.flat_map(byte => List.filled_by(8, bit => Int(byte >> bit) % 2)).reversed()
  var out = List<u8>()
  while out.size < size {
    for class in List.filled_by(4, _ => take_number(edit bits, 6)) {
      first = codebook.classes[..class].sum(earlier => 1 << earlier.bits)
      index = first + take_number(edit bits, codebook.classes[class].bits)
      if index >= codebook.size() { panic("no token has that code") }
      out.extend(codebook.token(index))
    }
  }

  out[..size]
}

fn take_number(edit bits: List<Int>, count: Size) -> Int {
  List.filled_by(count, place => (bits.pop() else panic("the codes ran out")) << place).sum()
}

fn expect_round_trip(codebook: Codebook, bytes: [u8], cut: Size) {
  var saved = List<u8>(), out = List.filled(bytes.size + expansion_margin, u8(0))
  codebook.encode(edit saved)
  var input = cursor.new(saved)
  loaded = Codebook.decode(edit input)
  codes = compressed(codebook, bytes)
  expect plain_expand(loaded, codes, bytes.size) == bytes
  expect loaded.expand(codes, bytes.size, edit out) == codes.size and out[..bytes.size] == bytes

  // The start of the bytes takes only the start of the codes.
  size = cut % (bytes.size + 1)
  taken = loaded.expand(codes, size, edit out)
  out.fill(0)
  expect loaded.expand(codes[..taken], size, edit out) == taken and out[..size] == bytes[..size]
}

test "any bytes come back, whatever the sample was" (sample: List<u8>, bytes: List<u8>, cut: Size) {
  expect_round_trip(train(sample.repeat(5)), concat([bytes, sample]), cut)
}

test "text like the sample shrinks, with other bytes in it" (seed: u64, noise: u8, cut: Size) {
  codebook = train(text_of(2000, seed))
  bytes = concat([text_of(100, seed +% 1), [noise], text_of(100, seed +% 2)])
  expect_round_trip(codebook, bytes, cut)
  expect compressed(codebook, bytes).size < bytes.size / 4
}

test "a full codebook reaches every token, however uneven the counts are" {
  steepness = each(0, 1, 40)
  counted = List.filled_by(max_tokens, number => Counted {
    token: if number < 256 { [u8(number)] } else { u16(number).le_bytes().repeat(1 + number % 8) },
    count: (1 << 40) >> min(steepness * number, 40),
  })

  expect_round_trip(Codebook.new(counted), counted.flat_map(each => each.token).last_items(3000), 9)
}

test "codes that end too soon are damage" {
  codebook = train(text_of(2000, 1))
  bytes = text_of(100, 2)
  codes = compressed(codebook, bytes)
  var out = List.filled(bytes.size + expansion_margin, u8(0))
  expect codebook.expand(
    codes[..each(0, 1, 8, codes.size - 1)],
    bytes.size,
    edit out,
  ) fails :damaged
}
