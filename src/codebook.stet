// Compresses small files, each by itself, with a list of common tokens that the whole volume
// shares. So a file can be read, moved or lost without its neighbors.
//
// A token is a string of bytes, and every single byte is one. Its code is a class, and then its
// position in that class. The most common tokens have a class to themselves, and so the shortest
// codes.

import cursor { Cursor }
import leb128
import cursor/low_bits
import ./errors { Error }
import ./matcher { Matcher }

pub const max_token_size = 16
pub const max_tokens = 1 << 15

// The most bytes that saving a codebook takes.
pub const max_codebook_size = class_count + leb128.max_size + max_tokens * (1 + max_token_size)

const class_bits = 6
const class_count = 1 << class_bits

type PositionBits = u8 where it <= 15
type TokenSize = u8 where 1 <= it <= max_token_size

// It has up to 2^`bits` tokens, from `first` on.
data Class { first: u32, bits: PositionBits }

pub type Codebook { tokens: List<[u8; max_token_size]>, sizes: List<TokenSize>, classes: Classes }
  claim @sizes.size == @tokens.size <= max_tokens
  // The classes lie end to end, and every token is in one.
  claim are_in_a_row(@classes, class_count) and @tokens.size <= end_of(@classes, class_count)

type Classes = [Class; class_count]

// How many tokens the first classes have room for.
spec fn end_of(classes: Classes, count: Int) -> Int {
  if 1 <= count <= class_count {
    classes[count - 1].first + (1 << classes[count - 1].bits)
  } else {
    0
  }
}

spec fn are_in_a_row(classes: Classes, count: Int) -> Bool {
  every class in 0..min(count, class_count) { classes[class].first == end_of(classes, class) }
}

pub data Counted { token: List<u8>, count: Size }

// Gives each class about the same share of the counts.
pub fn Codebook.new(take counted: List<Counted>) -> Codebook {
  require 256 <= counted.size <= max_tokens

  counted.sort_by_int(each => -each.count)
  var classes = [Class { first: 0, bits: 0 }; class_count], sums: List<Int> = [0], first = 0
  for each in counted { sums.push(sums[sums.size - 1] + each.count + 1) }
  for class in 0..class_count {
    invariant are_in_a_row(classes, class) and first == end_of(classes, class)
    invariant class < class_count or first >= counted.size

    bits = position_bits(sums[min(first, counted.size)..], class_count - class)
    classes[class] = Class { first: u32(first), bits: u8(bits) }
    first += 1 << bits
  }

  Codebook.of(counted.map(each => each.token[..]), classes)
}

fn Codebook.of(tokens: [[u8]], classes: Classes) -> Codebook {
  proved require are_in_a_row(classes, class_count)
  proved require tokens.size <= min(end_of(classes, class_count), max_tokens)

  Codebook {
    tokens: tokens.map(padded),
    sizes: tokens.map(token => TokenSize(token.size)),
    classes,
  }
}

// Sizes the next class, from the running sums of the counts that are left. The last takes them all.
fn position_bits(sums: [Int], classes_left: Size) -> Int {
  claim result >= 0 and (classes_left != 1 or 1 << result >= sums.size - 1)

  left = sums.size - 1
  share = (sums[left] - sums[0]) / classes_left
  var bits = 0
  while 1 << bits < left and (classes_left == 1 or 4 * (sums[1 << bits] - sums[0]) < 3 * share) {
    bits += 1
  }

  bits
}

fn padded(token: [u8]) -> [u8; max_token_size] {
  var bytes = [u8(0); max_token_size]
  bytes[..token.size].copy_from(token)
  bytes
}

pub fn Codebook.size(self) -> Size { @tokens.size }

pub fn Codebook.token(self, index: Size) -> [u8] { @tokens[index][..@sizes[index]] }

pub fn Codebook.encode(self, edit out: List<u8>) {
  for class in @classes { out.push(class.bits) }
  leb128.put(edit out, u64(@size()))
  for index in 0..@size() { cursor.put_length_prefixed(edit out, @token(index)) }
}

pub fn Codebook.decode(edit input: Cursor) -> Codebook {
  var classes = [Class { first: 0, bits: 0 }; class_count], first: u32 = 0
  for class in 0..class_count {
    invariant are_in_a_row(classes, class) and first == end_of(classes, class)

    bits = PositionBits.of(input.u8()) else fail Error.damaged
    classes[class] = Class { first, bits }
    first += u32(1) << bits
  }

  count = input.varint_size()
  if count > min(Int(first), max_tokens) { fail Error.damaged }
  var tokens = List<[u8]>()
  for _ in 0..count {
    token = input.length_prefixed()
    if not (1 <= token.size <= max_token_size) { fail Error.damaged }
    tokens.push(token)
  }

  Codebook.of(tokens, classes)
}

// The codes come in fours, with all their classes first. So finding one code doesn't wait on the
// last.
const set_size = 4

// Reading a set takes two loads, within this many bytes.
const set_reach = 16

// `expand` may write this far past the size that it's asked for.
pub const expansion_margin = set_size * max_token_size

// Writes the first `size` bytes that some codes stand for. Returns how many bytes of codes that
// took.
pub fn Codebook.expand(self, codes: [u8], size: Size, edit out: [u8]) -> Size fails Error {
  require size + expansion_margin <= out.size

  // Whatever the codes are, it ends with an answer or a failure, and claims no more than there are.
  claim never panics
  claim terminates
  claim if succeeds { result <= codes.size }

  var bit: Size = 0, done: Size = 0
  while done < size and bit / 8 + set_reach <= codes.size {
    bit += @expand_set(codes[bit / 8..][..set_reach], bit % 8, edit out, edit done)
  }

  if done < size {
    // The last sets are read from a copy that's padded with zeros.
    start = bit / 8
    var rest = [u8(0); 2 * set_reach]
    rest[..codes.size - start].copy_from(codes[start..])
    while done < size and bit < 8 * codes.size {
      bit += @expand_set(rest[bit / 8 - start..][..set_reach], bit % 8, edit out, edit done)
    }
  }

  if done < size or bit > 8 * codes.size { fail Error.damaged }
  bit.ceil_div(8)
}

// Writes the tokens of the set that's `skipped` bits into some codes. Returns how many bits it
// takes.
inline fn Codebook.expand_set(
  self,
  codes: [u8],
  skipped: Int,
  edit out: [u8],
  edit done: Size,
) -> Int {
  require codes.size == set_reach, 0 <= skipped < 8

  classes = codes.load_le64(0) >> skipped
  var positions = classes >> (set_size * class_bits), taken = set_size * class_bits
  for k in 0..set_size {
    if k == 2 {
      positions = codes.load_le64((skipped + taken) / 8) >> ((skipped + taken) % 8)
    }

    class = @classes[Int((classes >> (k * class_bits)) % class_count)]
    index = Int(class.first) + Int(positions & ((u64(1) << class.bits) - 1))
    if index >= @tokens.size { fail Error.damaged }
    out[done..done + max_token_size].copy_from(@tokens[index])
    done += @sizes[index]
    positions = positions >> class.bits
    taken += class.bits
  }

  taken
}

data Code { class: u8, bits: PositionBits, position: u16 }

spec fn Codebook.is_code_for(self, code: Code, token: Int) -> Bool {
  @classes.get(code.class) is some(class)
    and code.bits == class.bits
    and code.position < 1 << class.bits
    and class.first + code.position == token
}

// It takes much more memory than its codebook, so it's only kept while it's needed.
pub type Compressor { matcher: Matcher, codes: List<Code>, costs: List<u8> }

pub fn Compressor.new(codebook: Codebook) -> Compressor {
  // Every token has a code, and it's one that `expand` takes for that token.
  claim result.codes.size == codebook.size()
  claim every token, code in result.codes { codebook.is_code_for(code, token) }

  var codes = List<Code>()
  for number, class in codebook.classes {
    invariant codes.size == min(end_of(codebook.classes, number), codebook.size())

    spec start = codes.size
    for position in 0..min(1 << class.bits, codebook.size() - codes.size) {
      invariant codes.size == start + position

      codes.push(Code { class: u8(number), bits: class.bits, position: u16(position) })
    }
  }

  Compressor {
    matcher: Matcher.new(List.filled_by(codebook.size(), i => codebook.token(i))),
    costs: codes.map(code => class_bits + code.bits),
    codes,
  }
}

// Adds the codes for some bytes to `out`.
pub fn Compressor.compress(self, bytes: [u8], edit out: List<u8>) {
  var chosen = List<Code>(), writer = low_bits.Writer.append_to(out.take())
  @matcher.split(bytes, @costs, token => chosen.push(@codes[token]))
  chosen.grow_to(chosen.size.round_up(set_size), @codes[0])
  for set in chosen.chunks(set_size) {
    for code in set { writer.put(code.class, class_bits) }
    for code in set { writer.put(code.position, code.bits) }
  }

  out = writer.finish()
}
