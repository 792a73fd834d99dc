// Finds a phrase in one line, as it's spelled or in any case.

import unicode
import ./errors { Error }

// Some of a line's bytes. The end is excluded.
pub data Span { start: Size, end: Size }

// In any case, a phrase that isn't UTF-8 is `unmatchable`.
pub type Phrase = exact(List<u8>) | folded(FoldedPhrase) | unmatchable

// Refuses a phrase that's empty, or that no line could hold.
pub fn check_phrase(bytes: [u8]) fails Error {
  if bytes.is_empty() or bytes.has('\r') or bytes.has('\n') { fail Error.invalid_phrase }
}

pub fn Phrase.new(bytes: [u8], any_case: Bool) -> Phrase fails Error {
  claim fails == (bytes.size == 0 or any byte in bytes { byte == 10 or byte == 13 })

  check_phrase(bytes)
  if not any_case { return :exact(bytes) }
  text = bytes.utf8() else return :unmatchable
  :folded(FoldedPhrase.new(text))
}

// Returns the first match, in time that's linear in the line's size.
pub fn Phrase.find_in(self, line: [u8]) -> Span? {
  match self {
    :exact(bytes) => line.find_bytes(bytes).map(start => Span { start, end: start + bytes.size })
    :folded(folded) => folded.find_in(line)
    :unmatchable => none
  }
}

// Folding can change a character's size, so a line is matched where it lies, by Knuth-Morris-Pratt.
// `overlaps[i]` is the most characters that both start and end `chars[..i + 1]`, short of them all.
pub type FoldedPhrase { chars: List<Char>, overlaps: List<Size> }

fn FoldedPhrase.new(text: Str) -> FoldedPhrase {
  var folded = FoldedPhrase { chars: unicode.fold_simple(text).char_list(), overlaps: [0] }
  for at in 1..folded.chars.size {
    folded.overlaps.push(folded.advance(folded.overlaps[at - 1], folded.chars[at]))
  }

  folded
}

// How many of the phrase's characters are matched after one more of the line's.
inline fn FoldedPhrase.advance(self, matched: Size, next: Char) -> Size {
  var count = matched
  while @chars[count] != next {
    if count == 0 { return 0 }
    count = @overlaps[count - 1]
  }

  count + 1
}

fn FoldedPhrase.find_in(self, line: [u8]) -> Span? {
  var matched = 0, end = 0
  while end < line.size {
    if line.decode_char(end) is some((next, size)) {
      matched = @advance(matched, unicode.fold_char(next))
      end += size
    } else {
      matched = 0
      end += 1
    }

    if matched == @chars.size {
      return Span { start: start_of_last(matched, line[..end]), end }
    }
  }

  none
}

// Where the last `count` characters of some bytes start. Those have to be whole.
fn start_of_last(count: Size, bytes: [u8]) -> Size {
  var start = bytes.size
  for _ in 0..count {
    start -= 1
    while bytes[start] & 0xc0 == 0x80 { start -= 1 }
  }

  start
}
