// A slow, plain search to compare the real one with, and text to try them on.

import random { Rng }
import unicode

// Tries every stretch of a line, and returns the start and end of the first that matches.
pub fn first_match(line: [u8], phrase: [u8], any_case: Bool) -> (Int, Int)? {
  for start in 0..line.size {
    // No character is over four times the size of another.
    for end in start + 1..=min(start + 4 * phrase.size, line.size) {
      if is_match(line[start..end], phrase, any_case) { return (start, end) }
    }
  }

  none
}

fn is_match(bytes: [u8], phrase: [u8], any_case: Bool) -> Bool {
  if not any_case { return bytes == phrase }
  bytes.utf8() is some(left)
    and phrase.utf8() is some(right)
    and unicode.equals_no_case(left, right)
}

// The Kelvin sign, ẞ and Ⱥ fold to characters of other sizes. İ has no simple folding.
const letters = "kK\u{212a}ßẞsñÑn\u{303}Ⱥⱥİiςσ𐐀𐐨\u{fffd}"
const stray_bytes: [u8; 4] = [0xf1, 0xc3, 0xb1, 0xff]

// Most characters are the same few, so that matches and near misses are common.
pub fn draw_line(edit rng: Rng, count: Size) -> List<u8> {
  var line = List<u8>()
  rare = letters.char_list()
  for _ in 0..count {
    match rng.below(16) {
      0 => line.push(stray_bytes[rng.below(4)])
      1..=4 => line.extend("{rare[rng.below(rare.size)]}")
      else => line.push("aaAb"[rng.below(4)])
    }
  }

  line
}

// Returns each matching line's number and bytes, and its first match.
pub fn matching_lines(file: [u8], phrase: [u8], any_case: Bool) -> List<(Int, List<u8>, Int, Int)> {
  var found = List<(Int, List<u8>, Int, Int)>()
  plain = file.replace("\r\n", "\n")
  for index, line in plain.split('\n').list() {
    if first_match(line, phrase, any_case) is some((start, end)) {
      found.push((index + 1, line, start, end))
    }
  }

  found
}

const line_endings: [Str; 6] = ["\n", "\n", "\r\n", "\r\r\n", "\r", ""]

pub fn draw_lines(edit rng: Rng, count: Size) -> List<u8> {
  var file = List<u8>()
  for _ in 0..count {
    file.extend(draw_line(edit rng, rng.below(12)))
    file.extend(line_endings[rng.below(6)])
  }

  file
}
