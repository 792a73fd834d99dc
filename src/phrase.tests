import random
import ./plain_search { draw_line, first_match }

fn find(line: [u8], bytes: [u8], any_case: Bool = true) -> (Int, Int)? {
  span = try Phrase.new(bytes, any_case).find_in(line)
  (span.start, span.end)
}

test "a phrase that's empty, or holds CR or LF, is refused" {
  expect Phrase.new(each("", "a\nb", "a\r", "\n"), each(false, true)) fails :invalid_phrase
}

test "a match is counted in the line's own bytes, though folding changes their number" {
  expect find("ẞ Iruña", "IRUÑA") == (4, 10)
  expect find("ẞ Iruña", "ß") == (0, 3)
  expect find("Ⱥ \u{212a}aixo", "kaixo") == (3, 10)
}

test "accents and Unicode form matter in any case, and folding is simple" {
  expect find(each("Iruna", "Irun\u{303}a"), "iruña") is none
  expect find("STRASSE", "straße") is none and find("İ", "i") is none
}

test "bytes that aren't UTF-8 match nothing in any case, and otherwise match themselves" {
  stray = [u8(0xf1)]
  line = concat(["Iru", stray, "a iruña"])
  expect find(line, "iruña") == (6, 12) and find(line, "A") == (4, 5)
  expect find(line, each("irua", "\u{fffd}")) is none and find(line, stray) is none
  expect find(line, stray, any_case: false) == (3, 4)
}

test "a long phrase that nearly matches everywhere is found quickly" {
  line = "A".repeat(1_000_000) + "B"
  expect find(line, "a".repeat(100_000) + "b") == (900_000, 1_000_001)
}

test "the first match is the one that a plain search finds" (seed: u64) {
  var rng = random.new(seed)
  for _ in 0..200 {
    line = draw_line(edit rng, rng.below(60))
    bytes = draw_line(edit rng, 1 + rng.below(7))
    any_case = rng.below(4) != 0
    expect find(line, bytes, any_case) == first_match(line, bytes, any_case)
  }
}
