// Finds the matching lines of one file, which it's given a piece at a time.

import ./phrase { Phrase, Span }

// `first` is the line's first match.
pub data MatchingLine { number: Size, bytes: List<u8>, first: Span }

// It counts every matching line, but only keeps the first `limit`.
pub type LineFinder {
  pub readonly limit: Size,
  pub readonly count: Size = 0,
  kept: List<MatchingLine> = [],
  lines_seen: Size = 0,

  // The start of a line that hasn't ended yet.
  unfinished: List<u8> = [],
}
  claim @kept.size == min(@count, @limit)

pub fn LineFinder.new(limit: Size) -> LineFinder { LineFinder { limit } }

pub fn LineFinder.add_piece(edit self, wanted: Phrase, bytes: [u8], is_last: Bool) {
  var rest = bytes, unfinished = @unfinished.take()
  while rest.find('\n') is some(end) {
    if unfinished.is_empty() {
      @add_line(wanted, without_cr(rest[..end]))
    } else {
      unfinished.extend(rest[..end])
      @add_line(wanted, without_cr(unfinished))
      unfinished.clear()
    }

    rest = rest[end + 1..]
  }

  unfinished.extend(rest)
  if is_last { @add_line(wanted, unfinished) } else { @unfinished = unfinished }
}

fn without_cr(line: [u8]) -> [u8] { line.strip_suffix("\r") else line }

fn LineFinder.add_line(edit self, wanted: Phrase, line: [u8]) {
  @lines_seen += 1
  first = wanted.find_in(line) else return
  @count += 1
  if @count <= @limit {
    @kept.push(MatchingLine { number: @lines_seen, bytes: line, first })
  }
}

pub fn LineFinder.into_lines(take self) -> List<MatchingLine> { take @kept }
