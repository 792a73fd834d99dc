// The answer to a search of a tree. Files are read in the order that they're on the disk, so their
// hits come in any order.

import ./line_finder { LineFinder }

// A matching line, without its ending. Lines are numbered from 1, and `line[start..end]` is the
// first match.
pub data Hit { path: Text, line_number: Size, line: List<u8>, start: Size, end: Size }

// `hits` are sorted by path and then by line, and `total` also counts those beyond the limit.
// `skipped` has the sorted paths of the files, and the folders' listings, that couldn't be read.
pub data Findings { hits: List<Hit> = [], total: Size = 0, skipped: List<Text> = [] }

pub type Collector { pub readonly limit: Size, found: Findings = Findings {} }
  claim min(@found.total, @limit) <= @found.hits.size <= @found.total
  // Its memory doesn't grow with the hits beyond the limit.
  claim @found.hits.size <= 2 * @limit

pub fn Collector.new(limit: Size) -> Collector { Collector { limit } }

// Adds the hits of a file that was read to its end.
pub fn Collector.add_file(edit self, path: Str, take finder: LineFinder) {
  proved require finder.limit == @limit

  @found.total += finder.count
  for line in take finder.into_lines() {
    (start, end) = (line.first.start, line.first.end)
    @found.hits.push(Hit { path, line_number: line.number, line: take line.bytes, start, end })
  }

  // Waiting until half can go spares a sort for each file.
  if @found.hits.size > 2 * @limit { keep_first(edit @found.hits, @limit) }
}

pub fn Collector.skip(edit self, take path: Text) { @found.skipped.push(path) }

fn keep_first(edit hits: List<Hit>, count: Size) {
  hits.sort_by(hit => (hit.path[..], hit.line_number))
  hits.truncate(count)
}

pub fn Collector.finish(take self) -> Findings {
  var found = take @found
  keep_first(edit found.hits, @limit)
  found.skipped.sort()
  found
}
