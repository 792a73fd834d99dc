import random
import ./plain_search { draw_line, draw_lines, matching_lines }

test "a line loses its LF and one CR before it, and keeps any other CR" {
  var finder = LineFinder.new(9)
  finder.add_piece(Phrase.new("a", false), "a\r\n\na\r\r\n\ra\rb\na\r", is_last: true)
  lines = finder.into_lines().map(line => "{line.number}:{line.bytes.utf8_lossy()}")
  expect lines == ["1:a", "3:a\r", "4:\ra\rb", "5:a\r"]
}

test "wherever a file is cut into pieces, its lines are those that a plain search finds" (
  seed: u64,
) {
  var rng = random.new(seed)
  for _ in 0..30 {
    file = draw_lines(edit rng, rng.below(30))
    bytes = draw_line(edit rng, 1 + rng.below(3))
    (any_case, limit) = (rng.below(2) == 0, rng.below(20))
    var finder = LineFinder.new(limit), rest = file[..]
    while not rest.is_empty() {
      piece = rest.first_items(1 + rng.below(1 << rng.below(7)))
      rest = rest[piece.size..]
      finder.add_piece(Phrase.new(bytes, any_case), piece, is_last: rest.is_empty())
    }

    expected = matching_lines(file, bytes, any_case)
    expect finder.count == expected.size
    found = finder.into_lines().map(line => {
      (Int(line.number), line.bytes, Int(line.first.start), Int(line.first.end))
    })

    expect found == expected.first_items(limit)
  }
}
