import ./contents { PieceSize }
import ./space { FolderId }

const owners = [Owner.folder(FolderId(0)), Owner.folder(FolderId(1))]

fn sized(size: PieceSize) -> Piece {
  Piece { address: 0, stored: size, size, checksum: 0, form: :packed }
}

test "a small piece fills the room that a larger one didn't fit in" {
  var space = Space.new(8)
  _ = space.allocate(owners[0], 3, group_blocks - 2)
  var layout = Layout.in_holes_of(Set.of([owners[0]]), space)
  for item, size in [20_000, 20_000, 700, 12_000, 300] {
    expect layout.add(item, owners[0], sized(size), 2)
  }

  expect not layout.add(5, owners[1], sized(1), 2)
  expect layout.filled().map(hole => hole.items) == [[2, 4], [0, 3], [1]]
}

test "each piece gets one place, among its owner's, that has room for it" (
  pieces: List<(Bool, PieceSize)>,
) {
  var layout = Layout.new(), placed = List<Size>()
  for item, (is_second, size) in pieces {
    expect layout.add(item, owners[Int(is_second)], sized(size))
  }

  for hole in layout.filled() {
    expect hole.items.all(item => owners[Int(pieces[item].0)] == hole.owner)
    expect hole.items.sum(item => Int(pieces[item].1)) <= group_size
    expect hole.pieces == hole.items.map(item => sized(pieces[item].1))
    placed.extend(hole.items)
  }

  expect placed.sorted() == List.filled_by(pieces.size, item => item)
  expect layout.new_groups == layout.filled().size
}
