// Moving pieces, for regrouping.

part of store

// Whether a piece is in a group that isn't its owner's.
pub fn Store.is_stray(self, piece: Piece, owner: Owner) -> Bool {
  @space.groups[piece.extent.group].owner != owner.for_piece(piece.extent.count)
}

// Moves `pieces[index]` to one of the owner's groups, and returns it as it is there.
pub fn Store.move_home(edit self, pieces: [Piece], index: Size, owner: Owner) -> Piece {
  bytes = @take_piece(pieces, index)
  @put(owner, bytes, @space.latest_group(owner))
}

// Whether pieces would be noticeably quicker to read if they were packed into consecutive groups.
// Some waste is allowed, or every small edit would have a whole folder rewritten.
pub fn is_scattered(pieces: [Piece]) -> Bool {
  groups = Set.of(pieces.map(piece => piece.extent.group)).keys().sorted()
  last = groups.last() else return false
  for index in 1..groups.size {
    if not is_near(groups[index - 1], groups[index]) { return true }
  }

  packed = packed_group_count(pieces)
  last - groups[0] + 1 > packed + packed.ceil_div(4)
}

// How many groups pieces take if they're packed in this order.
pub fn packed_group_count(pieces: [Piece]) -> Size {
  var groups = 0, room = 0
  for piece in pieces {
    if piece.extent.count > room {
      groups += 1
      room = group_blocks
    }

    room -= piece.extent.count
  }

  groups
}

// A run of free groups that's being filled for an owner. `group` is how far that has got.
pub data Packing { owner: Owner, group: Size }

pub fn Store.pack_piece(edit self, edit packing: Packing, pieces: [Piece], index: Size) -> Piece {
  bytes = @take_piece(pieces, index)
  @put_next(edit packing, bytes)
}

pub fn Store.pack_bytes(edit self, edit packing: Packing, bytes: [u8]) -> Contents {
  var contents = Contents {}
  for chunk in bytes.chunks(group_size) { contents.pieces.push(@put_next(edit packing, chunk)) }
  contents
}

fn Store.put_next(edit self, edit packing: Packing, bytes: [u8]) -> Piece {
  if not @space.has_hole(packing.group, block_count(bytes.size)) { packing.group += 1 }
  @put_in(packing.group, packing.owner, bytes)
}

fn Store.take_piece(edit self, pieces: [Piece], index: Size) -> List<u8> {
  bytes = copy @read_piece(pieces, index)
  @release_piece(pieces[index])
  bytes
}
