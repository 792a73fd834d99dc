// Moving pieces, for regrouping.

part of store

// Whether a piece is in a group that isn't its owner's.
pub fn Store.is_stray(self, piece: Piece, owner: Owner) -> Bool {
  not piece.has_own_group() and @space.groups[piece.group()].owner != owner
}

// Moves `pieces[index]` to any room that the owner has, and returns it as it is there.
pub fn Store.move_home(edit self, pieces: [Piece], index: Size, owner: Owner) -> Piece {
  bytes = copy @read_piece(pieces, index)
  @release_piece(pieces[index])
  @put(owner, bytes, @space.latest_group(owner))
}

// Whether pieces would be noticeably quicker to read if they were packed into consecutive groups.
// Some waste is allowed, or every small edit would have a whole folder rewritten.
pub fn is_scattered(pieces: [Piece]) -> Bool {
  groups = Set.of(pieces.map(piece => piece.group())).keys().sorted()
  last = groups.last() else return false
  for index in 1..groups.size {
    if not is_near(groups[index - 1], groups[index]) { return true }
  }

  packed = packed_group_count(pieces)
  last - groups[0] + 1 > packed + packed.ceil_div(4)
}

// The most groups that pieces take if they're packed in this order.
pub fn packed_group_count(pieces: [Piece]) -> Size {
  var groups = 0, room = 0
  for piece in pieces {
    if piece.stored > room {
      groups += 1
      room = group_size
    }

    room -= piece.stored
  }

  groups
}

// Lays an owner's pieces end to end, in the free groups from `next_group` on. If the owner has the
// group before that, they begin in the blocks at its end. What's packed can't be read until
// `finish_packing`.
pub type Packer {
  owner: Owner,
  pub readonly next_group: Size,
  bins: List<Bin> = [],
  has_begun: Bool = false,
}

pub fn Packer.new(owner: Owner, next_group: Size) -> Packer { Packer { owner, next_group } }

// The bytes for a group, from its block `offset` on.
type Bin { group: Size, offset: BlockOffset, bytes: List<u8> = [] }

fn Bin.room(self) -> Int { group_size - @offset * block_size - @bytes.size }

// While a group is open, a small piece can fill the room that a large one didn't fit in.
const open_bins = 3

// What became of a piece that was to be packed.
pub type Outcome = moved(Piece) | unreadable(Error)

// Moves or copies pieces into a packer's groups. One that can't be read stays where it is.
pub fn Store.pack_pieces(
  edit self,
  edit packer: Packer,
  pieces: [Piece],
  is_copied: fn(Size) -> Bool,
) -> List<Outcome> {
  var outcomes = List<Outcome>(), bytes = List<u8>()
  while outcomes.size < pieces.size {
    // Some are released before any is placed, since new pieces are often just where the packer is
    // about to begin.
    first = outcomes.size
    bytes.clear()
    while outcomes.size < pieces.size and bytes.size < max_gap * group_size {
      index = outcomes.size
      @fetch_piece(pieces, index)
      moved = @compress(pieces[index], edit bytes) catch e {
        outcomes.push(:unreadable(e))
        continue
      }

      if not is_copied(index) { @release_piece(pieces[index]) }
      outcomes.push(:moved(moved))
    }

    var rest = bytes[..]
    for edit outcome in outcomes[first..] {
      if edit outcome is :moved(piece) {
        piece.address = @place(edit packer, rest[..piece.stored])
        rest = rest[piece.stored..]
      }
    }
  }

  outcomes
}

pub fn Store.pack_bytes(edit self, edit packer: Packer, bytes: [u8]) -> Contents {
  var contents = Contents {}
  for chunk in bytes.chunks(group_size) {
    address = @place(edit packer, chunk)
    contents.pieces.push(Piece.of(address, chunk, :packed))
  }

  contents
}

// Returns the address that the bytes get.
fn Store.place(edit self, edit packer: Packer, bytes: [u8]) -> Size {
  if not replace(edit packer.has_begun, true)
      and @space.free_end(packer.owner, packer.next_group - 1) is some(offset) {
    packer.bins.push(Bin { group: packer.next_group - 1, offset })
  }

  index = packer.bins.find_where(bin => bin.room() >= bytes.size) else @open_bin(edit packer)
  edit bin = packer.bins[index]
  address = (bin.group + 1) * group_size - bin.room()
  bin.bytes.extend(bytes)
  @space.take_blocks(packer.owner, extent_at(address, bytes.size))
  address
}

fn Store.open_bin(edit self, edit packer: Packer) -> Size {
  if packer.bins.size == open_bins { @write_bin(packer.bins.remove(0)) }
  group = @free_group(packer.next_group)
  packer.next_group = group + 1
  packer.bins.push(Bin { group, offset: 0 })
  packer.bins.size - 1
}

fn Store.write_bin(edit self, bin: Bin) {
  if bin.bytes.is_empty() { return }
  extent = Extent { group: bin.group, offset: bin.offset, count: block_count(bin.bytes.size) }
  @write_extent(extent, bin.bytes)
}

pub fn Store.finish_packing(edit self, edit packer: Packer) {
  for bin in packer.bins.take() { @write_bin(bin) }
}
