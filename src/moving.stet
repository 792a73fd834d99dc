// Moving pieces, for regrouping.

part of store

// Whether a piece is in a group that isn't its owner's.
pub fn Store.is_stray(self, piece: Piece, owner: Owner) -> Bool {
  not piece.has_own_group() and @space.groups[piece.group()].owner != owner
}

// Moves a hole's pieces into it, as they're stored and end to end. One that can't be read stays
// where it is.
pub fn Store.move_together(edit self, hole: Hole) -> List<Outcome> {
  proved require hole.is_free_in(@space), hole.holds_its_pieces()

  // No piece is put over a block that was in use, or kept for the last commit.
  claim if succeeds {
    every outcome in result {
      if outcome is :moved(piece) { (old @space).is_clear(piece.extent()) }
    }
  }

  claim if hole.extent is some(extent) { @space.only_took(extent, old @space) }

  // Nor is any piece put over another of them.
  claim if succeeds { lie_in_order(result) }

  target = hole.extent else whole_group(@free_group(@space.latest_group(hole.owner)))
  prove @space.is_clear(target)
  start = target.first_block() * block_size
  var outcomes = List<Outcome>(), bytes = List<u8>()
  for index, piece in hole.pieces {
    invariant bytes.size + hole.pieces[index..].sum(each => Int(each.stored))
      <= target.count * block_size
    invariant @space.only_took(target, old @space)
    invariant lie_in_order(outcomes)
    invariant every outcome in outcomes {
      if outcome is :moved(each) {
        each.extent().is_inside(target) and each.address + each.stored <= start + bytes.size
      }
    }

    @fetch_piece(hole.pieces, index)
    address = start + bytes.size
    bytes.extend(read_checked(edit @cache, piece) catch e {
      outcomes.push(:unreadable(e))
      continue
    })

    moved = Piece { ..piece, address, form: piece.form.once_packed() }
    proof lies_inside(target, address, piece.stored)
    @space.take_blocks(hole.owner, moved.extent())
    prove @space.only_took(target, old @space)
    @release_piece(piece)
    outcomes.push(:moved(moved))
  }

  if not bytes.is_empty() { @write_inside(target, bytes) }
  outcomes
}

fn Store.write_inside(edit self, target: Extent, bytes: [u8]) {
  proved require bytes.size <= target.count * block_size

  @write_extent(Extent { ..target, count: block_count(bytes.size) }, bytes)
}

spec fn lie_in_order(outcomes: [Outcome]) -> Bool {
  every j in 0..outcomes.size {
    every i in 0..j {
      if outcomes[i] is :moved(earlier) and outcomes[j] is :moved(later) {
        earlier.address + earlier.stored <= later.address
      }
    }
  }
}

// Moves a piece, as it's stored, to one of its owner's groups that has a hole for it.
pub fn Store.move_to_hole(edit self, piece: Piece, owner: Owner, group: Size) -> Piece {
  proved require group != piece.group()
  claim if succeeds { (old @space).is_clear(result.extent()) }

  bytes = copy read_checked(edit @cache, piece)
  @release_piece(piece)
  prove @space.taken(group) == (old @space).taken(group)
  placed = @put_in(group, owner, bytes)
  moved = Piece { ..piece, address: placed.address }
  prove moved.extent() == placed.extent()
  moved
}

// Keeps anything from being stored in some groups before the next commit is done.
pub fn Store.set_aside(edit self, groups: [Size]) {
  for group in groups { @space.set_aside(group) }
}

// Whether a folder's pieces would be noticeably quicker to read if they were packed into
// consecutive groups, or its `own` would take noticeably less room.
pub fn is_scattered(own: [Piece], copies: [Piece]) -> Bool {
  pieces = copies + own
  groups = Set.of(pieces.map(piece => piece.group())).keys().sorted()
  last = groups.last() else return false
  for index in 1..groups.size {
    if not is_near(groups[index - 1], groups[index]) { return true }
  }

  last - groups[0] + 1 > groups_allowed(pieces) or blocks_in(own).size > groups_allowed(own)
}

// Some waste is allowed, or every small edit would have a whole folder rewritten.
fn groups_allowed(pieces: [Piece]) -> Int {
  packed = packed_group_count(pieces)
  packed + packed.ceil_div(4)
}

// The most groups that pieces take if they're packed in this order.
pub fn packed_group_count(pieces: [Piece]) -> Size {
  var groups = 0, room = 0
  for piece in pieces {
    if piece.stored > room {
      groups += 1
      room = group_size
    }

    room -= piece.stored
  }

  groups
}

// Lays an owner's pieces end to end, in the free groups from `next_group` on. What's packed can't
// be read until `finish_packing`.
pub type Packer {
  owner: Owner,
  pub readonly next_group: Size,
  bins: List<Bin> = [],

  // Until the first piece is placed, a group whose free end it may begin in, if that's the owner's.
  group_to_continue: Size?,
}

// Each open bin has a group to itself, in which nothing is taken beyond its bytes.
pub spec fn Packer.fits(self, space: Space) -> Bool {
  (if @group_to_continue is some(group) { group < @next_group and @bins.is_empty() } else { true })
    and (every bin in @bins {
      bin.group < @next_group and space.is_clear_from(bin.group, bin.end().ceil_div(block_size))
    })
    and every j in 0..@bins.size {
      every i in 0..j { @bins[i].group != @bins[j].group }
    }
}

// It only continues the group before `next_group` if that's for the same kind of piece, since
// copies are kept apart from files.
pub fn Store.new_packer(self, owner: Owner, next_group: Size, is_for_copies: Bool) -> Packer {
  before = next_group - 1
  is_same_kind = @space.is_for_copies(before) == is_for_copies
  Packer { owner, next_group, group_to_continue: if is_same_kind { before } else { none } }
}

pub proof fn still_fits(packer: Packer, before: Space, after: Space) {
  require packer.fits(before), after.is_within(before)
  claim packer.fits(after)
}

// The bytes for a group, from its block `offset` on.
type Bin { group: Size, offset: BlockOffset, bytes: List<u8> = [] }

// Where its bytes end in its group.
spec fn Bin.end(self) -> Int { @offset * block_size + @bytes.size }

fn Bin.room(self) -> Int { group_size - @offset * block_size - @bytes.size }

// While a group is open, a small piece can fill the room that a large one didn't fit in.
const open_bins = 3

// What became of a piece that was to be packed.
pub type Outcome = moved(Piece) | unreadable(Error)

// Moves or copies pieces into a packer's groups. One that can't be read stays where it is.
pub fn Store.pack_pieces(
  edit self,
  edit packer: Packer,
  pieces: [Piece],
  is_copied: fn(Size) -> Bool,
) -> List<Outcome> {
  proved require packer.fits(@space)
  claim if succeeds { packer.fits(@space) }

  var outcomes = List<Outcome>(), bytes = List<u8>()
  while outcomes.size < pieces.size {
    invariant packer.fits(@space)

    // Some are released before any is placed, since new pieces are often just where the packer is
    // about to begin.
    first = outcomes.size
    bytes.clear()
    while outcomes.size < pieces.size and bytes.size < max_gap * group_size {
      index = outcomes.size
      @fetch_piece(pieces, index)
      moved = @compress(pieces[index], edit bytes) catch e {
        outcomes.push(:unreadable(e))
        continue
      }

      spec before = @space
      if not is_copied(index) { @release_piece(pieces[index]) }
      proof still_fits(packer, before, @space)
      outcomes.push(:moved(moved))
    }

    var rest = bytes[..]
    for edit outcome in outcomes[first..] {
      if edit outcome is :moved(piece) {
        piece.address = @place(edit packer, rest[..piece.stored])
        rest = rest[piece.stored..]
      }
    }
  }

  outcomes
}

pub fn Store.pack_bytes(edit self, edit packer: Packer, bytes: [u8]) -> Contents {
  proved require packer.fits(@space)

  var contents = Contents {}
  for chunk in bytes.chunks(group_size) {
    address = @place(edit packer, chunk)
    contents.pieces.push(Piece.of(address, chunk, :packed))
  }

  contents
}

// Returns the address that the bytes get.
fn Store.place(edit self, edit packer: Packer, bytes: [u8]) -> Size {
  proved require packer.fits(@space)
  claim if succeeds { packer.fits(@space) }

  // The bytes are inside one group, which is their owner's, and they wait to be written just there.
  claim if succeeds {
    group = result / group_size
    start = result % group_size
    start + bytes.size <= group_size
      and @space.owner_of(group) == packer.owner
      and any bin in packer.bins {
        bin.group == group and bin.end() == start + bytes.size and bin.bytes.ends_with(bytes)
      }
  }

  // They overlap nothing. They only share a block with the bytes that were packed just before them.
  claim if succeeds {
    group = result / group_size
    start = result % group_size
    (old @space).is_clear_from(group, start.ceil_div(block_size))
      and (start % block_size == 0
        or any bin in old packer.bins { bin.group == group and bin.end() == start })
  }

  index = @find_bin(edit packer, bytes.size)
  packer.bins[index].add(bytes, packer.owner, edit @space)
}

// Adds bytes to a bin and takes their blocks. Returns their address.
fn Bin.add(edit self, bytes: [u8], owner: Owner, edit space: Space) -> Size {
  proved require bytes.size <= @room(), space.is_clear_from(@group, @end().ceil_div(block_size))
  claim @bytes == old @bytes + bytes and bytes.size > 0
  claim result == @group * group_size + (old self).end()
  claim space.owner_of(@group) == owner
  claim space.is_clear_from(@group, @end().ceil_div(block_size))
  claim every other: Int {
    other == @group or space.taken(other) == (old space).taken(other)
  }

  address = (@group + 1) * group_size - @room()
  spec (start, taken) = (@end(), space.taken(@group))
  @bytes.extend(bytes)
  extent = extent_at(address, bytes.size)
  proof stays_clear(taken, start.ceil_div(block_size), extent.offset, extent.count)
  space.take_blocks(owner, extent)
  address
}

// Returns the position of a bin that has room.
fn Store.find_bin(edit self, edit packer: Packer, size: PieceSize) -> Size {
  proved require packer.fits(@space)
  claim if succeeds { packer.group_to_continue is none and packer.fits(@space) }
  claim if succeeds {
    result < packer.bins.size and packer.bins[result].end() + size <= group_size
  }

  claim if succeeds {
    packer.bins[result].bytes.is_empty() or (old packer.bins).has(packer.bins[result])
  }

  if packer.group_to_continue.take() is some(group)
      and @space.free_end(packer.owner, group) is some(offset) {
    packer.bins.push(Bin { group, offset })
  }

  packer.bins.find_where(bin => bin.room() >= size) else @open_bin(edit packer)
}

fn Store.open_bin(edit self, edit packer: Packer) -> Size {
  proved require packer.group_to_continue is none and packer.fits(@space)
  claim if succeeds { packer.fits(@space) and result == packer.bins.size - 1 }
  claim if succeeds {
    packer.bins[result].offset == 0 and packer.bins[result].bytes.is_empty()
  }

  if packer.bins.size == open_bins { @write_bin(packer.bins.remove(0)) }
  group = @free_group(packer.next_group)

  // The search may go round to the start of the disk, and find an open bin's group that's empty.
  if group < packer.next_group { @finish_packing(edit packer) }
  packer.next_group = group + 1
  packer.bins.push(Bin { group, offset: 0 })
  packer.bins.size - 1
}

fn Store.write_bin(edit self, bin: Bin) {
  if bin.bytes.is_empty() { return }
  extent = Extent { group: bin.group, offset: bin.offset, count: block_count(bin.bytes.size) }
  @write_extent(extent, bin.bytes)
}

pub fn Store.finish_packing(edit self, edit packer: Packer) {
  for bin in packer.bins.take() { @write_bin(bin) }
}
