// Plans where pieces go when room is short. Each goes in the first of its owner's holes that it
// fits in, end to end with the others there, and a new group is only begun when there's none.

import ./contents { Piece, block_count }
import ./device { block_size }
import ./geometry { Extent, extents_of, group_blocks, group_size }
import ./space { Owner, Space }

// Some free blocks, or a new group if there's no `extent`. `items` are the caller's numbers for the
// `pieces` that go there, and `room` is the bytes that they leave.
pub data Hole {
  owner: Owner,
  extent: Extent?,
  room: Size,
  items: List<Size> = [],
  pieces: List<Piece> = [],
}

pub spec fn Hole.holds_its_pieces(self) -> Bool {
  @pieces.sum(piece => Int(piece.stored)) + @room == (@extent?.count else group_blocks) * block_size
}

pub spec fn Hole.is_free_in(self, space: Space) -> Bool {
  if @extent is some(extent) { space.is_clear(extent) } else { true }
}

// Whether filling it leaves a later hole free. Any free group may be taken as a new one, even one
// that was emptied on the way, so those have to come last.
pub spec fn Hole.spares(self, later: Hole) -> Bool {
  other = later.extent else return true
  @extent is some(extent) and not extent.overlaps(other)
}

pub spec fn can_fill_in_order(holes: [Hole]) -> Bool {
  (every hole in holes { hole.holds_its_pieces() }) and every j in 0..holes.size {
    every i in 0..j { holes[i].spares(holes[j]) }
  }
}

// `list` has the positions of one owner's holes. For each count of blocks, `passed` says how many
// of them such a piece didn't fit in.
type Holes { list: List<Size> = [], passed: [Size; group_blocks + 1] = [0; group_blocks + 1] }

pub type Layout {
  holes: List<Hole> = [],
  owners: Map<Owner, Holes> = Map(),
  pub readonly new_groups: Size = 0,
}
  claim can_fill_in_order(@holes)

pub spec fn Layout.is_free_in(self, space: Space) -> Bool {
  every hole in @holes { hole.is_free_in(space) }
}

pub fn Layout.new() -> Layout { Layout {} }

// Lets pieces go in the free blocks of the groups that some owners have.
pub fn Layout.in_holes_of(owners: Set<Owner>, space: Space) -> Layout {
  claim result.is_free_in(space)

  var layout = Layout.new()
  groups = Set.of(owners.keys().flat_map(owner => space.groups_for_files(owner).sorted())).keys()
  for done, group in groups {
    invariant every hole in layout.holes {
      hole.extent is some(extent) and space.is_clear(extent) and groups[..done].has(extent.group)
    }

    layout.open_holes_in(group, space)
  }

  layout
}

fn Layout.open_holes_in(edit self, group: Size, space: Space) {
  proved require every hole in @holes { hole.extent is some(extent) and extent.group != group }
  claim every hole in @holes {
    (old @holes).has(hole) or (hole.extent?.group == group and hole.is_free_in(space))
  }

  extents = extents_of(group, space.free_blocks(group))
  for done, extent in extents {
    invariant every hole in @holes {
      (old @holes).has(hole) or any i in 0..done { hole.extent == extents[i] }
    }

    @open(Hole { owner: space.groups[group].owner, extent, room: extent.count * block_size })
  }
}

fn Layout.open(edit self, take hole: Hole) {
  proved require hole.holds_its_pieces(), every earlier in @holes { earlier.spares(hole) }
  claim @holes == old @holes + [hole]

  @owners.get_or_insert(hole.owner, Holes {}).list.push(@holes.size)
  @holes.push(hole)
}

// Finds a place for a piece. Returns false if that would take more than `max_groups` new ones.
pub fn Layout.add(
  edit self,
  item: Size,
  owner: Owner,
  piece: Piece,
  max_groups: Int = Int.max_value(),
) -> Bool {
  claim @new_groups <= max(old @new_groups, max_groups)
  claim every i in 0..@holes.size { @holes[i].extent == (old @holes).get(i)?.extent }

  at = @find_hole(owner, piece) else @holes.size
  if at == @holes.size {
    if @new_groups >= max_groups { return false }
    @new_groups += 1
    @open(Hole { owner, extent: none, room: group_size })
  }

  edit hole = @holes[at]
  hole.room -= piece.stored
  hole.items.push(item)
  hole.pieces.push(piece)
  true
}

fn Layout.find_hole(edit self, owner: Owner, piece: Piece) -> Size? {
  claim if result is some(found) { found < @holes.size and @holes[found].room >= piece.stored }

  edit owned = @owners.get(owner) else return none
  edit at = owned.passed[block_count(piece.stored)]
  while at < owned.list.size and @holes[owned.list[at]].room < piece.stored { at += 1 }
  owned.list.get(at)
}

// The holes that were given pieces.
pub fn Layout.filled(self) -> List<Hole> {
  claim can_fill_in_order(result) and every hole in result { @holes.has(hole) }

  @holes.filter(hole => not hole.items.is_empty())
}
