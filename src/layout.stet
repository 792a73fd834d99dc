// Plans where pieces go when room is short. Each goes in the first of its owner's holes that it
// fits in, end to end with the others there, and a new group is only begun when there's none.

import ./contents { Piece, block_count }
import ./device { block_size }
import ./geometry { Extent, extents_of, group_blocks, group_size }
import ./space { Owner, Space }

// Some free blocks, or a new group if there's no `extent`. `items` are the caller's numbers for the
// `pieces` that go there, and `room` is the bytes that they leave.
pub data Hole {
  owner: Owner,
  extent: Extent?,
  room: Size,
  items: List<Size> = [],
  pieces: List<Piece> = [],
}

// `list` has the positions of one owner's holes. For each count of blocks, `passed` says how many
// of them such a piece didn't fit in.
type Holes { list: List<Size> = [], passed: [Size; group_blocks + 1] = [0; group_blocks + 1] }

pub type Layout {
  holes: List<Hole> = [],
  owners: Map<Owner, Holes> = Map(),
  pub readonly new_groups: Size = 0,
}

pub fn Layout.new() -> Layout { Layout {} }

// Lets pieces go in the free blocks of the groups that some owners have.
pub fn Layout.in_holes_of(owners: Set<Owner>, space: Space) -> Layout {
  var layout = Layout.new()
  for group in Set.of(owners.keys().flat_map(owner => space.groups_of(owner).sorted())) {
    for extent in extents_of(group, space.free_blocks(group)) {
      layout.open(Hole {
        owner: space.groups[group].owner,
        extent,
        room: extent.count * block_size,
      })
    }
  }

  layout
}

fn Layout.open(edit self, take hole: Hole) {
  @owners.get_or_insert(hole.owner, Holes {}).list.push(@holes.size)
  @holes.push(hole)
}

// Finds a place for a piece. Returns false if that would take more than `max_groups` new ones.
pub fn Layout.add(
  edit self,
  item: Size,
  owner: Owner,
  piece: Piece,
  max_groups: Int = Int.max_value(),
) -> Bool {
  claim @new_groups <= max(old @new_groups, max_groups)

  at = @find_hole(owner, piece) else @holes.size
  if at == @holes.size {
    if @new_groups >= max_groups { return false }
    @new_groups += 1
    @open(Hole { owner, extent: none, room: group_size })
  }

  edit hole = @holes[at]
  hole.room -= piece.stored
  hole.items.push(item)
  hole.pieces.push(piece)
  true
}

fn Layout.find_hole(edit self, owner: Owner, piece: Piece) -> Size? {
  edit owned = @owners.get(owner) else return none
  edit at = owned.passed[block_count(piece.stored)]
  while at < owned.list.size and @holes[owned.list[at]].room < piece.stored { at += 1 }
  owned.list.get(at)
}

// The holes that were given pieces. The new groups come last, since a group that's emptied on the
// way may be taken as one.
pub fn Layout.filled(self) -> List<Hole> { @holes.filter(hole => not hole.items.is_empty()) }
