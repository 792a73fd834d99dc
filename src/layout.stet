// Plans where pieces go when room is short. Each goes in the first of its owner's holes that it
// fits in, end to end with the others there, and a new group is only begun when there's none.

import ./contents { PieceSize, block_count }
import ./device { block_size }
import ./geometry { Extent, extents_of, group_blocks, group_size }
import ./space { Owner, Space }

// Some free blocks, or a new group if there's no `extent`. `items` are the caller's numbers for the
// pieces that go there, and `room` is the bytes that they leave.
pub data Hole { owner: Owner, extent: Extent?, room: Size, items: List<Size> = [] }

// For each count of blocks, `passed` says how many of the holes such a piece didn't fit in.
type Holes { list: List<Hole> = [], passed: [Size; group_blocks + 1] = [0; group_blocks + 1] }

pub type Layout { owners: Map<Owner, Holes> = Map(), pub readonly new_groups: Size = 0 }

pub fn Layout.new() -> Layout { Layout {} }

// Lets pieces go in the free blocks of the groups that an owner has.
pub fn Layout.offer_holes(edit self, owner: Owner, space: Space) {
  edit holes = @owners.get_or_insert(owner, Holes {}).list
  for group in space.groups_of(owner).sorted() {
    for extent in extents_of(group, space.free_blocks(group)) {
      holes.push(Hole { owner, extent, room: extent.count * block_size })
    }
  }
}

// Finds a place for a piece. Returns false if that would take more than `max_groups` new ones.
pub fn Layout.add(
  edit self,
  item: Size,
  owner: Owner,
  size: PieceSize,
  max_groups: Int = Int.max_value(),
) -> Bool {
  claim @new_groups <= max(old @new_groups, max_groups)

  edit holes = @owners.get_or_insert(owner, Holes {})
  edit at = holes.passed[block_count(size)]
  while at < holes.list.size and holes.list[at].room < size { at += 1 }
  if at == holes.list.size {
    if @new_groups >= max_groups { return false }
    @new_groups += 1
    holes.list.push(Hole { owner, extent: none, room: group_size })
  }

  holes.list[at].room -= size
  holes.list[at].items.push(item)
  true
}

// The holes that were given pieces.
pub fn Layout.filled(self) -> List<Hole> {
  @owners.values().flat_map(holes => holes.list.filter(hole => not hole.items.is_empty()))
}
