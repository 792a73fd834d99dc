// Counts the free groups that it takes to write many whole files, one after another. A group for
// each would refuse a few thousand small files on a disk that's nearly empty.
//
// Each owner's files are counted in runs whose last pieces fit in a group together. The store only
// begins a group when none of the owner's has room, and that group can hold the rest of the run. So
// a run takes at most one, whatever holes there are.

import ./device { block_size }
import ./geometry { group_blocks }
import ./space { Owner }

// `blocks_left` is the room that each owner's latest run leaves.
pub type RoomNeeded { pub readonly groups: Size = 0, blocks_left: Map<Owner, Size> = Map() }

pub fn RoomNeeded.new() -> RoomNeeded { RoomNeeded {} }

// Files have to be added in the order that they'll be written.
pub fn RoomNeeded.add_file(edit self, owner: Owner, size: Size) {
  blocks = size.ceil_div(block_size)
  @groups += blocks / group_blocks
  last_blocks = blocks % group_blocks
  edit left = @blocks_left.get_or_insert(owner, 0)
  if last_blocks > left {
    @groups += 1
    left = group_blocks
  }

  left -= last_blocks
}
