// The disk is cut into aligned groups of 64 blocks, so a set of one group's blocks is a u64 mask.

import ./device { block_size }

pub const group_blocks = 64
pub const group_size = group_blocks * block_size

pub type BlockOffset = Int where 0 <= it < group_blocks
pub type BlockCount = Int where 1 <= it <= group_blocks

// Consecutive blocks inside one group.
pub data Extent { group: Size, offset: BlockOffset, count: BlockCount }
  where offset + count <= group_blocks

// Consecutive whole groups.
pub data Run { first: Size, count: Size }

pub fn whole_group(group: Size) -> Extent { Extent { group, offset: 0, count: group_blocks } }

pub fn Extent.first_block(self) -> Size { @group * group_blocks + @offset }

pub fn Extent.mask(self) -> u64 { mask_of(@offset, @count) }

pub spec fn Extent.overlaps(self, other: Extent) -> Bool {
  @group == other.group and @mask() & other.mask() != 0
}

pub spec fn Extent.is_inside(self, outer: Extent) -> Bool {
  @group == outer.group and @mask() & ~outer.mask() == 0
}

pub spec fn Extent.has_bytes(self, address: Int, size: Int) -> Bool {
  start = @group * group_size + @offset * block_size
  start <= address and address + size <= start + @count * block_size
}

pub fn has_block(mask: u64, block: BlockOffset) -> Bool { (mask >> block) & 1 == 1 }

pub fn mask_of(offset: BlockOffset, count: BlockCount) -> u64 {
  claim every block in 0..64 {
    has_block(result, block) == (offset <= block < offset + count)
  }

  (u64.max_value() >> (group_blocks - count)) <<% offset
}

// A group's blocks from one on.
pub spec fn blocks_from(block: Int) -> u64 {
  if 0 <= block < group_blocks { u64.max_value() <<% block } else { 0 }
}

pub proof fn stays_clear(taken: u64, from: Int, offset: BlockOffset, count: BlockCount) {
  require 0 <= from <= offset + count <= group_blocks, taken & blocks_from(from) == 0
  claim (taken | mask_of(offset, count)) & blocks_from(offset + count) == 0
}

// Finds the first place where `count` blocks in a row aren't taken.
pub fn find_hole(taken: u64, count: BlockCount) -> BlockOffset? {
  claim if result is some(offset) {
    offset + count <= group_blocks and mask_of(offset, count) & taken == 0
  }

  // A bit of `starts` is set where `length` free blocks begin. Six doublings reach any length.
  var starts = ~taken, length = 1
  for _ in 0..6 {
    step = min(length, count - length)
    starts &= starts >> step
    length += step
  }

  if starts == 0 { none } else { starts.trailing_zeros() }
}

// Splits a mask of a group's blocks into as few extents as possible, in order.
pub fn extents_of(group: Size, mask: u64) -> List<Extent> {
  claim every each in result { each.group == group and each.mask() & ~mask == 0 }
  claim every j in 0..result.size {
    every i in 0..j { not result[i].overlaps(result[j]) }
  }

  var extents = List<Extent>(), rest = mask
  while rest != 0 {
    invariant rest & ~mask == 0
    invariant every each in extents { each.group == group and each.mask() & (rest | ~mask) == 0 }

    offset = rest.trailing_zeros()
    extent = Extent { group, offset, count: (~(rest >> offset)).trailing_zeros() }
    prove extent.mask() & ~rest == 0
    prove every each in extents { not each.overlaps(extent) }
    extents.push(extent)
    rest &= ~extent.mask()
  }

  extents
}

// The blocks of a mask, in order.
pub fn blocks_of(mask: u64) -> List<BlockOffset> {
  var blocks = List<BlockOffset>(), rest = mask
  while rest != 0 {
    blocks.push(rest.trailing_zeros())
    rest &= rest - 1
  }

  blocks
}
