// Copies of some of one group's blocks, which take no more memory than those blocks do.

import ./device { block_size }
import ./geometry { Extent, extents_of, group_blocks }

// `bytes` has the blocks of `mask` end to end, so an extent that's held is one slice.
pub type Blocks { pub readonly mask: u64 = 0, bytes: List<u8> = [] }

pub fn Blocks.new() -> Blocks { Blocks {} }

pub fn Blocks.count(self) -> Int { @mask.count_ones() }

pub fn Blocks.has(self, extent: Extent) -> Bool { extent.mask() & ~@mask == 0 }

// How many bytes are held for the blocks before this one.
fn Blocks.bytes_before(self, block: Int) -> Int {
  if block == 0 { 0 } else { (@mask <<% (group_blocks - block)).count_ones() * block_size }
}

pub fn Blocks.get(self, extent: Extent) -> edit [u8] {
  require @has(extent)

  @bytes[@bytes_before(extent.offset)..][..extent.count * block_size]
}

// Puts bytes in an extent, and fills the rest of it with zeros.
pub fn Blocks.put(edit self, extent: Extent, bytes: [u8]) {
  require bytes.size <= extent.count * block_size

  start = @bytes_before(extent.offset)
  old_end = @bytes_before(extent.offset + extent.count)
  end = start + extent.count * block_size
  later = @bytes.size - old_end
  if end + later > @bytes.size and @mask != 0 {
    @bytes.reserve_exact(room_for(end + later) - @bytes.size)
  }

  @bytes.grow_to(end + later, 0)
  @bytes.copy_items(old_end, end, later)
  @bytes[start..start + bytes.size].copy_from(bytes)
  @bytes[start + bytes.size..end].fill(0)
  @mask |= extent.mask()
}

// A list would double from whatever size it had, and could end up with room for two groups.
fn room_for(size: Size) -> Size { 1 << u64(size - 1).bit_width() }

// Adds the blocks of `newer`, in place of any that are held.
pub fn Blocks.add(edit self, take newer: Blocks) {
  if @mask == 0 {
    self = newer
    return
  }

  @bytes.reserve_exact((newer.mask & ~@mask).count_ones() * block_size)
  for extent in extents_of(0, newer.mask) { @put(extent, newer.get(extent)) }
}

// Drops the blocks that aren't in a mask.
pub fn Blocks.retain(edit self, mask: u64) {
  if @mask & ~mask == 0 { return }
  var size = 0
  for extent in extents_of(0, @mask & mask) {
    @bytes.copy_items(@bytes_before(extent.offset), size, extent.count * block_size)
    size += extent.count * block_size
  }

  @bytes.truncate(size)
  @mask &= mask
}

// Makes room for this many more blocks.
pub fn Blocks.reserve(edit self, count: Int) { @bytes.reserve_exact(count * block_size) }

pub fn Blocks.shrink_to_fit(edit self) { @bytes.shrink_to_fit() }
