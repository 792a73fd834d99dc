// Stands between the file system and its device. It reads whole groups, holds writes back, and
// joins neighboring transfers into one request.

import lru { Lru }
import ./device { Device, block_size }
import ./errors { Error }
import ./geometry { Extent, extents_of, group_blocks, group_size }

// An old disk transfers about this many groups in the time of one seek, so it's no slower to read
// through such a gap than to skip it.
const max_gap = 8

pub fn is_near(group: Size, later: Size) -> Bool { later - group - 1 <= max_gap }

const all_blocks = u64.max_value()

pub type Capacity = Size where it >= 1

// A copy of one group. `known` has the blocks that `bytes` is right about, and `changed` those that
// the device doesn't have yet.
type Buffer {
  bytes: List<u8> = List.filled(group_size, u8(0)),
  known: u64 = 0,
  changed: u64 = 0,
  was_fetched: Bool = false,
}

// `clean` and `dirty` each hold up to `capacity` groups. They're apart so that a read never has to
// write.
pub type Cache<D: Device> {
  pub readonly device: D,
  pub readonly capacity: Capacity,
  clean: Lru<Size, Buffer>,
  dirty: Map<Size, Buffer> = Map(),

  // After a failed write or flush, nobody knows what the device holds.
  pub readonly is_stopped: Bool = false,
}

pub fn Cache.new(take device: D, capacity: Capacity) -> Cache<D> {
  Cache { device, capacity, clean: Lru.new(capacity, 0) }
}

pub fn Cache.into_device(take self) -> D { take @device }

// Whether reading the extent would fetch its group.
pub fn Cache.would_fetch(self, extent: Extent) -> Bool {
  if @dirty.get(extent.group) is some(buffer) { return buffer.lacks(extent) }
  index = @clean.peek_index(extent.group) else return true
  @clean.value(index).lacks(extent)
}

fn Buffer.lacks(self, extent: Extent) -> Bool { not @was_fetched and not @knows(extent) }

fn Buffer.knows(self, extent: Extent) -> Bool { extent.mask() & ~@known == 0 }

fn blocks_of(group_bytes: [u8], extent: Extent) -> edit [u8] {
  group_bytes[extent.offset * block_size..(extent.offset + extent.count) * block_size]
}

fn Cache.buffer(edit self, group: Size) -> edit Buffer {
  if @dirty.has(group) { return @dirty[group] }
  if @clean.peek_index(group) is none { _ = @clean.put(group, Buffer {}, 0) }
  @clean.lookup(group) else panic("an entry with no weight is always stored")
}

// Marks a group as recently used, so that a fetch evicts others first.
pub fn Cache.keep(edit self, group: Size) { _ = @clean.find_index(group) }

// Reads groups ahead of need, in as few requests as pays. It doesn't fail, since a bad block may be
// one that nobody wants. `read` asks again for the blocks that it needs, and reports the failure.
pub fn Cache.fetch(edit self, groups: [Size]) {
  max_span = 2 * @capacity  // A cacheful with some gaps in it is still one request.
  sorted = groups.sorted()
  var start = 0
  for end in 1..=sorted.size {
    if sorted.get(end) is some(next)
        and is_near(sorted[end - 1], next)
        and next - sorted[start] < max_span {
      continue
    }

    @fetch_together(sorted[start..end])
    start = end
  }
}

fn Cache.fetch_together(edit self, groups: [Size]) {
  if @try_fetch(groups) { return }
  for group in groups {
    if groups.size == 1 or not @try_fetch([group]) { @buffer(group).was_fetched = true }
  }
}

// Reads some sorted groups, and all between them, in one request.
fn Cache.try_fetch(edit self, groups: [Size]) -> Bool {
  first = groups[0]
  var transfer = List.filled((groups[groups.size - 1] - first + 1) * group_size, u8(0))
  @device.read(first * group_blocks, edit transfer) catch _ { return false }

  for group in groups {
    fetched = transfer.chunk(group - first, group_size)
    edit buffer = @buffer(group)
    for unknown in extents_of(group, ~buffer.known) {
      blocks_of(edit buffer.bytes, unknown).copy_from(blocks_of(fetched, unknown))
    }

    buffer.known = all_blocks
  }

  true
}

// Returns an extent's blocks. The rest of their group is read along with them.
pub fn Cache.read(edit self, extent: Extent) -> edit [u8] fails Error {
  if @would_fetch(extent) { @fetch_together([extent.group]) }
  if not @buffer(extent.group).knows(extent) { @read_alone(extent) }
  blocks_of(edit @buffer(extent.group).bytes, extent)
}

fn Cache.read_alone(edit self, extent: Extent) {
  var transfer = List.filled(extent.count * block_size, u8(0))
  @device.read(extent.first_block(), edit transfer) catch e { fail Error.device_failed(e.message) }

  edit buffer = @buffer(extent.group)
  blocks_of(edit buffer.bytes, extent).copy_from(transfer)
  buffer.known |= extent.mask()
}

// Starts a group afresh, as zeros. All of it will be written, which lets it share a request with
// its neighbors.
pub fn Cache.erase(edit self, group: Size) {
  @forget(group)
  if @dirty.size >= @capacity { @write_back() }
  @dirty[group] = Buffer { known: all_blocks, changed: all_blocks }
}

// Drops a group whose contents no longer matter.
pub fn Cache.forget(edit self, group: Size) {
  @clean.remove(group)
  @dirty.swap_remove(group)
}

// Puts bytes in an extent, and fills the rest of it with zeros.
pub fn Cache.write(edit self, extent: Extent, bytes: [u8]) {
  require bytes.size <= extent.count * block_size

  if not @dirty.has(extent.group) { @make_dirty(extent.group) }
  edit buffer = @dirty[extent.group]
  edit blocks = blocks_of(edit buffer.bytes, extent)
  blocks[..bytes.size].copy_from(bytes)
  blocks[bytes.size..].fill(0)
  buffer.known |= extent.mask()
  buffer.changed |= extent.mask()
}

fn Cache.make_dirty(edit self, group: Size) {
  if @dirty.size >= @capacity { @write_back() }
  buffer = replace(edit @buffer(group), Buffer { bytes: [] })
  @clean.remove(group)
  @dirty[group] = buffer
}

// Makes every write so far durable.
pub fn Cache.flush(edit self) {
  @write_back()
  @device.flush() catch e { fail @stop(e.message) }
}

// Writes only the changed blocks, since a power cut may garble any block that's being written.
fn Cache.write_back(edit self) {
  if @is_stopped { fail Error.stopped }
  var transfer = List<u8>(), first_block = 0
  for group in @dirty.keys().sorted() {
    for extent in extents_of(group, @dirty[group].changed) {
      if extent.first_block() != first_block + transfer.size / block_size {
        @send(first_block, edit transfer)
        first_block = extent.first_block()
      }

      transfer.extend(blocks_of(@dirty[group].bytes, extent))
    }
  }

  @send(first_block, edit transfer)
  for (group, buffer) in take replace(edit @dirty, Map()).into_list() {
    _ = @clean.put(group, Buffer { ..buffer, changed: 0 }, 0)
  }
}

fn Cache.send(edit self, first_block: Size, edit transfer: List<u8>) {
  if transfer.is_empty() { return }
  @device.write(first_block, transfer) catch e { fail @stop(e.message) }
  transfer.clear()
}

fn Cache.stop(edit self, message: Str) -> Error {
  @is_stopped = true
  :device_failed(message)
}
