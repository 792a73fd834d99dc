// Stands between the file system and its device. It keeps the blocks that were read, holds writes
// back, and joins neighboring transfers into one request.

import lru { Lru }
import ./blocks { Blocks }
import ./device { Device, block_size }
import ./errors { Error }
import ./geometry { Extent, extents_of, group_blocks }

// An old disk transfers about this many groups in the time of one seek, so it's no slower to pass
// through such a gap than to skip it.
pub const max_gap = 8

// That time to the block: 10 ms, at 20 µs for each.
pub const seek_blocks = 500

pub fn is_near(group: Size, later: Size) -> Bool { later - group - 1 <= max_gap }

// The time that's spent getting from each of some sorted groups to the next, in groups.
pub fn time_between(groups: [Size]) -> Int {
  var time = 0
  for at in 1..groups.size { time += min(groups[at] - groups[at - 1] - 1, max_gap) }
  time
}

// A request for this many groups spends a 17th of its time seeking. A longer one would save little
// time, and its buffer would take more memory.
pub const long_request = 16 * max_gap

// A number of groups.
pub type Capacity = Size where it >= 1

// A mask of blocks for each of some groups.
pub type BlockSet = Map<Size, u64>

pub fn add_extent(edit blocks: BlockSet, extent: Extent) {
  blocks.get_or_insert(extent.group, 0) |= extent.mask()
}

pub fn count_blocks(blocks: BlockSet) -> Size {
  var count = 0
  for _, mask in blocks { count += mask.count_ones() }
  count
}

// `clean` and `dirty` can each count on `max_blocks`, so a read never has to write. `clean` also
// borrows the room that `dirty` isn't using.
pub type Cache<D: Device> {
  pub readonly device: D,
  pub readonly max_blocks: Size,
  clean: Lru<Size, Blocks>,
  dirty: Map<Size, Blocks> = Map(),
  dirty_count: Size = 0,

  // Once a group has `failed` to read, only what's needed of it is asked for. That lasts until
  // `retry_failed`, and it's then `to_retry` until it's next fetched.
  failed: Set<Size> = Set(),
  to_retry: Set<Size> = Set(),

  // After a failed write or flush, nobody knows what the device holds.
  pub readonly is_stopped: Bool = false,
}

pub fn Cache.new(take device: D, capacity: Capacity) -> Cache<D> {
  max_blocks = min(capacity * group_blocks, device.block_count())
  Cache { device, max_blocks, clean: Lru.new(2 * max_blocks, 2 * max_blocks) }
}

fn Cache.set_dirty_count(edit self, count: Size) {
  @dirty_count = count
  room = 2 * @max_blocks - min(count, @max_blocks)
  @clean.set_limits(room, room)
}

pub fn Cache.into_device(take self) -> D { take @device }

pub fn Cache.dirty_blocks(self, group: Size) -> u64 { @dirty.get(group)?.mask else 0 }

// The blocks of a group that `fetch` wouldn't ask the device for.
pub fn Cache.fetched_blocks(self, group: Size) -> u64 {
  if @failed.has(group) { return u64.max_value() }
  dirty = @dirty_blocks(group)
  index = @clean.peek_index(group) else return dirty
  dirty | @clean.value(index).mask
}

pub fn Cache.retry_failed(edit self) {
  if not @failed.is_empty() { @to_retry.add_all(replace(edit @failed, Set())) }
}

// Whether an earlier call failed to read any of some groups, which haven't been tried since. What
// that call did read is then in patches, which mustn't split the request for all of these.
pub fn Cache.is_retry(self, groups: [Size]) -> Bool {
  not @to_retry.is_empty() and groups.any(group => @to_retry.has(group))
}

pub fn Cache.would_fetch(self, extent: Extent) -> Bool {
  extent.mask() & ~@fetched_blocks(extent.group) != 0
}

// Changes a group's clean blocks, and marks them as recently used.
fn Cache.edit_clean(edit self, group: Size, change: fn(edit Blocks)) {
  var clean = Blocks.new()
  if edit @clean.lookup(group) is some(held) { swap(edit clean, edit held) }
  change(edit clean)
  if clean.mask == 0 {
    @clean.remove(group)
    return
  }

  clean.shrink_to_fit()
  weight = max(clean.count(), 1)
  _ = @clean.put(group, clean, weight)
}

// Reads blocks ahead of need, in as few requests as pays, and drops the other clean blocks of their
// groups. No request spans more than `max_span` groups, or passes through over `max_gap` in a row.
//
// It doesn't fail, since a bad block may be one that nobody needs. `read` asks again for the blocks
// that it needs, and reports the failure.
pub fn Cache.fetch(edit self, wanted: BlockSet, max_span: Size = long_request) {
  @fetch_passing(wanted, max_span, _ => true)
}

// The unwanted blocks between those that are wanted of two groups.
pub data Gap { group_before: Size, group_after: Size, blocks: Size }

// Like `fetch`, but it also skips each gap that `may_pass` refuses.
pub fn Cache.fetch_passing(edit self, wanted: BlockSet, max_span: Size, may_pass: fn(Gap) -> Bool) {
  is_retry = @is_retry(wanted.keys())
  var missing = List<Missing>()
  for group, mask in wanted {
    @to_retry.swap_remove(group)
    @edit_clean(group, (edit clean) => clean.retain(mask))
    lacking = if is_retry { mask } else { mask & ~@fetched_blocks(group) }
    if lacking != 0 { missing.push(Missing { group, mask: lacking }) }
  }

  missing.sort_by_int(each => each.group)
  var start = 0
  for end in 1..=missing.size {
    if missing.get(end) is some(next)
        and is_near(missing[end - 1].group, next.group)
        and may_pass(missing[end - 1].gap_to(next))
        and next.group - missing[start].group < max_span {
      continue
    }

    @fetch_together(missing[start..end])
    start = end
  }
}

data Missing { group: Size, mask: u64 }

fn Missing.start(self) -> Int { @group * group_blocks + @mask.trailing_zeros() }

fn Missing.end(self) -> Int { @group * group_blocks + @mask.bit_width() }

fn Missing.gap_to(self, next: Missing) -> Gap {
  Gap { group_before: @group, group_after: next.group, blocks: next.start() - @end() }
}

fn Cache.fetch_together(edit self, run: [Missing]) {
  missing = run
    .map(each => Missing { ..each, mask: each.mask & ~@fetched_blocks(each.group) })
    .filter(each => each.mask != 0)
  if missing.is_empty() or @try_fetch(missing) { return }
  for each in missing {
    if missing.size == 1 or not @try_fetch([each]) { @failed.add(each.group) }
  }
}

// Reads some sorted blocks, and all between them, in one request.
fn Cache.try_fetch(edit self, missing: [Missing]) -> Bool {
  (start, end) = (missing[0].start(), missing[missing.size - 1].end())
  var transfer = List.filled((end - start) * block_size, u8(0))
  @device.read(start, edit transfer) catch _ { return false }

  for Missing { group, mask } in missing {
    @edit_clean(group, (edit clean) => {
      clean.reserve(mask.count_ones())
      for extent in extents_of(group, mask) { clean.put(extent, bytes_of(transfer, start, extent)) }
    })
  }

  true
}

fn bytes_of(transfer: [u8], first_block: Size, extent: Extent) -> edit [u8] {
  transfer[(extent.first_block() - first_block) * block_size..][..extent.count * block_size]
}

// Returns an extent's blocks. They have to be part of what one call of `write` wrote.
pub fn Cache.read(edit self, extent: Extent) -> edit [u8] fails Error {
  if @dirty.get(extent.group)?.has(extent) == true { return @dirty[extent.group].get(extent) }
  if @clean.lookup(extent.group)?.has(extent) != true { @read_alone(extent) }
  index = @clean.peek_index(extent.group) else panic("the cache has room for a group")
  @clean.value(index).get(extent)
}

fn Cache.read_alone(edit self, extent: Extent) {
  transfer = @read_afresh(extent)
  @edit_clean(extent.group, (edit clean) => clean.put(extent, transfer))
}

// Like `read`, but it neither uses nor keeps clean blocks.
pub fn Cache.read_afresh(edit self, extent: Extent) -> List<u8> fails Error {
  if @dirty.get(extent.group)?.has(extent) == true { return @dirty[extent.group].get(extent) }
  var transfer = List.filled(extent.count * block_size, u8(0))
  @read_through(extent.first_block(), edit transfer)
  transfer
}

pub fn Cache.forget_clean(edit self, group: Size) { @clean.remove(group) }

// Says which of a group's blocks still matter, so that the rest are never written.
pub fn Cache.retain(edit self, group: Size, mask: u64) {
  if mask == 0 {
    @clean.remove(group)
    @failed.swap_remove(group)
    @to_retry.swap_remove(group)
  }

  edit blocks = @dirty.get(group) else return
  dropped = (blocks.mask & ~mask).count_ones()
  blocks.retain(mask)
  if blocks.mask == 0 { @dirty.swap_remove(group) }
  @set_dirty_count(@dirty_count - dropped)
}

// Writes the dirty blocks, if there's no room for this many more. They aren't kept, since a long
// stream of writes would push out all that has been read.
pub fn Cache.make_room(edit self, count: Size, free_blocks: fn(Size) -> u64) {
  if @dirty_count + count <= @max_blocks { return }
  for group, blocks in @write_back(free_blocks) {
    @edit_clean(group, (edit clean) => clean.retain(~blocks.mask))
  }
}

// Puts bytes in an extent, and fills the rest of it with zeros.
pub fn Cache.write(edit self, extent: Extent, bytes: [u8]) {
  require bytes.size <= extent.count * block_size

  @set_dirty_count(@dirty_count + (extent.mask() & ~@dirty_blocks(extent.group)).count_ones())
  @dirty.get_or_insert(extent.group, Blocks.new()).put(extent, bytes)
}

// Makes every write so far durable.
pub fn Cache.flush(edit self, free_blocks: fn(Size) -> u64) {
  for (group, blocks) in take @write_back(free_blocks).into_list() {
    var written = blocks
    @edit_clean(group, (edit clean) => clean.add(replace(edit written, Blocks.new())))
  }

  @flush_device()
}

// Writes the dirty blocks, and returns them. A power cut may garble any block that's being written,
// so a request only passes through a gap if all of the gap is in its groups' `free_blocks`.
fn Cache.write_back(edit self, free_blocks: fn(Size) -> u64) -> Map<Size, Blocks> {
  extents = @dirty.keys().sorted().flat_map(group => extents_of(group, @dirty[group].mask))
  var start = 0
  for end in 1..=extents.size {
    if extents.get(end) is some(next)
        and next.group - extents[start].group < long_request
        and is_free_between(extents[end - 1], next, free_blocks) {
      continue
    }

    @write_together(extents[start..end])
    start = end
  }

  @set_dirty_count(0)
  replace(edit @dirty, Map())
}

fn is_free_between(before: Extent, after: Extent, free_blocks: fn(Size) -> u64) -> Bool {
  if not is_near(before.group, after.group) { return false }
  for group in before.group..=after.group {
    var gap = u64.max_value()
    if group == before.group { gap &= ~(before.mask() | (before.mask() - 1)) }
    if group == after.group { gap &= (u64(1) << after.offset) - 1 }
    if gap & ~free_blocks(group) != 0 { return false }
  }

  true
}

// Writes some sorted extents, and zeros between them, in one request.
fn Cache.write_together(edit self, extents: [Extent]) {
  start = extents[0].first_block()
  last = extents[extents.size - 1]
  var transfer = List.filled((last.first_block() + last.count - start) * block_size, u8(0))
  for extent in extents {
    bytes_of(edit transfer, start, extent).copy_from(@dirty[extent.group].get(extent))
  }

  @write_through(start, transfer)
}

// These three go straight to the device, whatever the cache holds.
pub fn Cache.read_through(edit self, first_block: Size, edit into: [u8]) {
  @device.read(first_block, edit into) catch e { fail Error.device_failed(e.message) }
}

pub fn Cache.write_through(edit self, first_block: Size, bytes: [u8]) {
  if @is_stopped { fail Error.stopped }
  @device.write(first_block, bytes) catch e { fail @stop(e.message) }
}

pub fn Cache.flush_device(edit self) {
  if @is_stopped { fail Error.stopped }
  @device.flush() catch e { fail @stop(e.message) }
}

fn Cache.stop(edit self, message: Str) -> Error {
  @is_stopped = true
  :device_failed(message)
}
