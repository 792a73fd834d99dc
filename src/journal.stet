// A commit takes at least four requests, so between commits a small sync just adds a record to the
// journal, in one. Records are only read when a volume that wasn't unmounted is mounted again.
//
// A record is written twice, in blocks that each have a checksum. Otherwise a damaged last record
// would look like one that a power cut had torn, and a sync would be lost without a word.

import crc
import cursor
import ./cache { Cache, max_gap }
import ./device { Device, block_size }
import ./errors { Error }
import ./geometry { Run, group_blocks, group_size }

// A record that's any larger takes about as long to write as a commit does.
pub const max_record_size = max_gap * group_size

// It has room for about 1,500 small records, and its blocks can be numbered in 16 bits.
pub const max_journal_groups = 128
pub const min_journal_groups = 4

// Each block has its checksum, its record's first block and count of blocks, and its own position
// in the record. Those count just one copy.
const label_size = 10
const payload_size = block_size - label_size

// `end` is how many blocks are written. Groups are erased as they're needed, and the group after
// the last record is always blank, so that nothing that the disk held before is taken for a record.
pub type Journal { run: Run, end: Size = 0, erased_groups: Size = 0 }

// The journal is ready once the device has been flushed.
pub fn Journal.start<D: Device>(run: Run, edit cache: Cache<D>) -> Journal {
  require min_journal_groups <= run.count <= max_journal_groups

  var journal = Journal { run }
  journal.erase_to(min_journal_groups, edit cache)
  journal
}

fn Journal.erase_to<D: Device>(edit self, groups: Size, edit cache: Cache<D>) {
  zeros = List.filled((groups - @erased_groups) * group_size, u8(0))
  cache.write_through((@run.first + @erased_groups) * group_blocks, zeros)
  @erased_groups = groups
}

// Makes a record durable, or returns false if it doesn't fit.
pub fn Journal.append<D: Device>(edit self, record: [u8], edit cache: Cache<D>) -> Bool {
  if record.size > max_record_size { return false }
  blocks = encode_blocks(record, @end / 2).repeat(2)
  end = @end + blocks.size / block_size
  groups = end.ceil_div(group_blocks) + 1
  if groups > @run.count { return false }
  if groups > @erased_groups {
    @erase_to(min(groups + min(2 * groups, 2 * max_gap), @run.count), edit cache)
    cache.flush_device()
  }

  cache.write_through(@run.first * group_blocks + @end, blocks)
  cache.flush_device()
  @end = end
  true
}

fn encode_blocks(record: [u8], start: Size) -> List<u8> {
  var framed = List<u8>()
  cursor.put_length_prefixed(edit framed, record)
  count = framed.size.ceil_div(payload_size)
  var blocks = List.filled(count * block_size, u8(0))
  for index in 0..count {
    payload = framed.chunk_up_to(index, payload_size)
    edit block = blocks.chunk(index, block_size)
    block.store_le16(4, u16(start))
    block.store_le16(6, u16(count))
    block.store_le16(8, u16(index))
    block[label_size..][..payload.size].copy_from(payload)
    block.store_le32(0, crc.crc32c(0, block[4..]))
  }

  blocks
}

// The blocks of a record that were found whole, by their positions.
type Found { count: Size, payloads: Map<Size, List<u8>> = Map() }

// Returns the records in order, up to one that a power cut tore.
pub fn read_records<D: Device>(run: Run, edit cache: Cache<D>) -> List<List<u8>> {
  var found = find_blocks(run, edit cache), records = List<List<u8>>(), start = 0
  while found.swap_remove(start) is some(record) and record.payloads.size == record.count {
    framed = List.filled_by(record.count, index => record.payloads[index]).flatten()
    var input = cursor.new(framed)
    records.push(input.length_prefixed() catch _ { fail Error.damaged })
    start += record.count
  }

  // A record is only begun once the one before it is durable.
  if not found.is_empty() { fail Error.damaged }
  records
}

// Returns what there is of each record, by its first block.
fn find_blocks<D: Device>(run: Run, edit cache: Cache<D>) -> Map<Size, Found> {
  var found = Map<Size, Found>(), done = 0, has_lost_block = false
  while done < run.count {
    var groups = List.filled(min(1 + 4 * done, run.count - done) * group_size, u8(0))
    read_tolerantly(edit cache, (run.first + done) * group_blocks, edit groups, edit has_lost_block)
    for group in groups.chunks(group_size) {
      var whole = 0, blank = 0
      for block in group.chunks(block_size) {
        if add_block(edit found, block) { whole += 1 }
        if block.all(byte => byte == 0) { blank += 1 }
      }

      if whole == 0 and blank > 0 { return found }
      done += 1
    }
  }

  found
}

fn add_block(edit found: Map<Size, Found>, block: [u8]) -> Bool {
  if block.load_le32(0) != crc.crc32c(0, block[4..]) { return false }
  (start, count, index) = (block.load_le16(4), block.load_le16(6), block.load_le16(8))
  edit record = found.get_or_insert(start, Found { count })
  if index >= record.count { fail Error.damaged }
  record.payloads[index] = block[label_size..]
  true
}

// One unreadable block does no harm, since it has a twin. A second may be that twin.
fn read_tolerantly<D: Device>(
  edit cache: Cache<D>,
  first_block: Size,
  edit into: [u8],
  edit has_lost_block: Bool,
) fails Error {
  cache.read_through(first_block, edit into) catch _ {
    for index in 0..into.size / block_size {
      cache.read_through(first_block + index, edit into.chunk(index, block_size)) catch e {
        if replace(edit has_lost_block, true) { fail e }
        into.chunk(index, block_size).fill(0xff)
      }
    }
  }
}
