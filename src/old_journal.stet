// Reads the journal of a version 2 volume, which had one lane and ended at a group of zeros.

import crc
import cursor
import ./cache { Cache }
import ./device { Device, block_size }
import ./errors { Error }
import ./geometry { Run, group_blocks, group_size }
import ./journal { label_size, read_tolerantly }

// The blocks of a record that were found whole, by their positions.
type Found { count: Size, payloads: Map<Size, List<u8>> = Map() }

// Returns the records in order, up to one that a power cut tore.
pub fn read_records<D: Device>(run: Run, edit cache: Cache<D>) -> List<List<u8>> {
  var found = find_blocks(run, edit cache, max_failures: 1)
  records = take_records(edit found)

  // A record is only begun once the one before it is durable.
  if not found.is_empty() { fail Error.damaged }
  records
}

// Returns the records that come before the first one that's lost.
pub fn salvage_records<D: Device>(run: Run, edit cache: Cache<D>) -> List<List<u8>> {
  var found = find_blocks(run, edit cache, max_failures: run.count * group_blocks)
  take_records(edit found)
}

// Takes out the first records that are whole, and what there is of the next.
fn take_records(edit found: Map<Size, Found>) -> List<List<u8>> {
  var records = List<List<u8>>(), start = 0
  while found.swap_remove(start) is some(record) and record.payloads.size == record.count {
    framed = List.filled_by(record.count, index => record.payloads[index]).flatten()
    var input = cursor.new(framed)
    records.push(input.length_prefixed() catch _ { fail Error.damaged })
    start += record.count
  }

  records
}

// Returns what there is of each record, by its first block.
fn find_blocks<D: Device>(run: Run, edit cache: Cache<D>, max_failures: Size) -> Map<Size, Found> {
  var found = Map<Size, Found>(), done = 0, failures = List<Error>()
  while done < run.count {
    var groups = List.filled(min(1 + 4 * done, run.count - done) * group_size, u8(0))
    first_block = (run.first + done) * group_blocks
    read_tolerantly(edit cache, first_block, edit groups, edit failures, max_failures)
    for group in groups.chunks(group_size) {
      var whole = 0, blank = 0
      for block in group.chunks(block_size) {
        if add_block(edit found, block) { whole += 1 }
        if block.all(byte => byte == 0) { blank += 1 }
      }

      if whole == 0 and blank > 0 { return found }
      done += 1
    }
  }

  found
}

fn add_block(edit found: Map<Size, Found>, block: [u8]) -> Bool {
  if block.load_le32(0) != crc.crc32c(0, block[4..]) { return false }
  (start, count, index) = (block.load_le16(4), block.load_le16(6), block.load_le16(8))
  edit record = found.get_or_insert(start, Found { count })
  if index >= record.count { fail Error.damaged }
  record.payloads[index] = block[label_size..]
  true
}
