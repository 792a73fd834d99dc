// A commit takes at least four requests, so between commits a small sync just adds a record to the
// journal, in one. Records are only read when a volume that wasn't unmounted is mounted again.
//
// A power cut may tear the last record, and the volume has to mount without it. So the journal is
// laid out to keep damage from looking like that, or a sync would be lost without a word:
// - Each record is written twice, in blocks that each have a checksum.
// - Records take turns between two lanes, and a power cut can only tear one of those.
// - Blocks that are still to be written are marked as blank, which zeros aren't.
//
// The lanes run outward from the journal's middle, so that one request reaches both their starts.

import crc
import cursor
import leb128
import ./cache { Cache, max_gap }
import ./device { Device, block_size }
import ./errors { Error }
import ./geometry { Run, group_blocks }
import ./lane { Block, Span, find_spans, first_start, max_copy_blocks, whole_spans }

// Each block has its checksum, its record's span, and its own position in a copy of the record.
pub const label_size = 10
const payload_size = block_size - label_size

pub const max_record_size = max_copy_blocks * payload_size - leb128.max_size

// It has room for about 1,200 small records, and its blocks can be numbered in 16 bits.
pub const max_journal_groups = 128
pub const min_journal_groups = 4

const blank_block: List<u8> = "not yet written\n".repeat(block_size / 16).into_bytes()

// `generation` is that of the commit that started the journal. It's part of each checksum, so that
// what an earlier journal left in these groups isn't taken for a record.
pub data JournalPlace { run: Run, generation: Size }

fn JournalPlace.lane_size(self) -> Size { @run.count / 2 * group_blocks }

fn JournalPlace.middle(self) -> Size { @run.first * group_blocks + @lane_size() }

fn JournalPlace.checksum(self, block: [u8]) -> u32 { crc.crc32c(u32.wrap(@generation), block[4..]) }

// A lane's next record starts at `end`, and its blocks from there to `erased` are blank.
data Lane { end: Size = first_start, erased: Size }

pub type Journal { place: JournalPlace, lanes: [Lane; 2], record_count: Size = 0 }
  claim every lane in @lanes {
    lane.end % 2 == 1 and lane.end + 2 <= lane.erased <= @place.run.count / 2 * group_blocks
  }

// Whether some blocks are all in the journal's groups, and none of them is in a record.
spec fn Journal.is_unwritten(self, first: Int, count: Int) -> Bool {
  run = @place.run
  middle = (run.first + run.count / 2) * group_blocks
  run.first * group_blocks <= first
    and first + count <= (run.first + run.count) * group_blocks
    and (first + count <= middle - @lanes[0].end or first >= middle + @lanes[1].end)
}

// The journal is ready once the device has been flushed.
pub fn Journal.start<D: Device>(place: JournalPlace, edit cache: Cache<D>) -> Journal {
  require min_journal_groups <= place.run.count <= max_journal_groups

  erased = min_journal_groups / 2 * group_blocks
  cache.write_through(place.middle() - erased, blank_block.repeat(2 * erased))
  Journal { place, lanes: [Lane { erased }; 2] }
}

// Makes a record durable, or returns false if it doesn't fit.
pub fn Journal.append<D: Device>(edit self, record: [u8], edit cache: Cache<D>) -> Bool {
  claim never uses Cache.write_through except [Journal.write]

  if record.size > max_record_size { return false }
  var framed = List<u8>()
  cursor.put_length_prefixed(edit framed, record)
  lane = @record_count % 2
  span = Span.new(@lanes[lane].end, framed.size.ceil_div(payload_size))

  // Two blank blocks show where the lane ends, even if one of them is damaged.
  if span.end() + 2 > @place.lane_size() { return false }

  @erase_past(lane, span.end(), edit cache)
  @write(lane, span.start, encode_blocks(framed, span, @place).repeat(2), edit cache)
  cache.flush_device()
  @lanes[lane].end = span.end()
  @record_count += 1
  true
}

// Makes sure of a group of blank blocks after `end`, or as many as the lane has. It erases more
// than that, so that it's seldom needed.
fn Journal.erase_past<D: Device>(edit self, lane: Int, end: Size, edit cache: Cache<D>) {
  needed = min(end + group_blocks, @place.lane_size())
  erased = @lanes[lane].erased
  if needed <= erased { return }
  target = min(needed + min(4 * needed, 2 * max_gap * group_blocks), @place.lane_size())
  @write(lane, erased, blank_block.repeat(target - erased), edit cache)
  cache.flush_device()
  @lanes[lane].erased = target
}

// Writes some of a lane's blocks, from its block `start` on. Lane 0 runs backward.
fn Journal.write<D: Device>(self, lane: Int, start: Size, blocks: [u8], edit cache: Cache<D>) {
  // A power cut may garble these blocks, so they mustn't be an earlier record's or a file's.
  proved require 0 <= lane <= 1 and start >= @lanes[lane].end
  proved require start + blocks.size / block_size <= @place.run.count / 2 * group_blocks

  count = blocks.size / block_size
  first = if lane == 0 { @place.middle() - start - count } else { @place.middle() + start }
  prove @is_unwritten(first, count)  // The lanes don't reach into each other.
  if lane == 1 { return cache.write_through(first, blocks) }
  var backward = List<u8>()
  for index in reverse 0..count { backward.extend(blocks.chunk(index, block_size)) }
  cache.write_through(first, backward)
}

// Returns one copy of a record.
fn encode_blocks(framed: [u8], span: Span, place: JournalPlace) -> List<u8> {
  claim result.size == span.count * block_size

  var blocks = List.filled(span.count * block_size, u8(0))
  for index in 0..span.count {
    payload = framed[min(index * payload_size, framed.size)..].first_items(payload_size)
    edit block = blocks.chunk(index, block_size)
    block.store_le16(4, u16(span.start))
    block.store_le16(6, u16(span.count))
    block.store_le16(8, u16(index))
    block[label_size..][..payload.size].copy_from(payload)
    block.store_le32(0, place.checksum(block))
  }

  blocks
}

// Returns the records in order, without a last one that a power cut tore.
pub fn read_records<D: Device>(place: JournalPlace, edit cache: Cache<D>) -> List<List<u8>> {
  var reach = group_blocks
  loop {
    reach = min(reach, place.lane_size())
    var bytes = List.filled(2 * reach * block_size, u8(0)), failures = List<Error>()
    read_tolerantly(edit cache, place.middle() - reach, edit bytes, edit failures, group_blocks)

    // One unreadable block can't pass for a power cut, since it has a twin. Two may be twins.
    found = records_in(bytes, place, (even, odd) => find_spans(even, odd, failures.size < 2))
    if found is some(records) { return records }
    if reach == place.lane_size() { fail failures.get(1) else Error.damaged }
    reach *= 4
  }
}

// Returns the records that come before the first one that's lost.
pub fn salvage_records<D: Device>(place: JournalPlace, edit cache: Cache<D>) -> List<List<u8>> {
  count = 2 * place.lane_size()
  var bytes = List.filled(count * block_size, u8(0)), failures = List<Error>()
  read_tolerantly(edit cache, place.middle() - count / 2, edit bytes, edit failures, count)
  records_in(bytes, place, (even, odd) => some(whole_spans(even, odd))) else fail Error.damaged
}

// Reads some blocks from around the journal's middle. Returns none if `find` does, which is when
// they're damaged, or the records go on beyond them.
fn records_in(
  bytes: [u8],
  place: JournalPlace,
  find: fn([Block], [Block]) -> List<Span>?,
) -> List<List<u8>>? {
  blocks = bytes.chunks(block_size).list()
  lanes = [blocks[..blocks.size / 2].reversed(), blocks[blocks.size / 2..].list()]
  states = lanes.map(lane => List.filled_by(lane.size, at => state_of(lane[at], at, place)))
  var records = List<List<u8>>()
  for number, span in try find(states[0], states[1]) {
    records.push(try join_payloads(lanes[number % 2], states[number % 2], span))
  }

  records
}

// Says what's in the block that's `at` this position in its lane.
fn state_of(block: [u8], at: Size, place: JournalPlace) -> Block {
  if block == blank_block { return :blank }
  if block.load_le32(0) != place.checksum(block) { return :garbled }
  span = Span { start: block.load_le16(4), count: block.load_le16(6) }
  first = span.start + block.load_le16(8)
  if at < span.end() and (at == first or at == first + span.count) {
    :part_of(span)
  } else {
    :garbled
  }
}

fn join_payloads(blocks: [[u8]], states: [Block], span: Span) -> List<u8>? {
  var framed = List<u8>()
  for at in span.start..span.start + span.count {
    framed.extend(
      blocks[if states[at] == :part_of(span) { at } else { at + span.count }][label_size..]
    )
  }

  var input = cursor.new(framed)
  record = input.length_prefixed() catch _ { return none }
  copy record
}

// Gives each unreadable block as garbled, and notes its failure, until there are too many.
pub fn read_tolerantly<D: Device>(
  edit cache: Cache<D>,
  first_block: Size,
  edit into: [u8],
  edit failures: List<Error>,
  max_failures: Size,
) fails Error {
  cache.read_through(first_block, edit into) catch _ {
    for index in 0..into.size / block_size {
      cache.read_through(first_block + index, edit into.chunk(index, block_size)) catch e {
        if failures.size == max_failures { fail e }
        failures.push(e)
        into.chunk(index, block_size).fill(0xff)
      }
    }
  }
}
