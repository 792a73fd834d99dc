// Tells what became of the journal's records, from the state of the blocks in its two lanes.

part proofs/lane

import ./cache { max_gap }
import ./geometry { group_blocks }

// A record that's any larger takes about as long to write as a commit does.
pub const max_copy_blocks = max_gap * group_blocks

// A record has two copies of `count` blocks each, from `start` on.
//
// Disks mostly lose aligned stretches, such as a sector of 4 KiB. Every record starts at an odd
// block and its count is a power of two, so such a stretch can't take both copies of a block
// without also taking a block beside the record, which a power cut would have left alone.
pub data Span { start: Size, count: Size }

pub const first_start = 1

// The span for a record that needs this many blocks.
pub fn Span.new(start: Size, needed: Size) -> Span {
  require 1 <= needed <= max_copy_blocks
  claim result.start == start and needed <= result.count < 2 * needed
  claim is_copy_size(result.count)

  Span { start, count: 1 << u64(needed - 1).bit_width() }
}

pub spec fn is_copy_size(count: Int) -> Bool {
  count is 1 | 2 | 4 | 8 | 16 | 32 | 64 | 128 | 256 | 512
}

pub fn Span.end(self) -> Int { @start + 2 * @count }

pub type Block = blank | garbled | part_of(Span)

// An `unwritten` record was never durable. A `torn` one looks just as a power cut might have left
// it.
type Slot = whole(Span) | unwritten | torn | damaged

// Finds the records that are whole. Returns none if the lanes don't end as a power cut could have
// left them, or if they end in a torn record and none `may_be_torn`.
pub fn find_spans(even: [Block], odd: [Block], may_be_torn: Bool) -> List<Span>? {
  // Whatever blocks are garbled, it never quietly misses any durable record but the last, and that
  // only if it may be torn.
  claim every written: List<Span> {
    if were_written(even, odd, written) and result is some(found) {
      found.size >= written.size - Int(may_be_torn) and agree(found, written)
    }
  }

  found = whole_spans(even, odd)
  number = found.size
  slot = read_slot(lane_of(number, even, odd), start_of(number, found))
  after = read_slot(lane_of(number + 1, even, odd), start_of(number + 1, found))
  prove every written: List<Span> {
    if were_written(even, odd, written) and number + 1 < written.size {
      slot != :unwritten and after != :unwritten
    }
  } by {
    a_written_record_leaves_a_trace(lane_of(number, even, odd), written[number])

    // So does the record after it, in the other lane.
    a_written_record_leaves_a_trace(lane_of(number + 1, even, odd), written[number + 1])
  }

  if is_end(slot, after, may_be_torn) { found } else { none }
}

// Finds the records up to the first that isn't whole, whatever comes after.
pub fn whole_spans(even: [Block], odd: [Block]) -> List<Span> {
  // It skips none, and only stops at a durable record that has lost both copies of a block.
  claim every written: List<Span> {
    if were_written(even, odd, written) {
      agree(result, written)
        and (result.size >= written.size
          or not has_a_copy_of_each(lane_of(result.size, even, odd), written[result.size]))
    }
  }

  var found = List<Span>()
  loop {
    invariant every written: List<Span> {
      if were_written(even, odd, written) { agree(found, written) }
    }

    slot = read_slot(lane_of(found.size, even, odd), start_of(found.size, found))
    :whole(span) = slot else return found
    found.push(span)
  }
}

fn lane_of(number: Size, even: [Block], odd: [Block]) -> [Block] {
  if number % 2 == 0 { even } else { odd }
}

// Where a record starts, given those before it.
fn start_of(number: Size, spans: [Span]) -> Int {
  if number < 2 { first_start } else { spans[number - 2].end() }
}

// Reads the record that starts at a block, if there is one.
fn read_slot(blocks: [Block], start: Size) -> Slot {
  require start >= first_start

  var first = start
  while blocks.get(first) == :garbled { first += 1 }

  match blocks.get(first) {
    some(:part_of(span)) if span.start == start => read_span(blocks, span)
    some(:blank) => if first < start + 2 { :unwritten } else { torn_at(blocks, start) }
    else => :damaged
  }
}

fn read_span(blocks: [Block], span: Span) -> Slot {
  if span.end() >= blocks.size { return :damaged }
  if has_a_copy_of_each(blocks, span) { return :whole(span) }
  if blocks[span.end()] == :blank { torn_at(blocks, span.start) } else { :damaged }
}

fn has_a_copy_of_each(blocks: [Block], span: Span) -> Bool {
  every at in span.start..span.start + span.count {
    blocks.get(at) == :part_of(span) or blocks.get(at + span.count) == :part_of(span)
  }
}

fn torn_at(blocks: [Block], start: Size) -> Slot {
  if blocks[start - 1] == :garbled { :damaged } else { :torn }
}

// Whether the journal ends at a slot, given the one that's `after` it in the other lane. A record
// is only begun once the one before it is durable.
fn is_end(slot: Slot, after: Slot, may_be_torn: Bool) -> Bool {
  match slot {
    :unwritten => after is not :whole(_)
    :torn => may_be_torn and after == :unwritten
    :whole(_) | :damaged => false
  }
}
