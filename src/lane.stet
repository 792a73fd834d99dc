// Tells what became of a record of the journal, from the state of the blocks in its lane.

import ./cache { max_gap }
import ./geometry { group_blocks }

// A record that's any larger takes about as long to write as a commit does.
pub const max_copy_blocks = max_gap * group_blocks

// A record has two copies of `count` blocks each, from `start` on.
//
// Disks mostly lose aligned stretches, such as a sector of 4 KiB. Every record starts at an odd
// block and its count is a power of two, so such a stretch can't take both copies of a block
// without also taking a block beside the record, which a power cut would have left alone.
pub data Span { start: Size, count: Size }

pub const first_start = 1

// The span for a record that needs this many blocks.
pub fn Span.new(start: Size, needed: Size) -> Span {
  require 1 <= needed <= max_copy_blocks

  Span { start, count: 1 << u64(needed - 1).bit_width() }
}

pub fn Span.end(self) -> Int { @start + 2 * @count }

pub type Block = blank | garbled | part_of(Span)

// An `unwritten` record was never durable. A `torn` one looks just as a power cut might have left
// it.
pub type Slot = whole(Span) | unwritten | torn | damaged

// Reads the record that starts at a block, if there is one.
pub fn read_slot(blocks: [Block], start: Size) -> Slot {
  require start >= first_start

  var first = start
  while blocks.get(first) == :garbled { first += 1 }
  match blocks.get(first) {
    some(:part_of(span)) if span.start == start => read_span(blocks, span)
    some(:blank) => if first < start + 2 { :unwritten } else { torn_at(blocks, start) }
    else => :damaged
  }
}

fn read_span(blocks: [Block], span: Span) -> Slot {
  if span.end() >= blocks.size { return :damaged }
  var is_whole = true
  for at in span.start..span.start + span.count {
    if blocks[at] != :part_of(span) and blocks[at + span.count] != :part_of(span) {
      is_whole = false
    }
  }

  if is_whole { return :whole(span) }
  if blocks[span.end()] == :blank { torn_at(blocks, span.start) } else { :damaged }
}

fn torn_at(blocks: [Block], start: Size) -> Slot {
  if blocks[start - 1] == :garbled { :damaged } else { :torn }
}

// Whether the journal ends at a slot, given the one that's `after` it in the other lane. A record
// is only begun once the one before it is durable.
pub fn is_end(slot: Slot, after: Slot) -> Bool {
  match slot {
    :unwritten => after is not :whole(_)
    :torn => after == :unwritten
    :whole(_) | :damaged => false
  }
}
