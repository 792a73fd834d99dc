// What the reader of a lane makes of damage, and of a power cut.

part of lane

// A span as the writer makes it, with a block before it and two after.
spec fn has_room_for(blocks: [Block], span: Span) -> Bool {
  span.start % 2 == 1 and is_copy_size(span.count) and span.end() + 2 <= blocks.size
}

// A record was made durable, and then any of its blocks may have been garbled.
spec fn was_written(blocks: [Block], span: Span) -> Bool {
  has_room_for(blocks, span) and every at in span.start..span.end() {
    blocks[at] == :part_of(span) or blocks[at] == :garbled
  }
}

// No damage makes a record that was durable look as if it had never been written.
pub proof fn a_written_record_leaves_a_trace(blocks: [Block], span: Span) {
  require was_written(blocks, span)
  claim read_slot(blocks, span.start) != :unwritten
}

// These records were made durable in turn. No block that's whole gives one of them another size.
spec fn were_written(even: [Block], odd: [Block], spans: [Span]) -> Bool {
  every number in 0..spans.size {
    was_written(lane_of(number, even, odd), spans[number])
      and spans[number].start
        == (if number < 2 { 1 } else { spans[number - 2].start + 2 * spans[number - 2].count })
      and every block in lane_of(number, even, odd) {
        if block is :part_of(span) and span.start == spans[number].start { span == spans[number] }
      }
  }
}

spec fn agree(found: [Span], written: [Span]) -> Bool {
  every number in 0..min(found.size, written.size) { found[number] == written[number] }
}

pub proof fn one_bad_block_is_harmless(blocks: [Block], span: Span, bad: Size) {
  require has_room_for(blocks, span)
  require every at in span.start..span.end() {
    blocks[at] == if at == bad { Block.garbled } else { :part_of(span) }
  }

  claim read_slot(blocks, span.start) == :whole(span)
}

// If an aligned stretch of 2 to 2^20 blocks is garbled, a record is read or reported as damaged.
pub proof fn aligned_damage_is_noticed(blocks: [Block], span: Span, first: Int, size: Int) {
  require was_written(blocks, span)
  require is_stretch_size(size), first % size == 0
  require every at in span.start - 1..=span.end() {
    (blocks[at] == :garbled) == (first <= at < first + size)
  }

  claim read_slot(blocks, span.start) is :whole(_) | :damaged

  prove first % 2 == 0
}

spec fn is_stretch_size(size: Int) -> Bool {
  any power in 1..=20 { size == 1 << power }
}

// Whatever a power cut leaves of the blocks that were being written, it isn't taken for damage.
pub proof fn a_power_cut_is_not_damage(blocks: [Block], span: Span) {
  require has_room_for(blocks, span)
  require blocks[span.start - 1] != :garbled, blocks[span.end()] == :blank
  require every at in span.start..span.end() {
    blocks[at] == :part_of(span) or blocks[at] is :garbled | :blank
  }

  claim read_slot(blocks, span.start) != :damaged
}
