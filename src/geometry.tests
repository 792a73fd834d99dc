fn plain_find_hole(taken: u64, count: BlockCount) -> Int? {
  for offset in 0..=64 - count {
    var is_free = true
    for block in offset..offset + count {
      if (taken >> block) % 2 == 1 { is_free = false }
    }

    if is_free { return offset }
  }

  none
}

test "a hole is found exactly where a plain search finds it" (noise: u64, hole: Extent) {
  taken = noise & ~hole.mask()
  for count in 1..=64 {
    expect find_hole(taken, count) == plain_find_hole(taken, count)
  }
}

test "a mask's extents cover it, and don't touch each other" (mask: u64) {
  var covered: u64 = 0, end = -1
  for extent in extents_of(1, mask) {
    expect extent.offset > end
    end = extent.offset + extent.count
    covered |= extent.mask()
  }

  expect covered == mask
}

expect extents_of(3, u64.max_value()) == [Extent { group: 3, offset: 0, count: 64 }]
