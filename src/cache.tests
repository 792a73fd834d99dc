import ./device { SimulatedDisk, Traffic }
import ./faults { FaultyDisk }
import ./geometry { group_size }

fn blank_disk() -> SimulatedDisk { SimulatedDisk.new(40 * group_size) }

fn block(group: Size, offset: Int) -> Extent { Extent { group, offset, count: 1 } }

fn whole(groups: [Size]) -> BlockSet { Map.of(groups, group => (group, u64.max_value())) }

fn none_free(_group: Size) -> u64 { 0 }

test "only the wanted blocks are kept, so the cache can hold parts of many groups" {
  var cache = Cache.new(blank_disk(), 1)
  cache.fetch(Map.of([1, 2, 3], group => (group, block(group, 5).mask())))
  for group in [1, 2, 3] { _ = cache.read(block(group, 5)) }
  expect cache.device.traffic == Traffic { reads: 1, blocks_read: 2 * 64 + 1 }
}

fn kept(cache: Cache<SimulatedDisk>) -> List<Int> {
  [1, 2, 3, 4].filter(group => cache.fetched_blocks(group) != 0)
}

test "reads borrow the room that writes aren't using, and give it back" {
  var cache = Cache.new(blank_disk(), 2)
  for group in 1..=4 { cache.fetch(whole([group])) }
  expect kept(cache) == [1, 2, 3, 4]
  cache.write(block(9, 0), "kaixo")
  expect kept(cache) == [2, 3, 4]
  for group in 10..13 { cache.write(Extent { group, offset: 0, count: 64 }, "agur") }
  expect kept(cache) == [3, 4]
}

fn requests_to_fetch(groups: [Size], max_span: Size) -> Int {
  var cache = Cache.new(blank_disk(), 4)
  cache.fetch(whole(groups), max_span)
  for group in groups { _ = cache.read(block(group, 0)) }
  cache.device.traffic.reads
}

test requests_to_fetch {
  [], 40        => 0
  [3, 1, 2], 40 => 1
  [1, 10], 40   => 1
  [1, 11], 40   => 2
  [1, 8], 8     => 1
  [1, 9], 8     => 2
}

test "neighboring groups are written in one request, and nothing is read for it" {
  var cache = Cache.new(blank_disk(), 4)
  for group in [3, 1, 2] { cache.write(block(group, 0), "kaixo") }
  cache.flush(_ => u64.max_value())
  expect cache.device.traffic == Traffic { writes: 1, blocks_written: 2 * 64 + 1 }
}

test "a write never passes through a block that's taken" {
  var cache = Cache.new(blank_disk(), 4)
  taken = block(each(1, 2, 3), each(0, 9, 11, 63))
  for group in [1, 3] { cache.write(block(group, 10), "kaixo") }
  cache.flush(group => if group == taken.group { ~taken.mask() } else { u64.max_value() })
  is_between = 64 + 10 < taken.first_block() < 3 * 64 + 10
  expect cache.device.traffic.blocks_written == if is_between { 2 } else { 2 * 64 + 1 }
}

test "a bad block doesn't hide its neighbors" {
  var cache = Cache.new(FaultyDisk { disk: blank_disk(), bad_blocks: [2 * 64 + 7] }, 4)
  cache.fetch(whole([1, 2, 3]))
  for extent in [block(1, 7), block(2, 6), block(3, 7)] { expect cache.read(extent).size == 512 }
  expect cache.read(block(2, 7)) fails :device_failed("bad block")
}

test "nothing more is written once a write or a flush has failed" {
  var cache = Cache.new(FaultyDisk { disk: blank_disk(), steps_left: each(0, 1) }, 4)
  cache.write(block(1, 0), "kaixo")
  expect cache.flush(none_free) fails :device_failed("no power")
  expect cache.flush(none_free) fails :stopped
}

type Step = write(Extent, u8) | read(u8) | fetch(Size, u64) | retain(Size, u64) | flush

test "a small cache acts as a plain array of bytes" (steps: List<Step>) {
  var cache = Cache.new(SimulatedDisk.new(5 * group_size), 2)
  var plain = List.filled(5 * group_size, u8(0)), live = List<Extent>()
  for step in steps {
    match step {
      :write(drawn, byte) => {
        extent = Extent { ..drawn, group: drawn.group % 5 }
        bytes = List.filled_by(extent.count * 512, i => byte +% u8(i / 512))
        cache.make_room(extent.count, group => free_blocks(live, group))
        cache.write(extent, bytes)
        bytes_of(edit plain, 0, extent).copy_from(bytes)
        live.retain(other => other.group != extent.group or other.mask() & extent.mask() == 0)
        live.push(extent)
      }
      :read(choice) => if live.size > 0 {
        extent = live[choice % live.size]
        expect cache.read(extent) == bytes_of(plain, 0, extent)
      }
      :fetch(group, mask) => cache.fetch(Map.of_pairs([(group % 5, mask)]))
      :retain(group, mask) => {
        live.retain(extent => extent.group != group % 5 or extent.mask() & ~mask == 0)
        cache.retain(group % 5, mask)
      }
      :flush => cache.flush(group => free_blocks(live, group))
    }
  }

  cache.flush(group => free_blocks(live, group))
  for extent in live {
    expect cache.read(extent) == bytes_of(plain, 0, extent)
    expect bytes_of(cache.device.image, 0, extent) == bytes_of(plain, 0, extent)
  }
}

fn free_blocks(live: [Extent], group: Size) -> u64 {
  var free = u64.max_value()
  for extent in live {
    if extent.group == group { free &= ~extent.mask() }
  }

  free
}

test "a gap is measured to the block, and one that's refused takes another request" {
  var cache = Cache.new(blank_disk(), 4)
  may_pass = each(true, false)
  cache.fetch_passing(
    Map.of_pairs([(1, block(1, 3).mask()), (4, block(4, 10).mask())]),
    40,
    gap => {
      expect gap == Gap { group_before: 1, group_after: 4, blocks: 60 + 2 * 64 + 10 }
      may_pass
    },
  )

  expect cache.device.traffic
    == if may_pass {
      Traffic { reads: 1, blocks_read: 200 }
    } else {
      Traffic { reads: 2, blocks_read: 2 }
    }
}
