import ./device { SimulatedDisk, Traffic }
import ./faults { FaultyDisk }

fn blank_disk() -> SimulatedDisk { SimulatedDisk.new(40 * group_size) }

fn block(group: Size, offset: Int) -> Extent { Extent { group, offset, count: 1 } }

test "reading one block brings in its whole group" {
  var cache = Cache.new(blank_disk(), 4)
  for offset in [5, 0, 63] { _ = cache.read(block(2, offset)) }
  expect cache.device.traffic == Traffic { reads: 1, blocks_read: 64 }
}

fn requests_to_fetch(groups: [Size], capacity: Capacity) -> Int {
  var cache = Cache.new(blank_disk(), capacity)
  cache.fetch(groups)
  for group in groups { _ = cache.read(block(group, 0)) }
  cache.device.traffic.reads
}

test requests_to_fetch {
  [], 40        => 0
  [3, 1, 2], 40 => 1
  [1, 10], 40   => 1
  [1, 11], 40   => 2
  [1, 8], 4     => 1
  [1, 9], 4     => 2
}

test "neighboring groups are written in one request, and nothing is read for it" {
  var cache = Cache.new(blank_disk(), 4)
  for group in [3, 1, 2] {
    cache.erase(group)
    cache.write(block(group, 0), "kaixo")
  }

  cache.flush()
  expect cache.device.traffic == Traffic { writes: 1, blocks_written: 3 * 64 }
}

test "a bad block doesn't hide its neighbors" {
  var cache = Cache.new(FaultyDisk { disk: blank_disk(), bad_blocks: [2 * 64 + 7] }, 4)
  cache.fetch([1, 2, 3])
  for extent in [block(1, 7), block(2, 6), block(3, 7)] { expect cache.read(extent).size == 512 }
  expect cache.read(block(2, 7)) fails :device_failed("bad block")
}

test "nothing more is written once a write or a flush has failed" {
  var cache = Cache.new(FaultyDisk { disk: blank_disk(), steps_left: each(0, 1) }, 4)
  cache.write(block(1, 0), "kaixo")
  expect cache.flush() fails :device_failed("no power")
  expect cache.flush() fails :stopped
}

type Step = write(Extent, u8) | read(Extent) | erase(Size) | fetch(Size, Size) | flush

test "a small cache acts as a plain array of bytes" (steps: List<Step>) {
  var cache = Cache.new(SimulatedDisk.new(5 * group_size), 2)
  var plain = List.filled(5 * group_size, u8(0))
  for step in steps {
    match step {
      :write(extent, byte) => {
        bytes = List.filled(extent.count * 512, byte)
        cache.write(Extent { ..extent, group: extent.group % 5 }, bytes)
        plain[(extent.group % 5 * 64 + extent.offset) * 512..][..bytes.size].copy_from(bytes)
      }
      :read(extent) => {
        expected = plain[(extent.group % 5 * 64 + extent.offset) * 512..][..extent.count * 512]
        expect cache.read(Extent { ..extent, group: extent.group % 5 }) == expected
      }
      :erase(group) => {
        cache.erase(group % 5)
        plain.chunk(group % 5, group_size).fill(0)
      }
      :fetch(first, second) => cache.fetch([first % 5, second % 5])
      :flush => cache.flush()
    }
  }

  cache.flush()
  expect cache.device.image == plain
}
