import ./device { SimulatedDisk, Traffic }
import ./faults { FaultyDisk, flipped }
import ./geometry { group_size }

const run = Run { first: 1, count: 16 }
const place = JournalPlace { run, generation: 2 }
const earlier_place = JournalPlace { run, generation: 1 }

fn record_of(size: Size) -> List<u8> { List.filled_by(size, i => u8((i + size) % 251)) }

fn disk_with(
  records: [List<u8>],
  take disk: SimulatedDisk,
  where_to: JournalPlace = place,
) -> SimulatedDisk {
  var cache = Cache.new(disk, 1), journal = Journal.start(where_to, edit cache)
  for record in records { expect journal.append(record, edit cache) }
  cache.into_device()
}

fn blank_disk() -> SimulatedDisk { SimulatedDisk.new(17 * group_size) }

fn records_on<D: Device>(take disk: D) -> List<List<u8>> {
  var cache = Cache.new(disk, 1)
  read_records(place, edit cache)
}

test "records of any size are read back, and those of an earlier journal never are" {
  earlier = disk_with(List.filled(200, record_of(5)), blank_disk(), earlier_place)
  records = [5, each(0, 500, 501, 40_000), each(5, 31 * 502 - 2, 60_000)].map(record_of)
  expect records_on(disk_with(records, earlier)) == records
}

test "a record that doesn't fit is refused, and a small one takes one request" {
  var cache = Cache.new(blank_disk(), 1), journal = Journal.start(place, edit cache)
  before = cache.device.traffic
  expect not journal.append(record_of(4 * group_size), edit cache)
  expect journal.append("kaixo", edit cache)
  expect cache.device.traffic.since(before) == Traffic { writes: 1, blocks_written: 2 }
}

test "a power cut loses at most the record that's being written" (seed: u64, steps: u8) {
  earlier = disk_with(List.filled(200, record_of(5)), blank_disk(), earlier_place)
  records = [5, 700, 30_000, 5, 40_000, 5].map(record_of)
  var cache = Cache.new(FaultyDisk { disk: earlier, steps_left: 2 + Int(steps) % 16 }, 1)
  var journal = Journal.start(place, edit cache), durable = 0
  cache.flush_device()
  for record in records {
    fits = journal.append(record, edit cache) catch _ { break }
    expect fits
    durable += 1
  }

  found = records_on(cache.into_device().after_power_cut(seed))
  expect found == records[..durable] or found == records[..durable + 1]
}

test "a damaged or unreadable block loses nothing, and the loss of its twin too is reported" {
  records = [5, 700, 5].map(record_of)
  disk = disk_with(records, blank_disk())
  block = place.middle() + each(-8..8)
  damaged = flipped(disk, [block * block_size + each(0, 5, 20)])
  expect records_on(damaged) == records
  expect records_on(FaultyDisk { disk, bad_blocks: [block] }) == records

  twins = [place.middle() + 1, place.middle() + 3]
  expect records_on(FaultyDisk { disk, bad_blocks: twins }) fails :device_failed("bad block")
  in_twins = twins.map(twin => Size(twin * block_size + 30))
  expect records_on(flipped(damaged, in_twins)) fails :damaged
}

test "a lane is filled to its end, and then one damaged block still loses nothing" {
  var cache = Cache.new(blank_disk(), 1), journal = Journal.start(place, edit cache), count = 0
  while journal.append("kaixo", edit cache) { count += 1 }
  expect count == place.lane_size() - 4
  block = place.middle() + each(-1, 1) * (place.lane_size() - each(1..=4))
  expect records_on(flipped(cache.device, [block * block_size])).size == count
}

type Sizes = List<u16> where 1 <= it.size <= 12

// The sizes lean toward a few blocks, so that a stretch of damage reaches several records.
fn records_of(sizes: Sizes) -> List<List<u8>> {
  sizes.map(size => record_of(Int(size) * 251 % 5000))
}

fn records_after_damage(disk: SimulatedDisk, stretches: [(Int, Int)], byte: u8) -> List<List<u8>> {
  var image = copy disk.image
  for (first, count) in stretches {
    image[first * block_size..].first_items(count * block_size).fill(byte)
  }

  records_on(SimulatedDisk.of_image(image))
}

test "an aligned stretch of damage is harmless or reported" (sizes: Sizes, byte: u8, power: u8) {
  records = records_of(sizes)
  disk = disk_with(records, blank_disk())
  count = 2 << (power % 8)
  for first in place.middle() - 64..place.middle() + 64 {
    if first % count != 0 and first != place.middle() - 64 { continue }
    stretch = (first - first % count, count)
    found = records_after_damage(disk, [stretch], byte) catch :damaged { continue }
    expect found == records
  }
}

test "no damage loses any record but the last unreported" (sizes: Sizes, drawn: List<(u8, u8)>) {
  records = records_of(sizes)
  disk = disk_with(records, blank_disk())
  stretches = drawn.map(((first, count)) => (place.middle() - 32 + first % 64, Int(count) % 40))
  found = records_after_damage(disk, stretches, 0) catch :damaged { return }
  expect found == records or found == records[..records.size - 1]
}

test "the loss of the last two records is reported, even if it spares their neighbors" {
  records = [5, 5, 5, 5].map(record_of)
  disk = disk_with(records, blank_disk())
  third = (place.middle() - 5, 2)
  fourth = (place.middle() + 3, 2)
  expect records_after_damage(disk, [fourth], 0) == records[..3]
  expect records_after_damage(disk, [third], 0) fails :damaged
  expect records_after_damage(disk, [third, fourth], 0) fails :damaged
}

test "unreadable blocks never lose a record unreported, and only matter at a record or beside one" (
  sizes: Sizes,
  length: u8,
) {
  records = records_of(sizes)
  disk = disk_with(records, blank_disk())
  count = 2 + Int(length) % (group_blocks - 1)
  for first in place.middle() - 100..place.middle() + 60 {
    worn = FaultyDisk { disk, bad_blocks: List.filled_by(count, at => first + at) }
    found = records_on(worn) catch :device_failed(_) {
      // The next record would start beside an earlier one, or beside the middle.
      around = disk.image[(first - 1) * block_size..][..(count + 2) * block_size]
      expect around != blank_block.repeat(count + 2) or first - 1 <= place.middle() <= first + count
      continue
    }

    expect found == records
  }
}
