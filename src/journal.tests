import ./device { SimulatedDisk, Traffic }
import ./faults { FaultyDisk }

const run = Run { first: 1, count: 8 }

fn record_of(size: Size) -> List<u8> { List.filled_by(size, i => u8((i + size) % 251)) }

fn disk_with(records: [List<u8>], take disk: SimulatedDisk) -> SimulatedDisk {
  var cache = Cache.new(disk, 1), journal = Journal.start(run, edit cache)
  for record in records { expect journal.append(record, edit cache) }
  cache.into_device()
}

fn blank_disk() -> SimulatedDisk { SimulatedDisk.new(9 * group_size) }

fn records_on<D: Device>(take disk: D) -> List<List<u8>> {
  var cache = Cache.new(disk, 1)
  read_records(run, edit cache)
}

test "records of any size are read back, and those of an earlier journal never are" {
  earlier = disk_with(List.filled(200, record_of(5)), blank_disk())
  records = [5, each(0, 500, 501, 40_000), each(5, 31 * 502 - 2, 60_000)].map(record_of)
  expect records_on(disk_with(records, earlier)) == records
}

test "a record that doesn't fit is refused, and a small one takes one request" {
  var cache = Cache.new(blank_disk(), 1), journal = Journal.start(run, edit cache)
  before = cache.device.traffic
  expect not journal.append(record_of(4 * group_size), edit cache)
  expect journal.append("kaixo", edit cache)
  expect cache.device.traffic.since(before) == Traffic { writes: 1, blocks_written: 2 }
}

test "a power cut loses at most the record that's being written" (seed: u64, steps: u8) {
  earlier = disk_with(List.filled(200, record_of(5)), blank_disk())
  records = [5, 700, 30_000, 5, 40_000, 5].map(record_of)
  var cache = Cache.new(FaultyDisk { disk: earlier, steps_left: 2 + Int(steps) % 14 }, 1)
  var journal = Journal.start(run, edit cache), durable = 0
  cache.flush_device()
  for record in records {
    _ = journal.append(record, edit cache) catch _ { break }
    durable += 1
  }

  found = records_on(cache.into_device().after_power_cut(seed))
  expect found == records[..durable] or found == records[..durable + 1]
}

test "a damaged or unreadable block loses nothing, and the loss of its twin too is reported" {
  records = [5, 700, 5].map(record_of)
  disk = disk_with(records, blank_disk())
  block = group_blocks + each(0..10)
  var image = copy disk.image
  image[block * block_size + each(0, 5, 20)] ^= 1
  expect records_on(SimulatedDisk.of_image(image)) == records
  expect records_on(FaultyDisk { disk, bad_blocks: [block] }) == records

  twins = [group_blocks + 2, group_blocks + 4]
  expect records_on(FaultyDisk { disk, bad_blocks: twins }) fails :device_failed("bad block")
  for twin in twins { image[twin * block_size + 30] ^= 1 }
  expect records_on(SimulatedDisk.of_image(image)) fails :damaged
}
