test "a disk returns what was written, and counts each request once" {
  var disk = SimulatedDisk.new(4 * block_size), found = [u8(1); 3 * block_size]
  disk.write(2, [u8(7); 2 * block_size])
  disk.read(1, edit found)
  expect found[..block_size].all(byte => byte == 0)
  expect found[block_size..].all(byte => byte == 7)
  expect disk.traffic == Traffic { reads: 1, writes: 1, blocks_read: 3, blocks_written: 2 }
}

test "a disk refuses a part of a block, and blocks past its end" {
  var disk = SimulatedDisk.new(4 * block_size + 100)
  expect disk.block_count() == 4
  expect disk.write(0, "short") fails DeviceError { .. }
  expect disk.write(4, [u8(0); block_size]) fails DeviceError { .. }
  expect disk.traffic == Traffic {}
}
