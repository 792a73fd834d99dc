// A disk for tests, which has bad blocks and loses power on demand, and ways to damage an image.

import random
import ./device { Device, DeviceError, SimulatedDisk, block_size }

pub data FaultyDisk {
  disk: SimulatedDisk,
  bad_blocks: List<Int> = [],

  // Says in turn whether each of the next reads fails, from the end of the list back.
  failing_reads: List<Bool> = [],

  // How many more writes and flushes succeed. The first write that fails may still take effect.
  steps_left: Int = Int.max_value(),

  // Each block that was written since the last flush, with what it held before.
  unflushed: List<(Size, List<u8>)> = [],
}

pub FaultyDisk is Device {
  fn block_count(self) -> Size { @disk.block_count() }

  fn read(edit self, first_block: Size, edit into: [u8]) {
    if @failing_reads.pop() == true { fail DeviceError { message: "not ready" } }
    end = first_block + into.size / block_size
    if @bad_blocks.any(bad => first_block <= bad < end) {
      fail DeviceError { message: "bad block" }
    }

    @disk.read(first_block, edit into)
  }

  fn write(edit self, first_block: Size, bytes: [u8]) {
    for block in first_block..first_block + bytes.size / block_size {
      @unflushed.push((block, copy @disk.image.chunk(block, block_size)))
    }

    @disk.write(first_block, bytes)
    @take_step()
  }

  fn flush(edit self) {
    @take_step()
    @unflushed.clear()
  }
}

fn FaultyDisk.take_step(edit self) {
  if @steps_left < 0 { panic("the disk was written to after a failure") }
  @steps_left -= 1
  if @steps_left < 0 { fail DeviceError { message: "no power" } }
}

// What's on the disk when the power returns. Each unflushed block is kept, lost or garbled.
pub fn FaultyDisk.after_power_cut(take self, seed: u64) -> SimulatedDisk {
  var disk = take @disk, rng = random.new(seed)
  for (block, before) in reverse @unflushed {
    match rng.below(3) {
      0 => disk.write(block, before)
      1 => disk.write(block, [u8(0xa5); block_size])
      else => {}
    }
  }

  disk
}

// Returns a copy of a disk, with zeros in the aligned stretch of `size` bytes around an address.
pub fn zeroed(disk: SimulatedDisk, address: Size, size: Size = block_size) -> SimulatedDisk {
  var image = copy disk.image
  image.chunk(address / size, size).fill(0)
  SimulatedDisk.of_image(image)
}

// Returns a copy of a disk, with one bit flipped at each of some addresses. Bit 0 is the lowest.
pub fn flipped(disk: SimulatedDisk, addresses: [Size], bit: Size = 0) -> SimulatedDisk {
  var image = copy disk.image
  for address in addresses { image[address] ^= u8(1) << bit }
  SimulatedDisk.of_image(image)
}
