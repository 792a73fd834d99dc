// What the file system needs of a disk, and a simulated disk that counts its requests.

pub const block_size = 512

pub data DeviceError { message: Text }

DeviceError is Shown {
  fn text(self) -> Text { @message }
}

// Each call of `read` or `write` is one request, for a whole number of consecutive blocks.
pub trait Device: Owned {
  block_count(self) -> Size
  read(edit self, first_block: Size, edit into: [u8]) fails DeviceError

  // Until the next flush, a power cut may lose or garble any of these blocks, but no others.
  write(edit self, first_block: Size, bytes: [u8]) fails DeviceError

  // Returns once every earlier write would survive a power cut.
  flush(edit self) fails DeviceError
}

// The requests that a disk has served.
pub data Traffic { reads: Int = 0, writes: Int = 0, blocks_read: Int = 0, blocks_written: Int = 0 }

pub fn Traffic.since(self, earlier: Traffic) -> Traffic {
  Traffic {
    reads: @reads - earlier.reads,
    writes: @writes - earlier.writes,
    blocks_read: @blocks_read - earlier.blocks_read,
    blocks_written: @blocks_written - earlier.blocks_written,
  }
}

// A disk in memory.
pub type SimulatedDisk { pub readonly image: List<u8>, pub readonly traffic: Traffic = Traffic {} }

// Makes a blank disk of `size` bytes. A part of a block at its end isn't used.
pub fn SimulatedDisk.new(size: Size) -> SimulatedDisk {
  SimulatedDisk { image: List.filled(size, u8(0)) }
}

// Makes a disk from the `image` of an earlier one.
pub fn SimulatedDisk.of_image(take image: List<u8>) -> SimulatedDisk { SimulatedDisk { image } }

fn SimulatedDisk.offset_of(self, first_block: Size, size: Size) -> Int {
  if size % block_size != 0 or first_block + size / block_size > @image.size / block_size {
    fail DeviceError { message: "can't transfer {size} bytes at block {first_block}" }
  }

  first_block * block_size
}

pub SimulatedDisk is Device {
  fn block_count(self) -> Size { @image.size / block_size }

  fn read(edit self, first_block: Size, edit into: [u8]) {
    offset = @offset_of(first_block, into.size)
    into.copy_from(@image[offset..offset + into.size])
    @traffic.reads += 1
    @traffic.blocks_read += into.size / block_size
  }

  fn write(edit self, first_block: Size, bytes: [u8]) {
    offset = @offset_of(first_block, bytes.size)
    @image[offset..offset + bytes.size].copy_from(bytes)
    @traffic.writes += 1
    @traffic.blocks_written += bytes.size / block_size
  }

  fn flush(edit self) {}
}
