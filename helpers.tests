import ./folderfs {
  Device, Error, Options, SimulatedDisk, Traffic, Volume, format, group_size, mount,
}
import ./inspecting { listing_address }
import ./src/device
import ./src/faults { FaultyDisk, zeroed }

pub type TestVolume = Volume<SimulatedDisk>

pub fn new_volume(groups: Size = 64, folders: [Str] = []) -> TestVolume {
  var volume = format(SimulatedDisk.new(groups * group_size))
  for path in folders { volume.make_folder(path) }
  volume
}

// Syncs the volume and mounts it again, so that nothing is cached.
pub fn remount(edit volume: TestVolume, options: Options = Options {}) {
  volume.sync()
  volume = mount(copy volume.device(), options)
}

pub fn names_in(edit volume: TestVolume, path: Str) -> Text {
  volume.list(path).map(item => item.name).join(" ")
}

pub fn message(number: Int, term: Str = "mezua") -> Text {
  "msgid \"Message {number}\"\nmsgstr \"{number}. {term}\"\n"
}

// Writes the files 0.po, 1.po and so on, taking turns among the folders.
pub fn write_messages(edit volume: TestVolume, folders: [Str], count: Int) {
  for number in 0..count {
    for folder in folders { volume.write_file("{folder}/{number}.po", message(number)) }
  }
}

// Bytes that don't repeat at the size of a block or a group.
pub fn pattern(size: Size, seed: Size = 0) -> List<u8> {
  var bytes = List.filled_by(251, i => u8((i + seed) % 251)).repeat(size.ceil_div(251))
  bytes.truncate(size)
  bytes
}

// A disk that counts the requests that it has served.
pub trait Metered: Device { served(self) -> Traffic }

pub device.SimulatedDisk is Metered {
  fn served(self) -> Traffic { @traffic }
}

pub FaultyDisk is Metered {
  fn served(self) -> Traffic { @disk.traffic }
}

// Counts the read requests that some work takes.
pub fn reads_of<D: Metered>(edit volume: Volume<D>, work: fn(edit Volume<D>) fails Error) -> Int {
  before = volume.device().served()
  work(edit volume)
  volume.device().served().since(before).reads
}

// Counts them on a freshly mounted volume.
pub fn cold_reads(edit volume: TestVolume, work: fn(edit TestVolume) fails Error) -> Int {
  remount(edit volume)
  reads_of(edit volume, work)
}

// Message text of just this size.
pub fn text(size: Size, number: Int, term: Str = "mezua") -> List<u8> {
  line = message(number, term)
  var bytes = line.repeat(size.ceil_div(line.size)).into_bytes()
  bytes.truncate(size)
  bytes
}

// Writes files of one size until the disk is full, and returns how many.
pub fn fill_with_text(edit volume: TestVolume, folder: Str, size: Size) -> Size {
  var count = 0
  loop {
    volume.write_file("{folder}/{count}.po", text(size, count)) catch :no_space { return count }
    count += 1
  }
}

// Syncs the volume, and mounts it again with a block of a folder's listing zeroed.
pub fn damage_listing(edit volume: TestVolume, path: Str) {
  volume.sync()
  address = listing_address(edit volume, path)
  volume = mount(zeroed(volume.device(), address))
}

// Writes new files of one size in the root until one is refused, and returns how many fitted.
pub fn fill_root<D: Device>(edit volume: Volume<D>, size: Size) -> Size {
  (bytes, first) = (pattern(size), volume.list("/").size)
  var count = 0
  loop {
    volume.write_file("f{first + count}", bytes) catch :no_space { return count }
    count += 1
  }
}
