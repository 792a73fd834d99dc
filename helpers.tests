import ./folderfs {
  Device, Error, Handle, Options, SimulatedDisk, Traffic, Volume, format, group_size, mount,
}
import ./inspecting { listing_address }
import ./src/device
import ./src/faults { FaultyDisk, zeroed }

pub type TestVolume = Volume<SimulatedDisk>

pub fn new_volume(groups: Size = 64, folders: [Str] = []) -> TestVolume {
  var volume = format(SimulatedDisk.new(groups * group_size))
  for path in folders { volume.make_folder(path) }
  volume
}

// Syncs the volume and mounts it again, so that nothing is cached.
pub fn remount(edit volume: TestVolume, options: Options = Options {}) {
  volume.sync()
  volume = mount(copy volume.device(), options)
}

pub fn names_in(edit volume: TestVolume, path: Str) -> Text {
  volume.list(path).map(item => item.name).join(" ")
}

pub fn message(number: Int, term: Str = "mezua") -> Text {
  "msgid \"Message {number}\"\nmsgstr \"{number}. {term}\"\n"
}

// Writes the files 0.po, 1.po and so on, taking turns among the folders.
pub fn write_messages(edit volume: TestVolume, folders: [Str], count: Int) {
  for number in 0..count {
    for folder in folders { volume.write_file("{folder}/{number}.po", message(number)) }
  }
}

// Bytes that don't repeat at the size of a block or a group.
pub fn pattern(size: Size, seed: Size = 0) -> List<u8> {
  var bytes = List.filled_by(251, i => u8((i + seed) % 251)).repeat(size.ceil_div(251))
  bytes.truncate(size)
  bytes
}

// A disk that counts the requests that it has served.
pub trait Metered: Device { served(self) -> Traffic }

pub device.SimulatedDisk is Metered {
  fn served(self) -> Traffic { @traffic }
}

pub FaultyDisk is Metered {
  fn served(self) -> Traffic { @disk.traffic }
}

// Counts the read requests that some work takes.
pub fn reads_of<D: Metered>(edit volume: Volume<D>, work: fn(edit Volume<D>) fails Error) -> Int {
  before = volume.device().served()
  work(edit volume)
  volume.device().served().since(before).reads
}

// Counts them on a freshly mounted volume.
pub fn cold_reads(edit volume: TestVolume, work: fn(edit TestVolume) fails Error) -> Int {
  remount(edit volume)
  reads_of(edit volume, work)
}

// Message text of just this size.
pub fn text(size: Size, number: Int, term: Str = "mezua") -> List<u8> {
  line = message(number, term)
  var bytes = line.repeat(size.ceil_div(line.size)).into_bytes()
  bytes.truncate(size)
  bytes
}

// Syncs the volume, and mounts it again with a block of a folder's listing zeroed.
pub fn damage_listing(edit volume: TestVolume, path: Str) {
  volume.sync()
  address = listing_address(edit volume, path)
  volume = mount(zeroed(volume.device(), address))
}

// Mounts a disk whose reads after that fail or not, as `failures` says in turn. Once those have run
// out, it reads well. `steps_left` is as for a FaultyDisk.
pub fn mount_failing(
  disk: SimulatedDisk,
  failures: [Bool],
  options: Options = Options {},
  steps_left: Int = Int.max_value(),
) -> Volume<FaultyDisk> {
  mount_reads = mount(disk, options).device().traffic.since(disk.traffic).reads
  failing_reads = failures.reversed() + List.filled(mount_reads, false)
  mount(FaultyDisk { disk, failing_reads, steps_left }, options)
}

// Takes steps 0, 1 and so on, until one is refused for lack of room. Returns how many weren't.
pub fn until_full(step: fn(Size) fails Error) -> Size {
  var count = 0
  loop {
    step(count) catch :no_space { return count }
    count += 1
  }
}

// Writes the files 0.po, 1.po and so on, or those from `first` on, until the disk is full. Returns
// how many fitted.
pub fn fill<D: Device>(
  edit volume: Volume<D>,
  folder: Str,
  contents: fn(Size) -> List<u8>,
  first: Size = 0,
) -> Size {
  until_full(count => volume.write_file("{folder}/{first + count}.po", contents(first + count)))
}

pub fn grow_until_full<D: Device>(edit volume: Volume<D>, file: Handle, step: Size = group_size) {
  _ = until_full(_ => volume.resize(file, volume.size_of(file) + step))
}

// A file takes all the room that it can get, and is then removed. Returns false if there was no
// room even for its name.
pub fn fill_briefly<D: Device>(edit volume: Volume<D>, step: Size = group_size) -> Bool {
  volume.write_file("handia", "") catch :no_space { return false }
  large = volume.open("handia")
  grow_until_full(edit volume, large, step)
  volume.close(large)
  volume.remove("handia")
  true
}
