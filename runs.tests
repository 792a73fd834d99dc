// Runs random calls on a volume and on the model, for the tests of the rules in NOTES.md.

import random
import ./folderfs {
  Device, Error, Handle, Options, SimulatedDisk, Volume, format, group_size, mount,
}
import ./helpers { pattern }
import ./inspecting { add_codebook, compressed_piece_count, has_saved_listing, listing_address }
import ./model { Model, Snapshot, Step, parent_of }
import ./src/faults { flipped }

pub const small_cache = Options { cache_groups: 2 }

pub data Run<D: Device> {
  volume: Volume<D>,
  handles: List<Handle> = [],
  model: Model = Model {},
  compresses: Bool = false,
}

pub fn Run.call(edit self, step: Step) {
  match step {
    :make_folder(path) => @volume.make_folder(path)
    :remove_folder(path) => @volume.remove_folder(path)
    :write_file(path, size, seed) => @volume.write_file(path, pattern(size, seed))
    :replace_in_folder(path, phrase, replacement) =>
      _ = @volume.replace_in_folder(path, phrase, replacement)
    :remove(path) => @volume.remove(path)
    :rename(from, to) => @volume.rename(from, to)
    :link(existing, new) => @volume.link(existing, new)
    :open(path) => @handles.push(@volume.open(path))
    :close(handle) => @volume.close(@handles[handle])
    :write_at(handle, offset, size, seed) =>
      @volume.write_at(@handles[handle], offset, pattern(size, seed))
    :resize(handle, size) => @volume.resize(@handles[handle], size)
    :sync => @volume.sync()
    :regroup => {
      if @compresses { add_codebook(edit @volume) }
      @volume.regroup()
    }
  }
}

// Takes a step on both sides, and expects the same outcome. The model has no disk, so if the disk
// is full or fails, the model is left as it was and the failure is passed on.
pub fn Run.take_step(edit self, step: Step) {
  var refusal: Error? = none, expected: Error? = none
  @call(step) catch e {
    if e is :no_space | :device_failed(_) { fail e }
    refusal = e
  }

  @model.apply(step) catch e { expected = e }
  expect refusal == expected
}

pub fn snapshot_of<D: Device>(edit volume: Volume<D>) -> Snapshot {
  var snapshot = Snapshot(), waiting: List<Text> = [""]
  while waiting.pop() is some(folder) {
    volume.scan(folder, (name, bytes) => { snapshot["{folder}/{name}"] = bytes })
    for item in volume.list(folder) {
      path = "{folder}/{item.name}"
      if item.kind == :file {
        bytes = volume.read_file(path)  // This may find damage that a scan of a copy didn't.
        expect snapshot[path] == bytes and snapshot[path]?.size == item.size
      } else {
        snapshot[path] = none
        waiting.push(path)
      }
    }
  }

  snapshot
}

pub fn Run.expect_records_and_handles(edit self) {
  for path, node in @model.paths {
    if node == :folder { continue }
    name_count = @model.paths.count((_, other) => other == node)
    details = @volume.details(path)
    expect details.name_count == name_count and details.is_embedded == (name_count == 1)
  }

  for number, open in @model.handles {
    file = open else continue
    expect @volume.read_at(@handles[number], 0, 1 << 30) == @model.files[file]
  }
}

// For each group, some one folder has a name for every file with data there.
pub fn Run.expect_one_folder_in_each_group(edit self) {
  var candidates = Map<Size, Set<Text>>()
  for path, node in @model.paths {
    if node == :folder { continue }
    var folders = Set<Text>()
    for name, other in @model.paths {
      if other == node { folders.add(parent_of(name)) }
    }

    for group in @volume.details(path).groups {
      candidates.get_or_insert(group, folders).retain_all(folders)
      expect not candidates[group].is_empty()
    }
  }
}

// Returns a disk that has seen some use, and what it holds.
pub fn used_disk(edit rng: random.Rng, groups: Size, compresses: Bool) -> (SimulatedDisk, Model) {
  var run = Run { volume: format(SimulatedDisk.new(groups * group_size)), compresses }

  // Only a crowded folder has its latest changes carried in the catalog.
  for number in 0..if rng.below(3) == 0 { 48 } else { 0 } {
    run.take_step(:write_file("/{number}", rng.below(1200), u8(number)))
  }

  for _ in 0..50 {
    run.take_step(run.model.choose_step(edit rng)) catch :no_space {}
  }

  if compresses {
    run.take_step(:regroup) catch :no_space {}
  }

  (run.volume.unmount(), Model { ..run.model, handles: [] })
}

test "a disk that's meant to be compressed is" {
  var rng = random.new(each(2, 3, 4))
  var volume = mount(used_disk(edit rng, 80, compresses: true).0)
  expect compressed_piece_count(edit volume) > 0
}

// Flips a bit in some folders' listings, and returns the disk and those folders.
pub fn with_damaged_listings(
  edit rng: random.Rng,
  disk: SimulatedDisk,
  state: Model,
) -> (SimulatedDisk, List<Text>) {
  var volume = mount(disk), addresses = List<Size>(), damaged = List<Text>()
  for path, node in state.paths {
    if node == :folder and has_saved_listing(edit volume, path) and rng.below(2) == 0 {
      addresses.push(listing_address(edit volume, path))
      damaged.push(path)
    }
  }

  rng.shuffle(edit damaged)
  (flipped(disk, addresses), damaged)
}
