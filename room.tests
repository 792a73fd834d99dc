// When regrouping may run out of room, and what that may cost, on drawn disks that are nearly full.

import random { Rng }
import ./accounts { expect_exact_accounts }
import ./folderfs { Options, group_size, mount }
import ./helpers { TestVolume, fill, mount_failing, new_volume, remount, text, until_full }
import ./inspecting { add_codebook }

// This is the number that README.md gives.
const spare_groups = 4

// A file is written to the folder `from`, and then moved to `to`.
data File { from: Size, to: Size, size: Size }

// How a disk's files are drawn.
data Mix { groups: Size, folders: Size, sources: Size, max_size: Size, moved_in_ten: Size }

fn Mix.draw(edit rng: Rng, max_size: Size) -> Mix {
  folders = 2 + rng.below(2 << rng.below(4))
  Mix {
    groups: 50 + 3 * folders + rng.below(40),
    folders,
    sources: 1 + rng.below(folders),
    max_size,
    moved_in_ten: 1 + rng.below(10),
  }
}

fn Mix.new_volume(self) -> TestVolume {
  var volume = new_volume(@groups)
  for folder in 0..@folders { volume.make_folder("{folder}") }
  volume
}

fn Mix.draw_file(self, edit rng: Rng) -> File {
  from = rng.below(@sources)
  to = if rng.below(10) < @moved_in_ten { rng.below(@folders) } else { from }
  File { from, to, size: rng.below(@max_size) }
}

fn write(edit volume: TestVolume, folder: Size, number: Size, file: File) {
  volume.write_file("{folder}/{number}", text(file.size, number))
}

// Adds drawn files to the folders that they start in, until one is refused.
fn Mix.fill(self, edit volume: TestVolume, edit files: List<File>, edit rng: Rng) {
  _ = until_full(_ => {
    file = @draw_file(edit rng)
    write(edit volume, file.from, files.size, file)
    files.push(file)
  })
}

fn move_all(edit volume: TestVolume, files: [File]) {
  for number, file in files { volume.rename("{file.from}/{number}", "{file.to}/{number}") }
}

fn expect_files(edit volume: TestVolume, files: [File]) {
  for number, file in files {
    expect volume.read_file("{file.to}/{number}") == text(file.size, number)
  }

  expect_exact_accounts(edit volume)
}

fn regroup_either_way(edit volume: TestVolume, edit rng: Rng) {
  if rng.below(2) == 0 {
    remount(edit volume, Options { cache_groups: 1 << rng.below(8) })
  }

  if rng.below(2) == 0 { return volume.regroup() }
  while rng.choice(volume.folders_to_regroup()) is some(path) { volume.regroup_folder(path) }
}

test "regrouping finishes if the same files fit in a new volume, with a few groups to spare" (
  seed: u64,
) {
  var rng = random.new(seed), files = List<File>()
  mix = Mix.draw(edit rng, 1200 << rng.below(7))
  var volume = mix.new_volume(), fresh = mix.new_volume()
  fresh.write_file("spare", text(spare_groups * group_size, 0))
  _ = until_full(number => {
    file = mix.draw_file(edit rng)
    write(edit fresh, file.to, number, file)
    write(edit volume, file.from, number, file)
    files.push(file)
  })

  move_all(edit volume, files)
  regroup_either_way(edit volume, edit rng)
  volume = mount(volume.abandon())
  expect volume.folders_to_regroup().is_empty()
  expect_files(edit volume, files)
}

// These files wouldn't fit in a new volume. Moving them can only cost each folder the end of a
// group.
test "regrouping finishes on a disk that's full of packed or compressed files" (seed: u64) {
  var rng = random.new(seed), files = List<File>()
  mix = Mix { ..Mix.draw(edit rng, 600 << rng.below(3)), groups: 80 }
  var volume = mix.new_volume()
  volume.write_file("spare", text((spare_groups + mix.folders) * group_size, 0))
  if rng.below(2) == 0 { add_codebook(edit volume, text(4096, 1234)) }
  for _ in 0..3 {
    mix.fill(edit volume, edit files, edit rng)
    volume.regroup()
  }

  volume.remove("spare")
  move_all(edit volume, files)
  regroup_either_way(edit volume, edit rng)
  expect volume.folders_to_regroup().is_empty()
  expect_files(edit volume, files)
}

// How many more files of a kibibyte a folder has room for.
fn room_in(volume: TestVolume, folder: Size) -> Size {
  var other = mount(copy volume.device())
  fill(edit other, "{folder}", number => text(1024, number))
}

// The disk is filled, and thinned a little. Its files then go to many folders.
fn scattered_files(edit rng: Rng) -> (TestVolume, List<File>) {
  mix = Mix { ..Mix.draw(edit rng, 1200 << rng.below(6)), groups: 130, folders: 30 }
  var volume = mix.new_volume(), files = List<File>()
  volume.write_file("spare", text(rng.below(36) * group_size, 0))
  mix.fill(edit volume, edit files, edit rng)
  volume.remove("spare")
  for _ in 0..rng.below(files.size / 8 + 1) {
    number = rng.below(files.size)
    volume.resize(volume.open("{files[number].from}/{number}"), 0)
    files[number].size = 0
  }

  move_all(edit volume, files)
  volume.sync()
  (volume, files)
}

test "regrouping that runs out of room costs a few groups at most, however often it's tried" (
  seed: u64,
) {
  var rng = random.new(seed)
  var (volume, files) = scattered_files(edit rng)
  before = room_in(volume, 0)
  for _ in 0..3 {
    volume.regroup() catch :no_space {
      expect room_in(volume, 0) >= before - spare_groups * group_size / 1024
    }
  }

  expect_files(edit volume, files)
}

test "a power cut or failed reads while a full disk is regrouped lose nothing, nor the reserve" (
  seed: u64,
) {
  var rng = random.new(seed)
  var (volume, files) = scattered_files(edit rng)
  failures = List.filled_by(rng.below(2) * 200, _ => rng.below(2) == 0)
  options = Options { cache_groups: 2 }
  var faulty = mount_failing(volume.unmount(), failures, options, steps_left: rng.below(100))
  faulty.regroup() catch :device_failed(_) | :no_space {}
  volume = mount(faulty.abandon().after_power_cut(seed))
  expect_files(edit volume, files)
  for number, file in files {
    volume.remove("{file.to}/{number}")
    if rng.below(files.size) < 8 { volume.sync() }
  }
}
