// What's left of a volume whose listings, journal or codebook are damaged, and how to go on.

import random { Rng }
import ./accounts { expect_exact_accounts }
import ./folderfs { Options, SimulatedDisk, mount, mount_discarding_damage }
import ./helpers { TestVolume, damage_listing, fill, names_in, new_volume, remount, text }
import ./inspecting { codebook_sectors, file_address, journal_middle, listing_address, sector_size }
import ./src/faults { FaultyDisk, zeroed }

fn three_changed_folders() -> TestVolume {
  var volume = new_volume(256, ["a", "b", "c"])
  for folder in ["a", "b", "c"] {
    for number in 0..200 { volume.write_file("{folder}/{number}.po", text(550, number)) }
  }

  volume.regroup()
  volume.write_file("a/new.po", text(550, 200))
  volume.rename("b/1.po", "c/x.po")
  volume
}

test "regrouping does the other folders, and syncs, before it fails for a damaged one" {
  var volume = three_changed_folders()
  damage_listing(edit volume, "a")
  expect volume.regroup() fails :damaged
  expect volume.folders_to_regroup() == ["/a"]

  volume = mount(volume.abandon())
  expect volume.folders_to_regroup() == ["/a"]
  [group] = volume.details("c/x.po").groups else panic("it's one piece")
  for item in volume.list("b") { expect volume.details("b/{item.name}").groups != [group] }
}

test "discarding a listing loses just the files that had no other name" {
  var volume = three_changed_folders()
  volume.make_folder("a/sub")
  volume.write_file("a/sub/keep.po", text(550, 300))
  volume.link("a/2.po", "b/two.po")
  volume.rename("a/3.po", "b/three.po")
  volume.rename("b/4.po", "a/four.po")
  damage_listing(edit volume, "a")
  handle = volume.open("b/two.po")

  before = volume.device().traffic
  expect volume.discard_listing("b") fails :not_damaged
  volume.sync()
  expect volume.list("b").size == 200 and volume.device().traffic.since(before).writes == 0

  volume.discard_listing("a")
  for _ in 0..2 {
    expect names_in(edit volume, "a") == "sub"
    expect volume.read_file("a/sub/keep.po") == text(550, 300)
    expect volume.read_file("b/two.po") == text(550, 2)
    expect volume.read_file("b/three.po") == text(550, 3)
    expect volume.read_at(handle, 0, 999) == text(550, 2)
    details = volume.details("b/two.po")
    expect details.name_count == 1 and details.is_embedded
    expect_exact_accounts(edit volume)
    volume.regroup()
  }

  volume.remove("a/sub/keep.po")
  volume.remove_folder("a/sub")
  volume.remove_folder("a")
  remount(edit volume)
  expect_exact_accounts(edit volume)
}

test "a listing is discarded on a full disk, and its files' room comes back" {
  var volume = new_volume(128, ["a", "b"])
  size = each(700, 100_000)
  count = fill(edit volume, "a", number => text(size, number))
  damage_listing(edit volume, "a")
  volume.discard_listing("a")
  if each(false, true) { remount(edit volume) }
  volume.regroup()
  expect fill(edit volume, "b", number => text(size, number)) >= count
}

test "discarded files give back the room that they had among another folder's" {
  var volume = new_volume(128, ["a", "b"])
  for number in 0..2400 { volume.write_file("a/{number}.po", text(700, number)) }
  for number in 0..2400 by 2 { volume.rename("a/{number}.po", "b/{number}.po") }
  damage_listing(edit volume, "b")
  expect volume.regroup() fails :damaged
  volume.discard_listing("b")
  volume.regroup()
  expect fill(edit volume, "b", number => text(700, number)) >= 1200 + 400
}

test "an open file outlives the discarding of all its names" {
  var volume = new_volume(folders: ["a", "b"])
  volume.write_file("a/bat", "kaixo")
  for path in ["a/bi", "b/hiru"] { volume.link("a/bat", path) }
  damage_listing(edit volume, "a")
  handle = volume.open("b/hiru")
  volume.remove("b/hiru")
  volume.discard_listing("a")
  volume.regroup()
  expect volume.list("a").is_empty() and volume.read_at(handle, 0, 9) == "kaixo"
  volume.close(handle)
  expect_exact_accounts(edit volume)
}

test "a file whose last name is in another unreadable listing keeps it, and its handle" {
  var volume = new_volume(folders: ["a", "b", "c"])
  volume.write_file("a/bat", "kaixo")
  for path in ["b/bi", "c/hiru"] { volume.link("a/bat", path) }
  volume.write_file("c/lau", text(100_000, 4))
  damage_listing(edit volume, "a")
  unreadable = listing_address(edit volume, "c") / folderfs.block_size
  var worn = mount(FaultyDisk { disk: volume.abandon(), bad_blocks: [unreadable] })
  handle = worn.open("b/bi")
  worn.remove("b/bi")
  worn.discard_listing("a")
  worn.sync()
  worn.write_at(handle, 5, "!")
  expect worn.regroup() fails :device_failed(_)
  expect worn.read_at(handle, 0, 9) == "kaixo!"

  // The listing can be read again.
  volume = mount(worn.device().disk)
  expect volume.read_file("c/hiru") == "kaixo!" and volume.details("c/hiru").is_embedded
  volume.regroup()
  expect volume.read_file("c/lau") == text(100_000, 4)
  expect_exact_accounts(edit volume)

  // Or it never can.
  worn.discard_listing("c")
  worn.regroup()
  expect worn.list("c").is_empty() and worn.read_at(handle, 0, 9) == "kaixo!"
  expect_exact_accounts(edit worn)
}

// Each of some folders is given files of its own, and then some of the others'.
fn mixed_folders(edit rng: Rng, groups: Size) -> (TestVolume, List<Text>) {
  var volume = new_volume(groups), number = 0
  folders = List.filled_by(2 + rng.below(5), index => "/{index}")
  for folder in folders {
    volume.make_folder(folder)
    for _ in 0..8 + rng.below(80) {
      volume.write_file("{folder}/{number}", text(1 + rng.below(4000), number))
      number += 1
    }
  }

  if rng.below(2) == 0 { volume.regroup() }
  for _ in 0..8 {
    (from, to) = (folders[rng.below(folders.size)], folders[rng.below(folders.size)])
    if volume.list(from).first() is some(item) {
      volume.rename("{from}/{item.name}", "{to}/{item.name}")
    }
  }

  (volume, folders)
}

test "whatever is damaged, regrouping leaves waiting just the folders that fail by themselves" (
  seed: u64,
) {
  var rng = random.new(seed), addresses = List<Size>()
  var (volume, folders) = mixed_folders(edit rng, 100)
  volume.sync()
  for folder in folders {
    match rng.below(4) {
      0 => addresses.push(listing_address(edit volume, folder))
      1 => if volume.list(folder).first() is some(item) {
        addresses.push(file_address(edit volume, "{folder}/{item.name}"))
      }
      else => {}
    }
  }

  var worn = FaultyDisk { disk: volume.unmount() }
  for address in addresses {
    if rng.below(2) == 0 {
      worn.disk = zeroed(worn.disk, address)
    } else {
      worn.bad_blocks.push(address / folderfs.block_size)
    }
  }

  var damaged = mount(worn, Options { cache_groups: 1 << rng.below(8) }), has_failed = false
  stuck = damaged.folders_to_regroup().filter(folder => {
    var alone = mount(worn)
    alone.regroup_folder(folder) catch :damaged | :device_failed(_) { return true }
    false
  })

  damaged.regroup() catch :damaged | :device_failed(_) { has_failed = true }
  expect has_failed == not stuck.is_empty()
  expect mount(damaged.abandon()).folders_to_regroup() == stuck
}

fn compressed_volume() -> TestVolume {
  var volume = new_volume(256, ["eu"])
  for number in 0..2500 { volume.write_file("eu/{number}.po", text(550, number)) }
  volume.regroup()
  volume
}

fn expect_compressed_files(edit volume: TestVolume) {
  for number in 0..2500 {
    expect volume.read_file("eu/{number}.po") == text(550, number)
  }
}

test "a bad sector in the codebook loses no file" {
  volume = compressed_volume()
  sectors = codebook_sectors(volume)
  expect sectors.size >= 2
  disk = volume.unmount()
  for address in sectors {
    var damaged = mount(zeroed(disk, address, sector_size))
    expect_compressed_files(edit damaged)
  }
}

// Each of 40 files was synced in turn, and the volume wasn't unmounted. The first two syncs were
// commits.
fn journaled_disk() -> SimulatedDisk {
  var volume = new_volume(256, ["eu"])
  for number in 0..40 { write_and_sync(edit volume, number) }
  volume.abandon()
}

fn write_and_sync(edit volume: TestVolume, number: Size) {
  volume.write_file("eu/{number}.po", text(300, number))
  volume.sync()
}

fn expect_just(edit volume: TestVolume, numbers: [Int]) {
  expect volume.list("eu").size == numbers.size
  for number in numbers {
    expect volume.read_file("eu/{number}.po") == text(300, number)
  }

  expect_exact_accounts(edit volume)
}

// Zeros both of the blocks that have a file's name.
fn without_record(take disk: SimulatedDisk, name: Str) -> SimulatedDisk {
  for _ in 0..2 {
    disk = zeroed(disk, disk.image.find_bytes(concat([[u8(name.size)], name])) else panic("logged"))
  }

  disk
}

test "the discarding mount keeps the syncs before the damage, and drops the rest for good" {
  lost = each(20, 2, 38)
  disk = without_record(journaled_disk(), "{lost}.po")
  expect mount(disk) fails :damaged
  var (volume, met_damage) = mount_discarding_damage(disk)
  expect met_damage and volume.device().traffic.writes == 0
  var kept = List.filled_by(lost, number => number)
  expect_just(edit volume, kept)

  for number in 100..100 + each(30, 0) {
    write_and_sync(edit volume, number)
    kept.push(number)
  }

  volume.sync()
  volume = mount(volume.abandon())
  expect_just(edit volume, kept)
}

test "the discarding mount drops nothing from a journal that's whole" {
  var (volume, met_damage) = mount_discarding_damage(journaled_disk())
  expect not met_damage
  expect_just(edit volume, List.filled_by(40, number => number))
}

test "the discarding mount keeps the last commit, even if none of the journal can be read" {
  disk = journaled_disk()
  middle = journal_middle(mount(disk)) else panic("small syncs start the journal")
  bad_blocks = List.filled_by(1024, at => middle / folderfs.block_size - 512 + at)
  var (volume, met_damage) = mount_discarding_damage(FaultyDisk { disk, bad_blocks })
  expect met_damage and volume.list("eu").map(item => item.name) == ["0.po", "1.po"]
}
