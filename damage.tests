// What's left of a volume whose listings, journal or codebook are damaged, and how to go on.

import random { Rng }
import ./folderfs { Options, mount }
import ./helpers { TestVolume, damage_listing, new_volume, text, zeroed }
import ./src/faults { FaultyDisk }

fn three_changed_folders() -> TestVolume {
  var volume = new_volume(256, ["a", "b", "c"])
  for folder in ["a", "b", "c"] {
    for number in 0..200 { volume.write_file("{folder}/{number}.po", text(550, number)) }
  }

  volume.regroup()
  volume.write_file("a/new.po", text(550, 200))
  volume.rename("b/1.po", "c/x.po")
  volume
}

test "regrouping does the other folders, and syncs, before it fails for a damaged one" {
  var volume = three_changed_folders()
  damage_listing(edit volume, "a")
  expect volume.regroup() fails :damaged
  expect volume.folders_to_regroup() == ["/a"]

  volume = mount(volume.abandon())
  expect volume.folders_to_regroup() == ["/a"]
  [group] = volume.details("c/x.po").groups else panic("it's one piece")
  for item in volume.list("b") { expect volume.details("b/{item.name}").groups != [group] }
}

// Each of some folders is given files of its own, and then some of the others'.
fn mixed_folders(edit rng: Rng, groups: Size) -> (TestVolume, List<Text>) {
  var volume = new_volume(groups), number = 0
  folders = List.filled_by(2 + rng.below(5), index => "/{index}")
  for folder in folders {
    volume.make_folder(folder)
    for _ in 0..8 + rng.below(80) {
      volume.write_file("{folder}/{number}", text(1 + rng.below(4000), number))
      number += 1
    }
  }

  if rng.below(2) == 0 { volume.regroup() }
  for _ in 0..8 {
    (from, to) = (folders[rng.below(folders.size)], folders[rng.below(folders.size)])
    if volume.list(from).first() is some(item) {
      volume.rename("{from}/{item.name}", "{to}/{item.name}")
    }
  }

  (volume, folders)
}

test "whatever is damaged, regrouping leaves waiting just the folders that fail by themselves" (
  seed: u64,
) {
  var rng = random.new(seed), addresses = List<Size>()
  var (volume, folders) = mixed_folders(edit rng, 100)
  volume.sync()
  for folder in folders {
    match rng.below(4) {
      0 => addresses.push(folderfs.listing_address(edit volume, folder))
      1 => if volume.list(folder).first() is some(item) {
        addresses.push(folderfs.file_address(edit volume, "{folder}/{item.name}"))
      }
      else => {}
    }
  }

  var worn = FaultyDisk { disk: volume.unmount() }
  for address in addresses {
    if rng.below(2) == 0 {
      worn.disk = zeroed(worn.disk, address)
    } else {
      worn.bad_blocks.push(address / folderfs.block_size)
    }
  }

  var damaged = mount(worn, Options { cache_groups: 1 << rng.below(8) }), has_failed = false
  stuck = damaged.folders_to_regroup().filter(folder => {
    var alone = mount(worn)
    alone.regroup_folder(folder) catch :damaged | :device_failed(_) { return true }
    false
  })

  damaged.regroup() catch :damaged | :device_failed(_) { has_failed = true }
  expect has_failed == not stuck.is_empty()
  expect mount(damaged.abandon()).folders_to_regroup() == stuck
}

fn compressed_volume() -> TestVolume {
  var volume = new_volume(256, ["eu"])
  for number in 0..2500 { volume.write_file("eu/{number}.po", text(550, number)) }
  volume.regroup()
  volume
}

fn expect_compressed_files(edit volume: TestVolume) {
  for number in 0..2500 {
    expect volume.read_file("eu/{number}.po") == text(550, number)
  }
}

test "a bad sector in the codebook loses no file" {
  volume = compressed_volume()
  sectors = folderfs.codebook_sectors(volume)
  expect sectors.size >= 2
  disk = volume.unmount()
  for address in sectors {
    var damaged = mount(zeroed(disk, address, folderfs.sector_size))
    expect_compressed_files(edit damaged)
  }
}
