// A linked file keeps its text while any copy of it is sound.

import random
import ./accounts { expect_exact_accounts }
import ./folderfs { Device, Findings, Hit, SimulatedDisk, Volume, block_size, group_size, mount }
import ./helpers { fill, mount_failing, new_volume, pattern }
import ./inspecting { file_address, linked_addresses, listing_address }
import ./src/faults { FaultyDisk, flipped, zeroed }

const saved = "gorde aldaketak"

type Damage = zeroed_block | unreadable_block | flipped_bit

// The original's block also holds the listing of old.
fn with_damaged_original(damage: Damage) -> Volume<FaultyDisk> {
  var volume = new_volume(256, ["old", "eu"])
  volume.write_file("old/a.po", saved)
  volume.link("old/a.po", "eu/a.po")
  volume.write_file("eu/b.po", "gorde")
  volume.regroup()
  address = file_address(edit volume, "old/a.po")
  disk = volume.unmount()
  mount(match damage {
    :zeroed_block => FaultyDisk { disk: zeroed(disk, address) }
    :unreadable_block => FaultyDisk { disk, bad_blocks: [address / block_size] }
    :flipped_bit => FaultyDisk { disk: flipped(disk, [address]) }
  })
}

fn scanned<D: Device>(edit volume: Volume<D>, folder: Str) -> Text {
  var files = List<Text>()
  volume.scan(folder, (name, bytes) => files.push("{name}: {bytes.utf8_lossy()}"))
  files.sorted().join(", ")
}

fn expect_lasting_scan<D: Device>(take volume: Volume<D>, files: Str) {
  expect scanned(edit volume, "eu") == files
  var again = mount(volume.unmount())
  expect scanned(edit again, "eu") == files
}

test "a write or a resize builds on the sound copy of a damaged file" {
  var volume = with_damaged_original(each(Damage.all))
  handle = volume.open("eu/a.po")
  expect scanned(edit volume, "eu") == "a.po: {saved}, b.po: gorde"
  if each(true, false) {
    volume.write_at(handle, 15, "!")
    expect_lasting_scan(volume, "a.po: {saved}!, b.po: gorde")
  } else {
    volume.resize(handle, 5)
    expect_lasting_scan(volume, "a.po: gorde, b.po: gorde")
  }
}

test "a rename keeps the sound copy of a damaged file" {
  var volume = with_damaged_original(each(Damage.all))
  volume.rename("eu/a.po", "eu/c.po")
  expect_lasting_scan(volume, "b.po: gorde, c.po: {saved}")
}

test "a discard leaves a damaged file's other name with the sound copy" {
  var volume = with_damaged_original(each(Damage.zeroed_block, Damage.unreadable_block))
  handle = volume.open("eu/a.po")
  volume.discard_listing("old")
  details = volume.details("eu/a.po")
  expect details.name_count == 1 and details.is_embedded
  expect volume.read_file("eu/a.po") == saved and volume.read_at(handle, 0, 99) == saved
  volume.regroup()
  expect_lasting_scan(volume, "a.po: {saved}, b.po: gorde")
}

test "filling the disk keeps the sound copy of a damaged file" {
  var volume = with_damaged_original(each(Damage.all))
  _ = fill(edit volume, "/", _ => pattern(group_size))
  expect_lasting_scan(volume, "a.po: {saved}, b.po: gorde")
}

// Returns the disk, and the three places where it has the text.
fn linked_thrice(text: Str = saved) -> (SimulatedDisk, List<Size>) {
  var volume = new_volume(256, ["old", "eu", "fr"])
  volume.write_file("old/a.po", text)
  for path in ["eu/a.po", "fr/a.po"] { volume.link("old/a.po", path) }
  volume.regroup()
  addresses = linked_addresses(edit volume, "old/a.po")
  (volume.unmount(), addresses)
}

test "a file's last name gets whichever of its copies is sound" {
  var (disk, addresses) = linked_thrice()
  addresses.remove(each(0..3))
  var volume = mount(flipped(disk, addresses))
  for path in ["old/a.po", "fr/a.po"] { volume.remove(path) }
  expect volume.details("eu/a.po").is_embedded and volume.read_file("eu/a.po") == saved
  volume.regroup()
  expect_lasting_scan(volume, "a.po: {saved}")
}

test "when copies give way, each folder that could scan a damaged file still can" {
  (disk, addresses) = linked_thrice()
  var volume = mount(flipped(disk, addresses[..1]))
  _ = fill(edit volume, "/", _ => pattern(group_size))
  for folder in ["eu", "fr"] { expect scanned(edit volume, folder) == "a.po: {saved}" }
  expect_exact_accounts(edit volume)
}

test "an original that the device no longer reads isn't trusted for being cached" {
  (disk, addresses) = linked_thrice()
  var volume = mount_failing(disk, [false, true])
  expect volume.read_file("old/a.po") == saved
  volume.rename("old/a.po", "old/b.po")
  expect file_address(edit volume, "old/b.po") == addresses[1]
}

test "a copy that the device fails to read just then is kept over a garbled original" {
  (disk, addresses) = linked_thrice()
  var volume = mount_failing(flipped(disk, addresses[..1]), [false, false, true, true])
  volume.rename("old/a.po", "old/b.po")
  expect volume.read_file("old/b.po") == saved
}

test "a write or a resize that can read nothing changes nothing" {
  (disk, addresses) = linked_thrice()
  var volume = mount_failing(flipped(disk, addresses[..1]), [false, true, true, true])
  handle = volume.open("eu/a.po")
  if each(true, false) {
    expect volume.write_at(handle, 15, "!") fails :damaged
  } else {
    expect volume.resize(handle, 5) fails :damaged
  }

  expect scanned(edit volume, "eu") == "a.po: {saved}"
  expect volume.unmount().disk.traffic.writes == 0
}

test "a file that has no sound copy can still be renamed and removed" {
  (disk, addresses) = linked_thrice(saved.repeat(99))  // No listing is in its first block.
  var volume = mount(FaultyDisk { disk, bad_blocks: addresses.map(at => Int(at / block_size)) })
  volume.rename("eu/a.po", "eu/b.po")
  for path in ["old/a.po", "eu/b.po", "fr/a.po"] { expect volume.remove(path) succeeds }
}

test "regrouping a crowded disk keeps the sound copy of a damaged file" {
  var rng = random.new(1), volume = new_volume(128, ["old", "eu", "a", "b"])
  volume.write_file("old/a.po", saved)
  volume.link("old/a.po", "eu/a.po")
  volume.regroup()
  address = file_address(edit volume, "old/a.po")
  volume = mount(flipped(volume.unmount(), [address]))

  files = List.filled_by(2400, _ => rng.bytes(700))
  for number, bytes in files { volume.write_file("a/{number}.po", bytes) }
  for number in 0..2400 by 2 { volume.rename("a/{number}.po", "b/{number}.po") }
  expect volume.read_file("old/a.po") fails :damaged
  volume.regroup()
  expect volume.folders_to_regroup().is_empty()

  volume = mount(volume.unmount())
  expect volume.read_file("old/a.po") == saved and volume.read_file("eu/a.po") == saved
  for number, bytes in files {
    expect volume.read_file("{if number % 2 == 0 { "b" } else { "a" }}/{number}.po") == bytes
  }
}

test "a discard leaves the sound copy to a name whose own listing can't be read just then" {
  var rng = random.new(1), volume = new_volume(256, ["old", "eu"])
  bytes = rng.bytes(4096)
  volume.write_file("old/a.po", bytes)
  volume.link("old/a.po", "eu/bi.po")
  volume.regroup()
  original = file_address(edit volume, "old/a.po")
  bad_blocks: List<Int> = [listing_address(edit volume, "eu") / block_size]
  var worn = mount(FaultyDisk { disk: zeroed(volume.unmount(), original, group_size), bad_blocks })
  expect worn.list("eu") fails :device_failed(_)
  worn.discard_listing("old")
  worn.sync()

  volume = mount(worn.abandon().disk)
  details = volume.details("eu/bi.po")
  expect details.name_count == 1 and details.is_embedded
  expect volume.read_file("eu/bi.po") == bytes
  expect volume.regroup() succeeds
}

test "a search of a tree uses no other folder's copy, and reading by name uses none" {
  (disk, addresses) = linked_thrice()
  var volume = mount(flipped(disk, addresses[..2]))
  hit = Hit { path: "/fr/a.po", line_number: 1, line: saved.bytes, start: 0, end: 5 }
  expect volume.search_tree("/", "gorde")
    == Findings { hits: [hit], total: 1, skipped: ["/eu/a.po", "/old/a.po"] }
  expect volume.read_file("fr/a.po") fails :damaged
}

test "a change to a linked file or to one of its names leaves all of its folders waiting" {
  var volume = mount(linked_thrice().0)
  expect volume.folders_to_regroup().is_empty()
  match each(0..4) {
    0 => volume.write_file("eu/a.po", "ireki")
    1 => volume.rename("eu/a.po", "eu/b.po")
    2 => volume.remove("eu/a.po")
    else => {
      expect volume.replace_in_folder("eu", "gorde", "gorde") == ["a.po"]
      expect volume.read_file("eu/a.po") == saved
    }
  }

  expect volume.folders_to_regroup() == ["/eu", "/fr", "/old"]
}
