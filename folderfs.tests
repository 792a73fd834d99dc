import ./accounts { expect_exact_accounts }
import ./helpers { message, names_in, new_volume, pattern, remount, write_messages }
import ./inspecting { journal_middle }
import ./src/faults { FaultyDisk, flipped, zeroed }

test "a disk that's too small isn't formatted, and a blank one isn't mounted" {
  disk = SimulatedDisk.new(each(0, 511, group_size, 14 * group_size))
  expect format(disk) fails :no_space
  expect mount(disk) fails :not_formatted
}

test "an image may be made longer, but one that was cut short is refused" {
  var image = copy new_volume(folders: ["eu"]).unmount().image
  expect mount(SimulatedDisk.of_image(image[..2 * group_size])) fails :damaged
  image.grow_to(128 * group_size, 0)
  var volume = mount(SimulatedDisk.of_image(image))
  volume.write_file("eu/handia", List.filled(80 * group_size, u8(1)))
}

test "formatting replaces an older volume" {
  var volume = format(new_volume(folders: ["zaharra"]).unmount())
  remount(edit volume)
  expect names_in(edit volume, "/") == ""
}

test "abandoning a volume loses just what wasn't synced" {
  var volume = new_volume(folders: ["bat"])
  volume.sync()
  volume.make_folder("bi")
  volume = mount(volume.abandon())
  expect names_in(edit volume, "/") == "bat"
}

test "mounting takes two reads, and a sync with no changes writes nothing" {
  disk = new_volume(folders: ["eu"]).unmount()
  traffic = mount(disk).unmount().traffic.since(disk.traffic)
  expect traffic.reads == 2 and traffic.writes == 0
}

test "a small sync takes one request, and lasts without an unmount" {
  var volume = new_volume(64, ["eu", "es"])
  write_messages(edit volume, ["eu"], 100)
  volume.regroup()
  volume.write_file("eu/0.po", "zero")
  volume.sync()
  before = volume.device().traffic
  volume.write_file("eu/1.po", "bat")
  volume.sync()
  volume.rename("eu/2.po", "es/bi.po")
  volume.link("eu/3.po", "es/hiru.po")
  volume.remove("eu/4.po")
  volume.sync()
  volume.sync()
  expect volume.device().traffic.since(before).writes == 2

  volume = mount(if each(true, false) { volume.abandon() } else { volume.unmount() })
  expect volume.read_file("eu/0.po") == "zero" and volume.read_file("eu/1.po") == "bat"
  expect volume.read_file("es/bi.po") == message(2) and volume.details("eu/3.po").name_count == 2
  expect volume.list("eu").size == 98 and volume.folders_to_regroup() == ["/es", "/eu"]
  expect_exact_accounts(edit volume)
}

// Version 2 took a zeroed group, or a zeroed sector with the last records, for the journal's end.
test "a zeroed sector or group never loses a sync unreported" {
  var volume = new_volume(256, ["eu"])
  for number in 0..40 {
    volume.write_file("eu/{number}.po", pattern(300, number))
    volume.sync()
  }

  size = each(4096, group_size)
  for start in 0..20 * group_size by size {
    {
      var found = mount(zeroed(volume.device(), start, size))
      for number in 0..40 {
        bytes = found.read_file("eu/{number}.po")
        expect bytes == pattern(300, number)
      }
    } catch e {
      expect e == if start == 0 and size == group_size { :not_formatted } else { :damaged }
    }
  }
}

test "damage where the journal was is harmless once the volume has been unmounted" {
  var volume = new_volume()
  volume.write_file("mezua", "kaixo")
  volume.sync()
  middle = journal_middle(volume) else panic("a small sync starts the journal")
  if each(false, true) { volume = mount(volume.abandon()) }
  volume = mount(zeroed(volume.unmount(), middle - 4096, 4096))
  expect volume.read_file("mezua") == "kaixo"
}

test "an unreadable sector in the unused part of the journal doesn't stop a mount" {
  var volume = new_volume()
  for text in ["bat", "bi", "hiru"] {
    volume.write_file("mezua", text)
    volume.sync()
  }

  middle = journal_middle(volume) else panic("a small sync starts the journal")
  bad_blocks = List.filled_by(8, at => middle / block_size + 40 + at)
  var worn = mount(FaultyDisk { disk: volume.abandon(), bad_blocks })
  expect worn.read_file("mezua") == "hiru"
}

// The power went between a commit's two headers. Only the newer knows of the folder "berria".
fn disk_with_unequal_headers() -> SimulatedDisk {
  disk = new_volume(folders: ["zaharra"]).unmount()
  var volume = mount(disk)
  volume.make_folder("berria")
  var image = copy volume.unmount().image
  image[..block_size].copy_from(disk.image[..block_size])
  SimulatedDisk.of_image(image)
}

const newer_header_block = 32

test "what's synced after a commit was cut short isn't undone by one damaged header" {
  var volume = mount(disk_with_unequal_headers())
  expect names_in(edit volume, "/") == "berria zaharra"
  unmounts = each(false, true)
  if not unmounts { volume.sync() }
  disk = if unmounts { volume.unmount() } else { volume.abandon() }
  volume = mount(flipped(disk, [newer_header_block * block_size + 20]))
  expect names_in(edit volume, "/") == "berria zaharra"
}

test "a newer header that was unreadable for one mount doesn't outlive its catalog" {
  worn = FaultyDisk { disk: disk_with_unequal_headers(), bad_blocks: [newer_header_block] }
  var older = mount(worn, Options { cache_groups: 1 })
  older.write_file("izengabea", "")
  nameless = older.open("izengabea")
  older.remove("izengabea")
  older.write_at(nameless, 0, pattern(1))  // This goes beside the catalog.
  older.write_file("handia", pattern(4 * group_size))
  var volume = mount(older.abandon().disk)
  expect names_in(edit volume, "/") == "zaharra"
}

test "the journal gives up its room when a file needs it" {
  var plain = new_volume(), logged = new_volume(), groups = 0
  for text in ["bat", "bi", "hiru"] {
    logged.write_file("mezua", text)
    logged.sync()
  }

  plain.write_file("mezua", "hiru")
  plain.sync()
  expect logged.store.journal_run is not none
  plain.commit()
  while plain.has_room(groups + 1, name_weight("handia")) { groups += 1 }
  logged.write_file("handia", List.filled(groups * group_size, u8(1)))
}

test "a few changes to large listings are saved without rewriting them" {
  folders = ["eu", "es"]
  var volume = new_volume(64, folders)
  write_messages(edit volume, folders, 100)
  remount(edit volume)
  listings = volume.tree.folders.map((_, folder) => folder.saved_listing)
  volume.rename("eu/1.po", "es/bat.po")
  volume.link("eu/2.po", "es/bi.po")
  volume.write_file("es/3.po", "hiru")
  for _ in 0..2 {  // The second time, the changes are carried without their listings being loaded.
    volume.make_folder("aldi baterako")
    volume.remove_folder("aldi baterako")
    remount(edit volume)
  }

  expect volume.tree.folders.map((_, folder) => folder.saved_listing) == listings
  expect volume.kind_of("eu/1.po") is none and volume.read_file("es/bat.po") == message(1)
  expect volume.read_file("es/bi.po") == message(2) and volume.read_file("es/3.po") == "hiru"
  expect_exact_accounts(edit volume)
}

// Only this file can pass a volume's private parts on to other test files. accounts.tests and
// inspecting.tests build their helpers on these.
pub fn tree_of<D: Device>(volume: Volume<D>) -> read Tree { volume.tree }

pub fn store_of<D: Device>(volume: Volume<D>) -> edit Store<D> { volume.store }

pub fn spare_groups_of<D: Device>(volume: Volume<D>) -> Int { volume.spare_groups(0) }

pub fn folder_id<D: Device>(edit volume: Volume<D>, path: Str) -> FolderId fails Error {
  volume.find_folder(path)
}

pub fn location_of<D: Device>(edit volume: Volume<D>, path: Str) -> Location fails Error {
  volume.locate(path)
}

pub fn load_listing_of<D: Device>(edit volume: Volume<D>, folder: FolderId) fails Error {
  volume.load_listing(folder)
}
