// The samples were written by earlier versions of the package, and must always open.

import gzip
import ./accounts { expect_exact_accounts }
import ./folderfs { SimulatedDisk, mount, mount_discarding_damage }
import ./helpers { TestVolume, fill, message, names_in, pattern, remount, text }
import ./inspecting { codebook_sectors, compressed_piece_count, has_spare_codebook, sector_size }
import ./src/faults { zeroed }

const version1: [u8] = embed "samples/version1.img.gz"
const version2: [u8] = embed "samples/version2.img.gz"
const version3: [u8] = embed "samples/version3.img.gz"

// It has a file that was moved, one that was linked, one that was cut short, and one that lost its
// name while it was open.
fn expect_sample_files(edit volume: TestVolume) {
  expect names_in(edit volume, "es") == "1.po 2.po hiztegia moztua"
  expect volume.list("eu").size == 99 and volume.search("eu", "9. mezua").size == 10
  for number in 4..100 { expect volume.read_file("eu/{number}.po") == message(number) }
  expect volume.read_file("eu/zaharrak/hutsa").is_empty()
  expect volume.read_file("es/1.po") == message(1) and volume.read_file("es/2.po") == message(2)
  expect volume.details("eu/2.po").name_count == 2
  expect volume.read_file("es/hiztegia") == pattern(70_000)
  expect volume.read_file("es/moztua") == pattern(1000)
  expect_exact_accounts(edit volume)
}

test "a volume from version 1 can be read, changed and regrouped" {
  var volume = mount(SimulatedDisk.of_image(gzip.decompress(version1)))
  expect_sample_files(edit volume)
  expect volume.folders_to_regroup() == ["/es", "/eu"]
  for text in ["bat", "bi", "hiru"] {
    volume.write_file("eu/0.po", text)
    volume.sync()
  }

  if each(true, false) { volume.regroup() }
  remount(edit volume)
  expect volume.read_file("eu/0.po") == "hiru"
  expect_sample_files(edit volume)
}

// It's compressed, and wasn't unmounted, so its last 40 syncs are only in its journal.
test "a volume from version 2 has its journal replayed, and can be changed" {
  var volume = mount(SimulatedDisk.of_image(gzip.decompress(version2)))
  for text in ["bat", "bi", "hiru"] {
    expect volume.list("es").size == 42 and volume.search("eu", "999. mezua").size == 2
    for number in 0..40 {
      expect volume.read_file("es/berria{number}.po") == message(number)
    }

    expect volume.read_file("es/1.po") == message(1) and volume.kind_of("eu/1.po") is none
    expect volume.search("es", message(2)) == ["2.po", "berria2.po"]
    volume.write_file("eu/0.po", text)
    remount(edit volume)
    expect volume.read_file("eu/0.po") == text
  }

  expect_exact_accounts(edit volume)
}

fn expect_messages(edit volume: TestVolume, count: Size) {
  for number in 0..count { expect volume.read_file("eu/{number}.po") == message(number) }
  expect_exact_accounts(edit volume)
}

// It's compressed too, and its last 4 syncs are only in its journal.
test "a volume from version 3 has its journal replayed, and can be changed" {
  var volume = mount(SimulatedDisk.of_image(gzip.decompress(version3)))
  expect compressed_piece_count(edit volume) == 2100
  expect_messages(edit volume, 2105)
  volume.write_file("eu/2105.po", message(2105))
  remount(edit volume)
  expect_messages(edit volume, 2106)
}

test "an older volume's codebook survives a bad sector from its next regrouping on" {
  var volume = mount(SimulatedDisk.of_image(gzip.decompress(each(version2, version3))))
  volume.regroup_folder(each("/", "eu"))
  volume = mount(volume.abandon())
  found = volume.search("eu", "9. mezua")
  sectors = codebook_sectors(volume)
  expect not found.is_empty() and not sectors.is_empty()
  for address in sectors {
    var damaged = mount(zeroed(volume.device(), address, sector_size))
    expect damaged.search("eu", "9. mezua") == found
  }
}

test "an older volume gets its spare codebook once there's room" {
  var volume = mount(SimulatedDisk.of_image(gzip.decompress(version3)))
  count = fill(edit volume, "/", x => text(folderfs.group_size, x))
  volume.regroup()
  expect not has_spare_codebook(volume)
  for number in 0..count { volume.remove("{number}.po") }
  volume.regroup()
  expect has_spare_codebook(mount(volume.abandon()))
}

test "the discarding mount keeps the start of a version 2 journal" {
  var disk = SimulatedDisk.of_image(gzip.decompress(version2))
  while disk.image.find_bytes("berria20.po") is some(address) { disk = zeroed(disk, address) }
  expect mount(disk) fails :damaged
  var (volume, met_damage) = mount_discarding_damage(disk)
  remount(edit volume)
  expect met_damage
  for number in 0..40 {
    expect (volume.kind_of("es/berria{number}.po") is none) == (number >= 20)
  }

  expect_exact_accounts(edit volume)
}
