// Copies of linked files are only for speed, so they give way when their room is needed.

import gzip
import random { Rng }
import ./folderfs { SimulatedDisk, group_size, mount }
import ./helpers { TestVolume, cold_reads, fill_root, new_volume, pattern, remount }

const mebibyte = 1 << 20

// The folder that gets the copies is made first, so it's regrouped while there's room for them.
fn reviewed(count: Size, contents: fn(Size, Str) -> List<u8>) -> TestVolume {
  var volume = new_volume(1024, ["review", "eu"])
  for number in 0..count {
    volume.write_file("eu/{number}.po", contents(number, "po"))
    volume.link("eu/{number}.po", "review/{number}.po")
    volume.write_file("review/{number}.txt", contents(number, "txt"))
  }

  volume.regroup()
  mount(volume.unmount())
}

fn expect_reviewed(edit volume: TestVolume, count: Size, contents: fn(Size, Str) -> List<u8>) {
  for number in 0..count {
    for (folder, ending) in [("eu", "po"), ("review", "po"), ("review", "txt")] {
      expect volume.read_file("{folder}/{number}.{ending}") == contents(number, ending)
    }
  }

  folderfs.expect_exact_accounts(edit volume)
}

fn noise(number: Size, ending: Str) -> List<u8> {
  var rng = random.new(u64(2 * number + Int(ending == "po")))
  rng.bytes(if ending == "po" { 20_000 } else { 5000 })
}

test "writes get the room of a folder's copies, though it has files of its own" {
  var volume = reviewed(400, noise)
  if each(true, false) {
    expect fill_root(edit volume, mebibyte) >= 16
  } else {
    volume.write_file("handia", pattern(15 * mebibyte))
  }

  volume.scan("/", (_, bytes) => { expect bytes == pattern(bytes.size) })
  expect_reviewed(edit volume, 400, noise)
}

test "a folder is compressed though it has no room for its copies" {
  var volume = reviewed(2000, (number, _) => helpers.old_term_text(4000, number))
  var roomy = mount(copy volume.device())
  expect fill_root(edit volume, mebibyte) >= 27
  expect cold_reads(edit roomy, (edit cold) => { _ = cold.search("review", "") }) == 1
  expect_reviewed(edit volume, 2000, (number, _) => helpers.old_term_text(4000, number))
}

// An earlier package wrote this as `reviewed` does, on 8 MiB and with no codebook. Each copy is
// beside one of the folder's own files.
const mixed_copies: [u8] = embed "samples/mixed_copies.img.gz"

fn sample_contents(number: Size, ending: Str) -> List<u8> {
  pattern(if ending == "po" { 20_000 } else { 5000 }, number)
}

test "an older volume gives back the room of its copies once it's regrouped" {
  var volume = mount(SimulatedDisk.of_image(gzip.decompress(mixed_copies)))
  first = if each(false, true) { fill_root(edit volume, group_size) } else { 0 }
  remount(edit volume)
  if each(true, false) { volume.regroup() } else { volume.regroup_folder("review") }

  // Of its 255 groups, eu takes 60, review 10, and the catalog and the reserve 21.
  expect first + fill_root(edit volume, group_size) >= 255 - 60 - 10 - 21 - 2
  expect_reviewed(edit volume, 60, sample_contents)
}
