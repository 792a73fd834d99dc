// Copies of linked files are only for speed, so they give way when their room is needed.

import gzip
import random { Rng }
import ./accounts { expect_exact_accounts }
import ./folderfs { SimulatedDisk, group_size, mount }
import ./helpers { TestVolume, cold_reads, fill, new_volume, pattern, remount, text }
import ./inspecting {
  add_codebook, expect_gathered, file_address, forgo_codebook, linked_addresses, uncompressed_count,
  used_group_count,
}
import ./src/faults { flipped }

const mebibyte = 1 << 20

// The folder that gets the copies is made first, so it's regrouped while there's room for them.
fn reviewed(count: Size, contents: fn(Size, Str) -> List<u8>) -> TestVolume {
  var volume = new_volume(1024, ["review", "eu"])
  for number in 0..count {
    volume.write_file("eu/{number}.po", contents(number, "po"))
    volume.link("eu/{number}.po", "review/{number}.po")
    volume.write_file("review/{number}.txt", contents(number, "txt"))
  }

  volume.regroup()
  mount(volume.unmount())
}

fn expect_reviewed(edit volume: TestVolume, count: Size, contents: fn(Size, Str) -> List<u8>) {
  for number in 0..count {
    for (folder, ending) in [("eu", "po"), ("review", "po"), ("review", "txt")] {
      expect volume.read_file("{folder}/{number}.{ending}") == contents(number, ending)
    }
  }

  expect_exact_accounts(edit volume)
}

fn noise(number: Size, ending: Str) -> List<u8> {
  var rng = random.new(u64(2 * number + Int(ending == "po")))
  rng.bytes(if ending == "po" { 20_000 } else { 5000 })
}

test "writes get the room of a folder's copies, though it has files of its own" {
  var volume = reviewed(400, noise)
  if each(true, false) {
    expect fill(edit volume, "/", _ => pattern(mebibyte)) >= 16
  } else {
    volume.write_file("handia", pattern(15 * mebibyte))
  }

  volume.scan("/", (_, bytes) => { expect bytes == pattern(bytes.size) })
  expect_reviewed(edit volume, 400, noise)
}

test "a folder is compressed though it has no room for its copies" {
  var volume = reviewed(2000, (number, _) => text(4000, number, "artxiboa"))
  var roomy = mount(copy volume.device())
  expect fill(edit volume, "/", _ => pattern(mebibyte)) >= 27
  expect cold_reads(edit roomy, (edit cold) => { _ = cold.search("review", "") }) == 1
  expect_reviewed(edit volume, 2000, (number, _) => text(4000, number, "artxiboa"))
}

// An earlier package wrote this as `reviewed` does, on 8 MiB and with no codebook. Each copy is
// beside one of the folder's own files.
const mixed_copies: [u8] = embed "samples/mixed_copies.img.gz"

fn sample_contents(number: Size, ending: Str) -> List<u8> {
  pattern(if ending == "po" { 20_000 } else { 5000 }, number)
}

test "an older volume gives back the room of its copies once it's regrouped" {
  var image = gzip.decompress(mixed_copies)

  // Only the larger disk has room to rewrite review with its copies.
  groups = each(256, 400)
  image.grow_to(groups * group_size, 0)
  var volume = mount(SimulatedDisk.of_image(image))
  expect linked_addresses(edit volume, "eu/0.po").size == 2
  first = if each(false, true) { fill(edit volume, "/", _ => pattern(group_size)) } else { 0 }
  remount(edit volume)
  if each(true, false) { volume.regroup() } else { volume.regroup_folder("review") }

  // The files of eu take 90 groups, those of review 15, and the metadata and the reserve 23.
  expect first + fill(edit volume, "/", _ => pattern(group_size), first)
    >= groups - 90 - 15 - 23 - 2
  expect_reviewed(edit volume, 90, sample_contents)
}

// Two volumes that get the same calls, but the links of `plain` stay in their files' own folder, so
// it never has a copy.
type Twins { linked: TestVolume, plain: TestVolume, rng: Rng, next_number: Size = 0 }

const linking_folders: [Str; 2] = ["a", "b"]

fn Twins.new(seed: u64) -> Twins {
  var rng = random.new(seed), folders: List<Str> = ["a", "b", "c", "home"]
  rng.shuffle(edit folders)
  var twins = Twins { linked: new_volume(300, folders), plain: new_volume(300, folders), rng }
  twins.both((edit volume) => forgo_codebook(edit volume))
  twins
}

fn Twins.both(edit self, call: fn(edit TestVolume) fails folderfs.Error) {
  call(edit @linked)
  call(edit @plain)
}

// Returns the file's name.
fn Twins.write(edit self, folder: Str, size: Size) -> Text {
  @next_number += 1
  name = "{@next_number}"
  @both((edit volume) => volume.write_file("{folder}/{name}", pattern(size)))
  name
}

// Gives a folder some links and files of its own, in turns.
fn Twins.grow(edit self) {
  folder = linking_folders[@rng.below(2)]
  (link_in_four, size) = (@rng.below(5), 1 + @rng.below(group_size))
  for _ in 0..1 << @rng.below(4) {
    _ = @write(folder, 2048)
    if @rng.below(4) >= link_in_four { continue }
    name = @write("home", size)
    @linked.link("home/{name}", "{folder}/{name}.link")
    @plain.link("home/{name}", "home/{name}.link")
  }
}

test "after any history, copies cost at most two groups for each folder that has them" (seed: u64) {
  var twins = Twins.new(seed)

  // A large folder is added to, where a small one is rewritten.
  for _ in 0..twins.rng.below(2) * 300 { _ = twins.write("a", 1024) }
  for _ in 0..twins.rng.below(24) {
    twins.grow()
    twins.both((edit volume) => volume.regroup())
  }

  // These would fit in the room that's left beside the copies.
  if twins.rng.below(2) == 0 { twins.both((edit volume) => remount(edit volume)) }
  for _ in 0..twins.rng.below(2) * 60 { _ = twins.write("a", 4096) }

  allowed = 2 * linking_folders.size
  expect fill(edit twins.linked, "/", _ => pattern(group_size)) + allowed
    >= fill(edit twins.plain, "/", _ => pattern(group_size))
  expect_exact_accounts(edit twins.linked)
}

test "after any history, a folder is compressed if it would be without the copies" (seed: u64) {
  var twins = Twins.new(seed)
  for _ in 0..1 + twins.rng.below(3) {
    for _ in 0..8 { twins.grow() }
    if twins.rng.below(4) != 0 { twins.both((edit volume) => volume.regroup()) }
  }

  // It takes up to half of the room that's left.
  folder = ["a", "c"][twins.rng.below(2)]
  groups = (270 - used_group_count(twins.plain)) / 2 - twins.rng.below(30)
  for _ in 0..4 * groups { _ = twins.write(folder, group_size / 4) }
  twins.plain.write_file("spare", pattern(2 * linking_folders.size * group_size))
  is_alone = twins.rng.below(2) == 0
  twins.both((edit volume) => {
    add_codebook(edit volume)
    if is_alone { volume.regroup_folder(folder) } else { volume.regroup() }
  })

  if uncompressed_count(edit twins.plain, folder) == 0 {
    expect uncompressed_count(edit twins.linked, folder) == 0
  }

  expect_exact_accounts(edit twins.linked)
}

// Each file of eu has a copy in review. The root then gets as much text as can be packed once those
// copies are gone.
fn crowded_by_copies() -> TestVolume {
  var volume = new_volume(200, ["eu", "review"])
  forgo_codebook(edit volume)
  for number in 0..30 {
    volume.write_file("eu/{number}", pattern(30_000, number))
    volume.link("eu/{number}", "review/{number}")
  }

  volume.regroup()
  for number in 0..4 * 65 { volume.write_file("{number}", pattern(group_size / 4)) }
  add_codebook(edit volume)
  mount(volume.unmount())
}

test "copies that gave way to a regrouping are back at its end, if it has freed the room" {
  var volume = crowded_by_copies()
  volume.regroup()
  expect uncompressed_count(edit volume, "/") == 0
  expect linked_addresses(edit volume, "eu/7").size == 2
}

test "a file that's rescued in the middle of a regrouping is brought home" {
  var volume = crowded_by_copies()
  address = file_address(edit volume, "eu/7")
  volume = mount(flipped(volume.abandon(), [address]))
  volume.regroup()
  expect volume.read_file("eu/7") == pattern(30_000, 7)
  expect_gathered(edit volume, "eu")
  expect_exact_accounts(edit volume)
}

test "regrouping again writes nothing, though a folder's copies don't fit" {
  var volume = new_volume(200, ["eu", "review"])
  forgo_codebook(edit volume)
  for number in 0..100 {
    volume.write_file("eu/{number}", pattern(30_000))
    volume.link("eu/{number}", "review/{number}")
  }

  volume.regroup()
  before = volume.device().traffic
  volume.regroup()
  expect volume.device().traffic.since(before).writes == 0
}

// Its 8 groups would hold all of these if the copies lay among its files.
test "a small folder's files still come with its listing, though its copies are kept apart" {
  var volume = new_volume(200, ["eu", "review"])
  for number in 0..8 {
    volume.write_file("eu/{number}", pattern(27_000))
    volume.link("eu/{number}", "review/{number}")
    volume.write_file("review/{number}.txt", pattern(3000))
  }

  volume.regroup()
  expect 1 == cold_reads(edit volume, (edit cold) => {
    expect cold.list("review").size == cold.search("review", "").size
  })
}
