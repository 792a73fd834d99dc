import random
import ./accounts { expect_exact_accounts }
import ./helpers {
  TestVolume, cold_reads, damage_listing, fill, mount_failing, new_volume, pattern, reads_of,
  remount, text,
}
import ./inspecting { file_address, linked_addresses }
import ./src/faults { FaultyDisk, flipped, zeroed }

fn volume_with_old_term() -> TestVolume {
  var volume = new_volume(folders: ["eu", "eu/sub"])
  volume.write_file("eu/a.po", "artxiboa ireki\r\nArtxiboa, artxiboak")
  volume.write_file("eu/b.po", "gorde\n")
  for path in ["eu/B.po", "eu/sub/c.po"] { volume.write_file(path, "artxibo") }
  volume.write_file("eu/empty.po", "")
  volume
}

test "a phrase is replaced in just the files that are directly in the folder" {
  var volume = volume_with_old_term()
  expect volume.replace_in_folder("eu//", "artxibo", "fitxategi") == ["B.po", "a.po"]
  expect volume.read_file("eu/B.po") == "fitxategi"
  expect volume.read_file("eu/a.po") == "fitxategia ireki\r\nArtxiboa, fitxategiak"
  expect volume.list("eu").has(Item { name: "a.po", kind: :file, size: 39 })
  expect volume.read_file("eu/b.po") == "gorde\n" and volume.read_file("eu/empty.po") == ""
  expect volume.read_file("eu/sub/c.po") == "artxibo"

  volume.regroup()
  before = volume.device().traffic
  expect volume.replace_in_folder("eu//", "artxibo", "fitxategi").is_empty()
  expect volume.folders_to_regroup().is_empty()
  volume.sync()
  expect volume.device().traffic.since(before).writes == 0
}

fn replaced(contents: Str, phrase: Str, replacement: Str) -> Text {
  var volume = new_volume()
  volume.write_file("a.po", contents)
  expect volume.replace_in_folder("/", phrase, replacement) == ["a.po"]
  volume.read_file("a.po").utf8_lossy()
}

test replaced {
  "aaaaa", "aa", "b" => "bba"
  "aa", "a", "aa"    => "aaaa"
  "aabb", "ab", ""   => "ab"
  "ab", "ab", ""     => ""
  "a b", " ", "\n"   => "a\nb"
  "ab", "a", "a"     => "ab"
}

test "a match that spans pieces is replaced, with any cache" {
  options = each(Options {}, Options { cache_groups: 1 })
  var volume = format(SimulatedDisk.new(64 * group_size), options)
  (start, middle) = ("x".repeat(32_765), "y".repeat(100_000))
  volume.write_file("big.po", "{start}artxibo{middle}artxibo")
  expect volume.replace_in_folder("/", "artxibo", "fitxategi") == ["big.po"]
  expect volume.details("big.po").size == 132_783
  expect volume.read_file("big.po") == "{start}fitxategi{middle}fitxategi"
  remount(edit volume, options)
  expect volume.read_file("big.po") == "{start}fitxategi{middle}fitxategi"
}

test "a linked file is changed once, and its other names and its handles see that" {
  var volume = new_volume(folders: ["eu", "old"])
  volume.write_file("eu/a.po", "gorde")
  for path in ["eu/b.po", "old/a.po"] { volume.link("eu/a.po", path) }
  handle = volume.open("old/a.po")
  if each(false, true) { volume.regroup() }
  expect volume.replace_in_folder("eu", "gorde", "ez gorde") == ["a.po", "b.po"]
  for path in ["eu/a.po", "eu/b.po", "old/a.po"] {
    expect volume.read_file(path) == "ez gorde" and volume.details(path).name_count == 3
  }

  expect volume.read_at(handle, 0, 100) == "ez gorde" and volume.search("old", "ez") == ["a.po"]
  expect_exact_accounts(edit volume)
}

test "a replacement refuses a bad phrase, but a bad path or a stopped volume comes first" {
  var volume = volume_with_old_term()
  bad = each("", "a\nb", "ireki\r")
  expect volume.replace_in_folder("eu", bad, "x") fails :invalid_phrase
  expect volume.replace_in_folder("fr", bad, "x") fails :not_found
  expect volume.replace_in_folder("eu/a.po", bad, "x") fails :not_a_folder
  expect volume.replace_in_folder("eu/..", bad, "x") fails :invalid_path

  var stopped = mount(FaultyDisk { disk: volume.unmount(), steps_left: 0 })
  stopped.make_folder("fr")
  expect stopped.sync() fails :device_failed(_)
  expect stopped.replace_in_folder("eu", bad, "x") fails :stopped
}

test "a replacement reads a regrouped folder in one request, however many of its files match" {
  var volume = new_volume(1024, ["eu"]), names = List<Text>()
  one_in = each(10, 1)
  for number in 0..5000 {
    word = if number % one_in == 0 { "artxiboa" } else { "mezua" }
    volume.write_file("eu/{number}.po", "{number}. {word}")
  }

  volume.regroup()
  volume = mount(volume.unmount())
  expect 1 == cold_reads(edit volume, (edit cold) => {
    names = cold.replace_in_folder("eu", "artxibo", "fitxategi")
  })

  expect names.size == 5000 / one_in
  if one_in == 10 { expect names[..4] == ["0.po", "10.po", "100.po", "1000.po"] }
  expect volume.read_file("eu/10.po") == "10. fitxategia"
  volume.regroup()
  volume = mount(volume.unmount())
  expect 1
    == cold_reads(edit volume, (edit cold) => { expect cold.search("eu", "fitxategi") == names })
}

// Returns each file of eu, by its name.
fn contents_of<D: Device>(edit volume: Volume<D>) -> Map<Text, List<u8>> {
  var files = Map<Text, List<u8>>()
  volume.scan("eu", (name, bytes) => { files[name] = bytes })
  files
}

fn volume_with_messages() -> TestVolume {
  var volume = new_volume(folders: ["eu", "es"])
  for number in 0..40 { volume.write_file("eu/{number}.po", text(4000, number)) }
  volume.regroup()
  volume
}

const tiny_cache = Options { cache_groups: 1 }

test "a damaged file or listing fails the whole replacement" {
  var volume = volume_with_messages()
  if each(true, false) {
    damage_listing(edit volume, "eu")
  } else {
    address = file_address(edit volume, each("eu/0.po", "eu/39.po"))
    volume = mount(zeroed(volume.device(), address))
  }

  before = volume.device().traffic
  expect volume.replace_in_folder("eu", "mezua", "oharra") fails :damaged
  expect volume.unmount().traffic.since(before).writes == 0
}

test "whenever reads begin to fail, a replacement changes nothing" {
  disk = volume_with_messages().unmount()
  var healthy = mount(disk, tiny_cache)
  reads =
    reads_of(edit healthy, (edit cold) => { _ = cold.replace_in_folder("eu", "mezua", "oharra") })
  for good_reads in 0..reads {
    failures = List.filled(good_reads, false) + List.filled(99, true)
    var worn = mount_failing(disk, failures, tiny_cache)
    expect worn.replace_in_folder("eu", "mezua", "oharra") fails :device_failed(_)
    expect worn.unmount().disk.image == disk.image
  }
}

test "a linked file is replaced from its folder's copy or from the original, whichever is sound" {
  var volume = new_volume(folders: ["eu", "old"])
  volume.write_file("old/a.po", "gorde")
  volume.link("old/a.po", "eu/a.po")
  volume.regroup()
  lost = linked_addresses(edit volume, "old/a.po")[each(0, 1)]
  volume = mount(flipped(volume.device(), [lost]))
  expect volume.replace_in_folder("eu", "gorde", "ez gorde") == ["a.po"]
  expect volume.read_file("old/a.po") == "ez gorde"
}

test "a replacement changes nothing until there's room for all of it" {
  var volume = volume_with_messages()
  before = contents_of(edit volume)
  _ = fill(edit volume, "es", number => text(group_size, number))

  // The 40 files take 5 groups.
  for number in 0..5 {
    expect volume.replace_in_folder("eu", "mezua", "hitza") fails :no_space
    expect contents_of(edit volume) == before and volume.folders_to_regroup() == ["/es"]
    volume.remove("es/{number}.po")
  }

  expect volume.replace_in_folder("eu", "mezua", "hitza").size == 40
  expect volume.has_room(0, 0)
}

test "a result that's far larger than the disk is refused before it's built" {
  var volume = new_volume()
  volume.write_file("a.po", "a".repeat(1 << 20))
  expect volume.replace_in_folder("/", "a", "b".repeat(1 << 20)) fails :no_space
}

test "a power cut leaves all of a replacement or none, even if it had to sync for room" (
  seed: u64,
) {
  var rng = random.new(seed), volume = volume_with_messages()
  before = contents_of(edit volume)
  after = Map.of(before.keys(), name => (name, before[name].replace("mezua", "oharra")))
  _ = fill(edit volume, "es", number => text(group_size, number))
  var cut = mount(FaultyDisk { disk: volume.unmount(), steps_left: rng.below(30) }, tiny_cache)
  var has_replaced = false, has_synced = false

  // The listing of es has taken a group of the reserve, and the longer files take 6.
  expect cut.spare_groups(0) == -1
  {
    for number in 0..1 + 6 { cut.remove("es/{number}.po") }
    _ = cut.replace_in_folder("eu", "mezua", "oharra")
    has_replaced = true
    cut.sync()
    has_synced = true
  } catch :device_failed(_) {
    expect cut.list("eu") fails :stopped
  }

  var recovered = mount(cut.abandon().after_power_cut(seed))
  found = contents_of(edit recovered)
  expect (found == before and not has_synced) or (found == after and has_replaced)
  expect_exact_accounts(edit recovered)
}

// Each of 300 folders has a small file, and perhaps a pad. The folder all has a link to each file.
fn folder_of_links(pad_size: Size) -> TestVolume {
  var volume = new_volume(1024, ["all"]), rng = random.new(1)
  for number in 0..300 {
    volume.make_folder("p{number}")
    volume.write_file("p{number}/eu.po", "artxiboa")
    volume.link("p{number}/eu.po", "all/{number}.po")
    if pad_size > 0 { volume.write_file("p{number}/pad", rng.bytes(pad_size)) }
  }

  volume.regroup()
  mount(volume.unmount())
}

fn expect_lasting_links(edit volume: TestVolume, contents: Str) {
  for _ in 0..2 {
    for number in 0..300 { expect volume.read_file("p{number}/eu.po") == contents }
    remount(edit volume)
  }
}

test "a replacement counts the free blocks in the groups of its files' folders" {
  var volume = folder_of_links(each(0, 31_000))
  names = List.filled_by(300, number => "{number}.po").sorted()
  expect volume.replace_in_folder("all", "artxibo", "fitxategi") == names
  expect_lasting_links(edit volume, "fitxategia")
}

test "a replacement is refused if those free blocks are too few" {
  (pad_size, size) = each((0, 32_768), (31_000, 2000))
  var volume = folder_of_links(pad_size)
  expect volume.replace_in_folder("all", "artxibo", "x".repeat(size)) fails :no_space
  expect_lasting_links(edit volume, "artxiboa")
}

// How many more pieces of some blocks each the groups of a folder have room for, after a commit.
fn pieces_that_fit(edit volume: TestVolume, path: Str, blocks: Size) -> Int {
  folder = volume.find_folder(path)
  volume.store.space.groups_of(:folder(folder)).sum(group => {
    holes = geometry.extents_of(group, ~volume.store.space.used_blocks(group))
    holes.sum(hole => hole.count / blocks)
  })
}

// The new contents are all of one size, so the room that they need doesn't depend on their order.
test "on a nearly full disk, a replacement is refused just when its new contents don't fit" (
  seed: u64,
) {
  var rng = random.new(seed), volume = new_volume(120, ["eu"])
  counts = List.filled_by(1 + rng.below(6), _ => 1 + rng.below(1 << rng.below(4)))
  for folder, count in counts {
    volume.make_folder("{folder}")
    for number in 0..count {
      volume.write_file("{folder}/{number}.po", "artxibo")
      volume.link("{folder}/{number}.po", "eu/{folder}-{number}.po")
      volume.write_file("{folder}/{number}.pad", text(rng.below(20_000), number))
    }
  }

  if rng.below(2) == 0 { volume.regroup() }
  volume.write_file("spare", text(rng.below(6) * group_size, 0))
  volume.commit()
  _ = fill(edit volume, "/", _ => pattern(group_size))
  volume.remove("spare")
  for folder, _ in counts {
    if rng.below(2) == 0 { volume.remove("{folder}/0.pad") }
  }

  volume.commit()
  blocks = 1 + rng.below(1 << rng.below(7))
  var needed = 0
  for folder, count in counts {
    rest = max(count - pieces_that_fit(edit volume, "{folder}", blocks), 0)
    needed += rest.ceil_div(group_blocks / blocks)
  }

  fits = needed <= volume.spare_groups(0)
  replacement = "x".repeat(blocks * block_size)
  expect (volume.replace_in_folder("eu", "artxibo", replacement) fails :no_space) == not fits
  expect not fits or volume.has_room(0, 0)
  remount(edit volume)
  for _, bytes in contents_of(edit volume) {
    expect bytes == if fits { replacement } else { "artxibo" }
  }

  expect_exact_accounts(edit volume)
}

test "a replacement gets the blocks of a file that was just removed from its folder" {
  var volume = new_volume(folders: ["eu"])
  volume.write_file("eu/a.po", "artxibo")
  volume.write_file("eu/pad", text(30_000, 0))
  _ = fill(edit volume, "/", _ => pattern(group_size))
  volume.commit()
  for number in 0..-volume.spare_groups(0) { volume.remove("{number}.po") }
  expect volume.replace_in_folder("eu", "artxibo", "x".repeat(9000)) fails :no_space
  volume.remove("eu/pad")
  expect volume.replace_in_folder("eu", "artxibo", "x".repeat(9000)) == ["a.po"]
}
