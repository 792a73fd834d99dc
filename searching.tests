import ./helpers { TestVolume, cold_reads, damage_listing, fill, new_volume, remount, text }
import ./inspecting { file_address, forgo_codebook, linked_addresses }
import ./src/faults { FaultyDisk, flipped, zeroed }

const in_any_case = SearchOptions { any_case: true }

fn hit(path: Str, line_number: Size, line: [u8], start: Size, end: Size) -> Hit {
  Hit { path, line_number, line, start, end }
}

// The answer that has these hits and no others.
fn just(hits: [Hit]) -> Findings { Findings { hits, total: hits.size } }

fn volume_with_projects() -> TestVolume {
  var volume = new_volume(folders: ["eu", "eu/gtk", "es"])
  volume.write_file("eu/a.po", "Gorde\r\n\nez gorde, gorde gabe")
  volume.write_file("eu/gtk/b.po", "GORDE\n")
  for path in ["eu/gtk.po", "es/c.po"] { volume.write_file(path, "gorde\n") }
  volume.write_file("eu/z.txt", "gordeta\n")
  volume.write_file("eu/empty.po", "")
  volume
}

test "each matching line in a tree is a hit, in the order of the whole paths" {
  var volume = volume_with_projects()
  var hits: List<Hit> = [
    hit("/eu/a.po", 3, "ez gorde, gorde gabe", 3, 8),
    hit("/eu/gtk.po", 1, "gorde", 0, 5),
    hit("/eu/z.txt", 1, "gordeta", 0, 5),
  ]

  expect volume.search_tree("eu//", "gorde") == just(hits)
  hits.insert(2, hit("/eu/gtk/b.po", 1, "GORDE", 0, 5))
  hits.insert(0, hit("/eu/a.po", 1, "Gorde", 0, 5))
  expect volume.search_tree("eu//", "gorde", in_any_case) == just(hits)
}

test "the choices combine, and the total doesn't depend on the limit" {
  var volume = volume_with_projects()
  limit = each(2, 0)
  options = SearchOptions { any_case: true, name_ending: ".po", limit }
  hits = [hit("/es/c.po", 1, "gorde", 0, 5), hit("/eu/a.po", 1, "Gorde", 0, 5)]
  expect volume.search_tree("/", "gorde", options) == Findings { hits: hits[..limit], total: 5 }
}

test "a bad phrase is refused, but a bad path or a stopped volume comes first" {
  var volume = volume_with_projects()
  bad = each("", "a\nb", "a\r")
  expect volume.search_tree("eu", bad) fails :invalid_phrase
  expect volume.search_tree("fr", bad) fails :not_found
  expect volume.search_tree("eu/a.po", bad) fails :not_a_folder
  expect volume.search_tree("eu/..", bad) fails :invalid_path

  var stopped = mount(FaultyDisk { disk: volume.unmount(), steps_left: 0 })
  stopped.make_folder("fr")
  expect stopped.sync() fails :device_failed(_)
  expect stopped.search_tree("eu", bad) fails :stopped
}

test "any case keeps accents, counts the stored bytes, and passes bytes that aren't UTF-8" {
  var volume = new_volume()
  mixed = concat(["Iru", [u8(0xf1)], "a iruña"])
  volume.write_file("a.po", concat(["IRUÑA\nIruna\nẞ Iruña\n", mixed, "\n"]))
  expect volume.search_tree("/", "iruña", in_any_case) == just([
    hit("/a.po", 1, "IRUÑA", 0, 6),
    hit("/a.po", 3, "ẞ Iruña", 4, 10),
    hit("/a.po", 4, mixed, 6, 12),
  ])

  expect volume.search_tree("/", "ß", in_any_case) == just([hit("/a.po", 3, "ẞ Iruña", 0, 3)])
}

test "names differ by their Unicode form, and a CR that ends a file is part of its last line" {
  var volume = new_volume()
  (composed, decomposed) = ("\u{f1}.po", "n\u{303}.po")
  volume.write_file(composed, "gorde\r")
  volume.write_file(decomposed, "gorde\r\n")
  expect volume.list("/") == [
    Item { name: decomposed, kind: :file, size: 7 },
    Item { name: composed, kind: :file, size: 6 },
  ]
  expect volume.search_tree("/", "gorde")
    == just([hit("/{decomposed}", 1, "gorde", 0, 5), hit("/{composed}", 1, "gorde\r", 0, 5)])
}

test "a line, and a character of its match, can span pieces" {
  var volume = new_volume()
  long = "y".repeat(12_764) + "IRUÑA" + "y".repeat(100_000)
  volume.write_file("big.po", "x\n".repeat(10_000) + long + "\niruña")
  expected =
    just([hit("/big.po", 10_001, long, 12_764, 12_770), hit("/big.po", 10_002, "iruña", 0, 6)])

  expect volume.search_tree("/", "iruña", in_any_case) == expected
  volume.regroup()
  expect volume.search_tree("/", "iruña", in_any_case) == expected
  remount(edit volume, Options { cache_groups: 1 })
  expect volume.search_tree("/", "iruña", in_any_case) == expected
}

test "a linked file gives hits under each of its names, and unsynced changes count" {
  var volume = new_volume(folders: ["eu", "old"])
  volume.write_file("eu/a.po", "ireki\n")
  for path in ["old/a.po", "old/a.bak"] { volume.link("eu/a.po", path) }
  volume.regroup()
  expect volume.search_tree("/", "ireki", SearchOptions { name_ending: ".po" })
    == just([hit("/eu/a.po", 1, "ireki", 0, 5), hit("/old/a.po", 1, "ireki", 0, 5)])

  volume.write_at(volume.open("eu/a.po"), 0, "gorde")
  expect volume.search_tree("old", "ireki") == just([])
  expect volume.search_tree("old", "gorde")
    == just([hit("/old/a.bak", 1, "gorde", 0, 5), hit("/old/a.po", 1, "gorde", 0, 5)])

  for path in ["eu/a.po", "old/a.po", "old/a.bak"] { volume.remove(path) }
  expect volume.search_tree("/", "gorde") == just([])
}

test "a file that can't be read whole is skipped, and its sound part gives no hits" {
  var volume = new_volume(folders: ["eu"])
  for path in ["eu/a.po", "eu/c.po"] { volume.write_file(path, "gorde\n") }
  volume.write_file("eu/b.txt", "gorde\n" + "z".repeat(40_000))
  location = volume.locate("eu/b.txt")
  last = volume.tree.with_record(location, record => record.contents.pieces[1])
  end = last.address + last.stored - 1
  disk = volume.unmount()
  is_zeroed = each(true, false)
  var worn = mount(
    if is_zeroed {
      FaultyDisk { disk: zeroed(disk, end) }
    } else {
      FaultyDisk { disk, bad_blocks: [end / block_size] }
    }
  )

  sound = just([hit("/eu/a.po", 1, "gorde", 0, 5), hit("/eu/c.po", 1, "gorde", 0, 5)])
  expect worn.search_tree("eu", "gorde") == Findings { ..sound, skipped: ["/eu/b.txt"] }
  expect worn.search_tree("eu", "gorde", SearchOptions { limit: 1 })
    == Findings { hits: sound.hits[..1], total: 2, skipped: ["/eu/b.txt"] }
  expect worn.search_tree("eu", "gorde", SearchOptions { name_ending: ".po" }) == sound
  if is_zeroed {
    expect worn.search("eu", "gorde") fails :damaged
  } else {
    expect worn.search("eu", "gorde") fails :device_failed(_)
  }
}

test "a folder whose listing is damaged is skipped and left so, and its subfolders are searched" {
  folders = ["a", "a/sub", "b"]
  var volume = new_volume(128, folders)
  for folder in folders {
    for number in 0..200 { volume.write_file("{folder}/{number}.po", "gorde\n") }
  }

  volume.regroup()
  damage_listing(edit volume, "a")
  all = volume.search_tree("/", "gorde")
  expect all.total == 400 and all.skipped == ["/a"]
  for start in ["/a/sub/", "/b/"] {
    expect all.hits.count(found => found.path.starts_with(start)) == 200
  }

  expect volume.search_tree("a", "gorde") == Findings { ..all, hits: all.hits[..200], total: 200 }
  expect volume.list("a") fails :damaged
  expect volume.unmount().traffic.writes == 0
}

test "a folder whose listing is damaged is skipped whatever the name ending" {
  var volume = new_volume(256, ["eu"])
  volume.write_file("eu/a.txt", "gorde aldaketak")
  volume.regroup()
  address = file_address(edit volume, "eu/a.txt")
  volume = mount(zeroed(volume.unmount(), address, group_size))
  expect volume.search_tree("/", "gorde", SearchOptions { name_ending: ".po" })
    == Findings { total: 0, skipped: ["/eu"] }
}

test "a linked file is searched from its folder's copy or from the original, whichever is sound" {
  var volume = new_volume(folders: ["eu", "old"])
  volume.write_file("eu/a.po", "gorde\n")
  volume.link("eu/a.po", "old/a.po")
  volume.regroup()
  lost = linked_addresses(edit volume, "eu/a.po")[each(0, 1)]
  volume = mount(flipped(volume.device(), [lost]))  // The rest of its block has the listing.
  expect volume.search_tree("old", "gorde") == just([hit("/old/a.po", 1, "gorde", 0, 5)])
}

test "a tree takes very few requests, in whatever order its folders were made" {
  set_time_limit(120s)
  var volume = new_volume(2048, ["eu"])
  made = List.filled_by(300, k => "eu/p{37 * k % 300}")
  for k, folder in made {
    volume.make_folder(folder)
    for number in 0..30 {
      volume.write_file("{folder}/{number}.po", text(550, 30 * k + number))
    }
  }

  volume.regroup()
  volume = mount(volume.unmount())
  for (folders, reads) in [(made, 6), (made.sorted(), 61)] {
    expect reads == cold_reads(edit volume, (edit cold) => {
      for folder in folders { expect cold.search(folder, "mezua").size == 30 }
    })
  }

  for (folder, count) in [("eu", 9000), ("eu/p7", 30)] {
    expect 1 == cold_reads(edit volume, (edit cold) => {
      expect cold.search_tree(folder, "mezua").hits.count(found => found.line_number == 2) == count
    })
  }
}

test "a tree that's larger than the cache is read a cacheful at a time, and only once" {
  var volume = new_volume(400)
  for k in 0..64 {
    volume.make_folder("{37 * k % 64}")
    volume.write_file("{37 * k % 64}/a.po", text(32_000, k))
  }

  forgo_codebook(edit volume)
  volume.regroup()
  remount(edit volume, Options { cache_groups: 16 })
  before = volume.device().traffic
  expect volume.search_tree("/", "ez dago") == just([])
  traffic = volume.device().traffic.since(before)
  expect traffic.reads == 64 / 16 and traffic.blocks_read <= 64 * group_blocks
}

test "a listed folder takes one request whatever the ending, and searching it again takes none" {
  var volume = new_volume(256, ["eu"])
  for number in 0..3000 { volume.write_file("eu/{number}.po", text(500, number)) }
  forgo_codebook(edit volume)
  volume.regroup()
  reads = cold_reads(edit volume, (edit cold) => {
    expect cold.list("eu").size == 3000
    for name_ending in ["500.po", ""] {
      expect cold.search_tree("eu", "\"1500. mezua", SearchOptions { name_ending }).total == 11
    }
  })

  expect reads == 1 + 1
}

// Makes the trees l0, l1 and so on, whose folders are made and filled in turns.
fn trees_in_turns(
  trees: Size,
  folders: Size,
  fill: fn(edit TestVolume, Str) fails Error,
) -> TestVolume {
  var volume = new_volume(2048)
  for language in 0..trees { volume.make_folder("l{language}") }
  for project in 0..folders {
    for language in 0..trees {
      volume.make_folder("l{language}/p{project}")
      fill(edit volume, "l{language}/p{project}")
    }
  }

  volume
}

// Regroups, and searches l1 on a fresh mount.
fn cold_search(edit volume: TestVolume, phrase: Str) -> (Findings, Traffic) {
  volume.regroup()
  remount(edit volume)
  before = volume.device().traffic
  found = volume.search_tree("l1", phrase)
  (found, volume.device().traffic.since(before))
}

test "a tree that's spread among others is read without them" {
  set_time_limit(120s)
  var volume = trees_in_turns(24, 20, (edit filling, folder) => {
    for number in 0..30 {
      filling.write_file("{folder}/{number}.po", text(550, number))
    }
  })

  expected = volume.search_tree("l1", "mezua")
  (found, traffic) = cold_search(edit volume, "mezua")
  expect found == expected and found.hits.count(line => line.line_number == 2) == 20 * 30
  expect traffic.reads <= 20 and traffic.blocks_read * block_size < 1 << 20
}

// In microseconds, on the month's disk.
fn disk_time(requests: Int, blocks: Int) -> Int { requests * 10_000 + blocks * 20 }

test "however a tree is spread, it takes no longer than a request for each stretch of it would" {
  set_time_limit(120s)
  (trees, size) = (each(2, 7, 8, 9, 12), each(550, 100_000))
  var volume = trees_in_turns(trees, 12, (edit filling, folder) => {
    filling.write_file("{folder}/a.po", "gorde\n".pad_end(size))
  })

  forgo_codebook(edit volume)
  (found, traffic) = cold_search(edit volume, "gorde")

  // A large file's whole groups are apart from its folder.
  separately = 12 * if size == 550 { disk_time(1, 2) } else { disk_time(2, 3 * 64 + 4) }
  expect found.total == 12 and disk_time(traffic.reads, traffic.blocks_read) <= separately
  if size == 550 {
    expect traffic.reads == if trees <= 7 { 1 } else { 12 }
  }
}
