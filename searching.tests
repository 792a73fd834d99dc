import ./helpers { TestVolume, damage_listing, new_volume, remount, zeroed }
import ./src/faults { FaultyDisk }

const in_any_case = SearchOptions { any_case: true }

fn hit(path: Str, line_number: Size, line: [u8], start: Size, end: Size) -> Hit {
  Hit { path, line_number, line, start, end }
}

// The answer that has these hits and no others.
fn just(hits: [Hit]) -> Findings { Findings { hits, total: hits.size } }

fn volume_with_projects() -> TestVolume {
  var volume = new_volume(folders: ["eu", "eu/gtk", "es"])
  volume.write_file("eu/a.po", "Gorde\r\n\nez gorde, gorde gabe")
  volume.write_file("eu/gtk/b.po", "GORDE\n")
  for path in ["eu/gtk.po", "es/c.po"] { volume.write_file(path, "gorde\n") }
  volume.write_file("eu/z.txt", "gordeta\n")
  volume.write_file("eu/empty.po", "")
  volume
}

test "each matching line in a tree is a hit, in the order of the whole paths" {
  var volume = volume_with_projects()
  var hits: List<Hit> = [
    hit("/eu/a.po", 3, "ez gorde, gorde gabe", 3, 8),
    hit("/eu/gtk.po", 1, "gorde", 0, 5),
    hit("/eu/z.txt", 1, "gordeta", 0, 5),
  ]

  expect volume.search_tree("eu//", "gorde") == just(hits)
  hits.insert(2, hit("/eu/gtk/b.po", 1, "GORDE", 0, 5))
  hits.insert(0, hit("/eu/a.po", 1, "Gorde", 0, 5))
  expect volume.search_tree("eu//", "gorde", in_any_case) == just(hits)
}

test "the choices combine, and the total doesn't depend on the limit" {
  var volume = volume_with_projects()
  limit = each(2, 0)
  options = SearchOptions { any_case: true, name_ending: ".po", limit }
  hits = [hit("/es/c.po", 1, "gorde", 0, 5), hit("/eu/a.po", 1, "Gorde", 0, 5)]
  expect volume.search_tree("/", "gorde", options) == Findings { hits: hits[..limit], total: 5 }
}

test "a bad phrase is refused, but a bad path or a stopped volume comes first" {
  var volume = volume_with_projects()
  bad = each("", "a\nb", "a\r")
  expect volume.search_tree("eu", bad) fails :invalid_phrase
  expect volume.search_tree("fr", bad) fails :not_found
  expect volume.search_tree("eu/a.po", bad) fails :not_a_folder
  expect volume.search_tree("eu/..", bad) fails :invalid_path

  var stopped = mount(FaultyDisk { disk: volume.unmount(), steps_left: 0 })
  stopped.make_folder("fr")
  expect stopped.sync() fails :device_failed(_)
  expect stopped.search_tree("eu", bad) fails :stopped
}

test "any case keeps accents, counts the stored bytes, and passes bytes that aren't UTF-8" {
  var volume = new_volume()
  mixed = concat(["Iru", [u8(0xf1)], "a iruña"])
  volume.write_file("a.po", concat(["IRUÑA\nIruna\nẞ Iruña\n", mixed, "\n"]))
  expect volume.search_tree("/", "iruña", in_any_case) == just([
    hit("/a.po", 1, "IRUÑA", 0, 6),
    hit("/a.po", 3, "ẞ Iruña", 4, 10),
    hit("/a.po", 4, mixed, 6, 12),
  ])

  expect volume.search_tree("/", "ß", in_any_case) == just([hit("/a.po", 3, "ẞ Iruña", 0, 3)])
}

test "a line, and a character of its match, can span pieces" {
  var volume = new_volume()
  long = "y".repeat(12_764) + "IRUÑA" + "y".repeat(100_000)
  volume.write_file("big.po", "x\n".repeat(10_000) + long + "\niruña")
  expected =
    just([hit("/big.po", 10_001, long, 12_764, 12_770), hit("/big.po", 10_002, "iruña", 0, 6)])

  expect volume.search_tree("/", "iruña", in_any_case) == expected
  volume.regroup()
  expect volume.search_tree("/", "iruña", in_any_case) == expected
  remount(edit volume, Options { cache_groups: 1 })
  expect volume.search_tree("/", "iruña", in_any_case) == expected
}

test "a linked file gives hits under each of its names, and unsynced changes count" {
  var volume = new_volume(folders: ["eu", "old"])
  volume.write_file("eu/a.po", "ireki\n")
  for path in ["old/a.po", "old/a.bak"] { volume.link("eu/a.po", path) }
  volume.regroup()
  expect volume.search_tree("/", "ireki", SearchOptions { name_ending: ".po" })
    == just([hit("/eu/a.po", 1, "ireki", 0, 5), hit("/old/a.po", 1, "ireki", 0, 5)])

  volume.write_at(volume.open("eu/a.po"), 0, "gorde")
  expect volume.search_tree("old", "ireki") == just([])
  expect volume.search_tree("old", "gorde")
    == just([hit("/old/a.bak", 1, "gorde", 0, 5), hit("/old/a.po", 1, "gorde", 0, 5)])

  for path in ["eu/a.po", "old/a.po", "old/a.bak"] { volume.remove(path) }
  expect volume.search_tree("/", "gorde") == just([])
}
