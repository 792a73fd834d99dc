// Runs each call at a large size, checks its answer and its read requests, and prints its time.

import folderfs { Error, SearchOptions, SimulatedDisk, Volume }
import random

type Disk = Volume<SimulatedDisk>

const in_any_case = SearchOptions { any_case: true }

fn main() {
  var volume = folderfs.format(SimulatedDisk.new(400 << 20))
  one_folder(edit volume, 5000, max_reads: 1)
  volume = folderfs.format(volume.abandon())
  one_folder(edit volume, 100_000, max_reads: 1)
  volume = folderfs.format(volume.abandon())
  many_folders(edit volume, 2000)
  volume = folderfs.format(volume.abandon())
  large_file(edit volume, 64 << 20)
  volume = folderfs.format(volume.abandon())
  deep_tree(edit volume, 2000, lines: 10_000)
  volume = folderfs.format(SimulatedDisk.new(64 << 20))
  full_disk(edit volume, 9599)
  volume = folderfs.format(volume.abandon())
  full_disk(edit volume, 700)
  volume = folderfs.format(volume.abandon())
  damaged_folder(edit volume, 50_000)
  volume = folderfs.format(SimulatedDisk.new(256 << 20))
  many_copies(edit volume, 100_000)
}

fn message(number: Int) -> Text { "msgid \"Message {number}\"\nmsgstr \"{number}. mezua\"\n" }

fn one_folder(edit volume: Disk, count: Int, max_reads: Int) {
  Console.print("{count} files in one folder")
  volume.make_folder("eu")
  volume.make_folder("drafts")
  _ = measure(edit volume, "write", (edit cold) => {
    for number in 0..count { cold.write_file("drafts/{number}.po", message(number)) }
  })

  _ = measure(edit volume, "move", (edit cold) => {
    for number in 0..count { cold.rename("drafts/{number}.po", "eu/{number}.po") }
  })

  _ = measure(edit volume, "regroup", (edit cold) => cold.regroup())

  list_reads = measure(edit volume, "list", (edit cold) => verify(cold.list("eu").size == count))
  search_reads = measure(edit volume, "search", (edit cold) => {
    verify(cold.search("eu", "999. mezua").size == count / 1000)
  })

  tree_reads = measure(edit volume, "search tree", (edit cold) => {
    verify(cold.search_tree("eu", "MEZUA", in_any_case).hits.size == count)
  })

  verify(list_reads == 1 and search_reads <= max_reads and tree_reads <= max_reads)

  _ = measure(edit volume, "read each", (edit cold) => {
    for number in 0..count { verify(cold.read_file("eu/{number}.po") == message(number)) }
  })

  replace_reads = measure(edit volume, "replace", (edit cold) => {
    verify(cold.replace_in_folder("eu", "mezua", "oharra").size == count)
  })

  verify(replace_reads <= max_reads and volume.search("eu", ". oharra\"").size == count)

  _ = measure(edit volume, "link", (edit cold) => {
    for number in 0..count { cold.link("eu/{number}.po", "drafts/{number}.po") }
  })

  _ = measure(edit volume, "replace back", (edit cold) => {
    verify(cold.replace_in_folder("drafts", "oharra", "mezua").size == count)
  })

  for number in 0..count {
    verify(volume.read_file("eu/{number}.po") == message(number))
  }

  _ = measure(edit volume, "remove", (edit cold) => {
    for folder in ["eu", "drafts"] {
      for number in 0..count { cold.remove("{folder}/{number}.po") }
      cold.remove_folder(folder)
    }
  })
}

fn many_folders(edit volume: Disk, count: Int) {
  Console.print("{count} folders of 70 files, written in turns")
  _ = measure(edit volume, "write", (edit cold) => {
    for folder in 0..count { cold.make_folder("{folder}") }
    for number in 0..70 {
      for folder in 0..count { cold.write_file("{folder}/{number}.po", message(number)) }
    }
  })

  _ = measure(edit volume, "regroup", (edit cold) => cold.regroup())
  reads = measure(edit volume, "search each", (edit cold) => {
    for folder in 0..count { verify(cold.search("{folder}", "69. mezua") == ["69.po"]) }
  })

  tree_reads = measure(edit volume, "search tree", (edit cold) => {
    verify(cold.search_tree("/", "69. mezua").hits.size == count)
  })

  verify(reads <= count / 50 and tree_reads <= 10)
}

fn large_file(edit volume: Disk, size: Size) {
  Console.print("One file of {size >> 20} MiB")
  page = List.filled(4096, u8('a'))
  volume.write_file("corpus", "")
  _ = measure(edit volume, "append", (edit cold) => {
    corpus = cold.open("corpus")
    for offset in 0..size by page.size { cold.write_at(corpus, offset, page) }
    cold.write_at(corpus, size - 5, "kaixo")
  })

  reads = measure(edit volume, "search", (edit cold) => verify(cold.search("/", "kaixo").size == 1))
  tree_reads = measure(edit volume, "search tree", (edit cold) => {
    verify(cold.search_tree("/", "KAIXO", in_any_case).hits is [hit] and hit.end == size)
  })

  verify(max(reads, tree_reads) <= 1 + size / (8 << 20))

  _ = measure(edit volume, "replace", (edit cold) => {
    verify(cold.replace_in_folder("/", "a", "ñ") == ["corpus"])
  })

  verify(volume.read_at(volume.open("corpus"), 2 * (size - 6), 100) == "ñkñixo")
}

fn deep_tree(edit volume: Disk, depth: Int, lines: Int) {
  Console.print("{depth} nested folders, each with {lines} matching lines")
  var path = ""
  for _ in 0..depth {
    path.add("/a")
    volume.make_folder(path)
    volume.write_file("{path}/b.po", "Ñ\n".repeat(lines))
  }

  // The first hits are in the file that's read last.
  _ = measure(edit volume, "search tree", (edit cold) => {
    found = cold.search_tree("/", "ñ", SearchOptions { any_case: true, limit: 10 })
    verify(found.total == depth * lines and found.hits.size == 10)
    verify(found.hits.all(hit => hit.path == "{path}/b.po" and hit.line_number <= 10))
  })
}

fn full_disk(edit volume: Disk, size: Size) {
  Console.print("A full disk of {size}-byte files, moved to 9 folders")
  for folder in 0..9 { volume.make_folder("{folder}") }
  volume.write_file("spare", List.filled((4 + 9) * folderfs.group_size, u8(0)))
  var count = 0, bytes = List.filled(size, u8('a'))
  loop {
    volume.write_file("0/{count}", bytes) catch :no_space { break }
    count += 1
  }

  volume.remove("spare")
  for number in 0..count { volume.rename("0/{number}", "{number % 9}/{number}") }
  _ = measure(edit volume, "regroup", (edit cold) => cold.regroup())
  verify(List.filled_by(9, folder => volume.search("{folder}", bytes).size).sum() == count)
}

fn damaged_folder(edit volume: Disk, count: Int) {
  Console.print("{count} files in a damaged folder, of which a tenth are linked")
  for folder in ["eu", "es"] { volume.make_folder(folder) }
  for number in 0..count { volume.write_file("eu/{number}.po", message(number)) }
  for number in 0..count by 10 { volume.link("eu/{number}.po", "es/{number}") }
  volume.sync()
  var image = copy volume.device().image
  image[image.find_bytes("12345.po") else panic("the listing was saved")] = 0
  volume = folderfs.mount(SimulatedDisk.of_image(image))
  _ = measure(edit volume, "discard", (edit cold) => cold.discard_listing("eu"))
  _ = measure(edit volume, "regroup", (edit cold) => cold.regroup())
  verify(volume.list("eu").is_empty() and volume.search("es", "0. mezua").size == count / 10)
}

fn noise(number: Int) -> List<u8> {
  var rng = random.new(u64(number))
  rng.bytes(300)
}

fn many_copies(edit volume: Disk, count: Int) {
  Console.print("{count} files with a copy each, of which half have lost their originals")
  for folder in ["review", "eu"] { volume.make_folder(folder) }
  for number in 0..count {
    volume.write_file("eu/{number}", noise(number))
    volume.link("eu/{number}", "review/{number}")
  }

  _ = measure(edit volume, "regroup", (edit cold) => cold.regroup())
  var image = copy volume.device().image
  for group in Set.of(
    List.filled_by(count / 2, number => volume.details("eu/{number}").groups[0])
  ) {
    image.chunk(group, folderfs.group_size).fill(0)
  }

  volume = folderfs.mount(SimulatedDisk.of_image(image))
  _ = measure(edit volume, "remove", (edit cold) => {
    for number in 0..count by 10 { cold.remove("review/{number}") }
  })

  reads = measure(edit volume, "fill", (edit cold) => {
    cold.write_file("large", "")
    large = cold.open("large")
    loop {
      cold.resize(large, cold.size_of(large) + (1 << 20)) catch :no_space { break }
    }

    cold.resize(large, 0)
  })

  verify(reads <= count)
  _ = measure(edit volume, "regroup", (edit cold) => cold.regroup())
  for number in 0..count { verify(volume.read_file("eu/{number}") == noise(number)) }
}

// Does some work on a fresh mount and syncs it. Returns the number of read requests.
fn measure(edit volume: Disk, label: Str, work: fn(edit Disk) fails Error) -> Int {
  spare = folderfs.format(SimulatedDisk.new(1 << 20))
  volume = folderfs.mount(replace(edit volume, spare).unmount())
  before = volume.device().traffic
  start = Clock.monotonic()
  work(edit volume)
  volume.sync()
  elapsed = Clock.monotonic() - start
  traffic = volume.device().traffic.since(before)
  Console.print("  {label.pad_end(12)} {traffic.reads} reads, {traffic.writes} writes, {elapsed}")
  traffic.reads
}

fn verify(holds: Bool) {
  if not holds {
    panic("a call gave the wrong answer, or took too many requests")
  }
}
