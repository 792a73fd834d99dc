import random
import ./accounts { expect_exact_accounts }
import ./helpers {
  TestVolume, cold_reads, grow_until_full, message, new_volume, pattern, remount, write_messages,
}
import ./inspecting { linked_addresses }
import ./src/faults { FaultyDisk, flipped }

test "searching thousands of files takes one request, and searching again takes none" {
  var volume = new_volume(128, ["eu"])
  write_messages(edit volume, ["eu"], 3000)
  reads = cold_reads(edit volume, (edit cold) => {
    expect cold.search("eu", "999. mezua") == ["1999.po", "2999.po", "999.po"]
    expect cold.search("eu", "ez dago").is_empty()
  })

  expect reads == 1
}

test "a folder that's larger than the cache is read a cacheful at a time" {
  var volume = new_volume(64, ["eu"]), seen = 0
  write_messages(edit volume, ["eu"], 16 * 64)
  remount(edit volume, Options { cache_groups: 4 })
  before = volume.device().traffic
  volume.scan("eu", (name, bytes) => {
    expect name == "{seen}.po" and bytes == message(seen)
    seen += 1
  })

  expect seen == 16 * 64 and volume.device().traffic.since(before).reads == 1 + 16 / 4
}

test "a scan gives empty and large files whole, and leaves out subfolders" {
  var volume = new_volume(folders: ["azpia"]), found = Map<Text, List<u8>>()
  files = Map.of([0, 5, 2 * group_size + 5], size => ("{size}", pattern(size)))
  for name, bytes in files { volume.write_file(name, bytes) }
  volume.write_file("azpia/ezkutua", "ez")
  volume.scan("/", (name, bytes) => { found[name] = bytes })
  expect found == files
  expect volume.search("/", "").size == 3
}

test "a match can span pieces, but not files" {
  var volume = new_volume()
  volume.write_file("handia", concat([
    pattern(group_size - each(0..=5)),
    "kaixo",
    pattern(group_size),
  ]))
  volume.write_file("bat", "kai")
  volume.write_file("bi", "xo")
  expect volume.search("/", "kaixo") == ["handia"]
}

test "a bad block costs only the file that's in it" {
  var volume = new_volume()
  write_messages(edit volume, ["/"], 100)
  disk = volume.unmount()
  offset = disk.image.find_bytes(message(7)) else panic("it was written")

  var worn = mount(FaultyDisk { disk, bad_blocks: [offset / block_size] })
  expect worn.search("/", "mezua") fails :device_failed("bad block")
  worn.remove("7.po")
  expect worn.search("/", "mezua").size == 99
}

// The file's oldest name is far from its other one.
fn volume_with_link() -> TestVolume {
  var volume = new_volume(128, ["eu", "es"])
  for number in 0..20 { volume.write_file("eu/{number}.po", pattern(30_000, number)) }
  volume.write_file("eu/ok", "ados")
  volume.regroup()
  volume.write_file("handia", pattern(12 * group_size))
  volume.link("eu/ok", "es/ok")
  volume.regroup()
  volume
}

test "a linked file costs the search of its other folder no more requests, and is never stale" {
  var volume = volume_with_link()
  reads = cold_reads(edit volume, (edit cold) => { expect cold.search("es", "ados") == ["ok"] })
  expect reads == 1
  if each(true, false) {
    volume.write_file("eu/ok", "ad")
  } else {
    volume.resize(volume.open("eu/ok"), 2)
  }

  expect volume.search("es", "ados").is_empty() and volume.search("es", "ad") == ["ok"]
  expect_exact_accounts(edit volume)
}

test "a linked file that has changed gets a new copy at the next regrouping" {
  var volume = volume_with_link()
  match each(0..3) {
    0 => volume.write_file("eu/ok", "ados!")
    1 => volume.rename("eu/ok", "eu/ados")
    else => {
      volume.link("eu/ok", "eu/ados")
      volume.remove("eu/ados")
    }
  }

  volume.regroup()
  reads = cold_reads(edit volume, (edit cold) => { expect cold.search("es", "ados") == ["ok"] })
  expect reads == 1
}

test "a write that's refused leaves the copies of linked files alone" {
  var volume = volume_with_link()
  expect volume.resize(volume.open("handia"), 1 << 40) fails :no_space
  expect cold_reads(edit volume, (edit cold) => { expect cold.search("es", "ados") == ["ok"] }) == 1
}

test "copies that gave way to a large file come back once it's gone and the volume is regrouped" {
  var volume = volume_with_link()
  large = volume.open("handia")
  grow_until_full(edit volume, large)
  expect volume.tree.shared.value_at(0).copies.is_empty()
  if each(false, true) { volume.regroup() }
  volume.resize(large, 0)
  volume.regroup()
  expect cold_reads(edit volume, (edit cold) => { expect cold.search("es", "ados") == ["ok"] }) == 1
}

test "a damaged copy of a linked file does no harm" {
  var volume = volume_with_link()
  address = linked_addresses(edit volume, "es/ok")[1]
  volume = mount(flipped(volume.unmount(), [address]))
  expect volume.search("es", "ados") == ["ok"]
}

fn volume_with_small_folders(count: Size) -> TestVolume {
  var volume = new_volume(3 * count + 32)
  for folder in 0..count {
    volume.make_folder("{folder}")
    volume.write_file("{folder}/0.po", message(folder))
  }

  volume.regroup()
  volume
}

test "a sweep through small folders reads more and more of them ahead" {
  var volume = volume_with_small_folders(30)
  reads = cold_reads(edit volume, (edit cold) => {
    for folder in 0..30 {
      expect cold.list("{folder}").size == 1
        and cold.search("{folder}", message(folder)) == ["0.po"]
    }
  })

  expect reads == 3
}

test "reading ahead stays short when it isn't used" {
  var volume = volume_with_small_folders(30)
  remount(edit volume)
  before = volume.device().traffic
  for folder in [24, 18, 12, 6, 0] { expect volume.search("{folder}", "mezua").size == 1 }
  traffic = volume.device().traffic.since(before)
  expect traffic.reads == 5 and traffic.blocks_read == 5 + 4 * trial_credit * group_blocks
}

test "a large folder's files come with its listing only while listed folders get searched" {
  folders = ["a", "b", "c"]
  var volume = new_volume(128, folders), rng = random.new(1)
  for number in 0..30 {
    volume.write_file("{folders[number % 3]}/{number}", rng.bytes(30_000))
  }

  reads = cold_reads(edit volume, (edit cold) => {
    for folder in folders {
      expect cold.list(folder).size == cold.search(folder, "").size
    }
  })

  expect reads == 2 + 1 + 1
  remount(edit volume)
  before = volume.device().traffic
  for folder in folders { _ = volume.list(folder) }
  expect volume.device().traffic.since(before).blocks_read <= 3 * group_blocks
}
