import random
import ./accounts { expect_exact_accounts }
import ./helpers {
  cold_reads, fill, message, new_volume, pattern, remount, until_full, write_messages,
}
import ./inspecting { file_address }
import ./src/faults { flipped }

test "a moved file stays in its old group until regrouping, even after a remount" {
  var volume = new_volume(folders: ["eu", "eu/zirriborroak"])
  write_messages(edit volume, ["eu", "eu/zirriborroak"], 2)
  volume.regroup()
  volume.rename("eu/zirriborroak/1.po", "eu/berria.po")
  remount(edit volume)
  expect volume.details("eu/berria.po").groups == volume.details("eu/zirriborroak/0.po").groups
  expect volume.folders_to_regroup() == ["/eu", "/eu/zirriborroak"]

  volume.regroup_folder("eu")
  expect volume.details("eu/berria.po").groups == volume.details("eu/0.po").groups
  expect volume.folders_to_regroup() == ["/eu/zirriborroak"]
  expect volume.read_file("eu/berria.po") == message(1)
}

test "a shared file is grouped with its oldest remaining name" {
  folders = ["eu", "es", "fr"]
  var volume = new_volume(64, folders)
  write_messages(edit volume, folders, 1)
  volume.write_file("eu/ok", "OK")
  for folder in ["es", "fr"] { volume.link("eu/ok", "{folder}/ok") }
  for oldest in folders {
    volume.regroup()
    expect volume.details("fr/ok").groups == volume.details("{oldest}/0.po").groups
    volume.remove("{oldest}/ok")
  }
}

test "only the tail of a large file is moved" {
  var volume = new_volume(folders: ["eu"])
  write_messages(edit volume, ["eu"], 1)
  volume.write_file("hiztegia", pattern(3 * group_size + 10))
  full_groups = copy volume.details("hiztegia").groups[..3]
  volume.rename("hiztegia", "eu/hiztegia")
  volume.regroup()
  expect volume.details("eu/hiztegia").groups == full_groups + volume.details("eu/0.po").groups
}

test "folders that grew in turns take one request each after regrouping" {
  folders = ["a", "b", "c", "d", "e", "f", "g", "h", "i", "j", "k", "l"]
  var volume = new_volume(160, folders)
  write_messages(edit volume, folders, 200)
  expect cold_reads(edit volume, (edit cold) => { _ = cold.search("c", "mezua") }) == 4
  volume.regroup()
  for folder in folders {
    reads =
      cold_reads(edit volume, (edit cold) => { expect cold.search(folder, "mezua").size == 200 })
    expect reads == 1
  }
}

test "regrouping frees the groups of a folder that was thinned out" {
  var volume = new_volume()
  write_messages(edit volume, ["/"], 640)
  for number in 0..640 {
    if number % 64 != 0 { volume.remove("{number}.po") }
  }

  volume.regroup()
  expect volume.store.space.groups_of(:folder(root)).size == 1
}

test "regrouping that has no room says so, and can be finished later" {
  var volume = new_volume(32, ["es", "eu"])
  count = until_full(number => volume.write_file("{number}", pattern(10_000)))

  // The last file had a group to itself, so there's room for just one of these.
  volume.rename("2", "es/2")
  volume.rename("0", "eu/0")
  expect volume.regroup() fails :no_space
  expect volume.folders_to_regroup() == ["/eu"]
  for number in 3..count { volume.remove("{number}") }
  volume.regroup()
  expect volume.details("eu/0").groups != volume.details("1").groups
}

test "a full disk has room again once most of its files are removed and it's regrouped" {
  var volume = new_volume(folders: ["eu"])
  count = fill(edit volume, "eu", number => pattern(10_000, number))
  volume.sync()
  for number in 0..count {
    if number % 3 != 0 { volume.remove("eu/{number}.po") }
  }

  volume.regroup()
  expect volume.write_file("eu/berria", "kaixo") succeeds
}

test "regrouping a full disk gives other folders at least half the room that removals left" (
  seed: u64,
) {
  var rng = random.new(seed), volume = new_volume(100, ["eu", "es"]), kept = List<Size>()
  size = 200 + rng.below(1000 << rng.below(7))
  count = fill(edit volume, "eu", number => pattern(size, number))
  if rng.below(2) == 0 { volume.sync() }
  kept_in_ten = 1 + rng.below(6)
  for number in 0..count {
    if rng.below(10) < kept_in_ten { kept.push(number) } else { volume.remove("eu/{number}.po") }
  }

  if rng.below(2) == 0 { remount(edit volume) }
  volume.regroup()
  expect 2 * fill(edit volume, "es", number => pattern(size, number)) >= count - kept.size
  remount(edit volume)
  for number in kept {
    expect volume.read_file("eu/{number}.po") == pattern(size, number)
  }

  expect_exact_accounts(edit volume)
}

test "regrouped files share blocks, which are free again once all of those files are gone" {
  var volume = new_volume()
  write_messages(edit volume, ["/"], 400)
  volume.regroup()
  [group] = volume.store.space.groups_of(:folder(root)) else panic("400 messages fit in a group")
  before = volume.store.space.used_blocks(group).count_ones()
  for number in 0..40 { volume.remove("{number}.po") }
  volume.resize(volume.open("40.po"), 5)
  remount(edit volume)
  expect volume.store.space.used_blocks(group).count_ones() == before - 2
  expect volume.read_file("40.po") == "msgid" and volume.read_file("41.po") == message(41)
  expect_exact_accounts(edit volume)
}

test "a few changes to a large folder are added to its end, and the rest stays put" {
  var volume = new_volume(128, ["eu", "es"])
  for number in 0..400 { volume.write_file("eu/{number}.po", pattern(1000, number)) }
  volume.write_file("es/berria.po", "berria")
  volume.regroup()
  before = List.filled_by(400, number => volume.details("eu/{number}.po").groups)
  volume.write_file("eu/0.po", "zero")
  volume.rename("es/berria.po", "eu/berria.po")
  volume.regroup()
  expect every number in 1..400 { volume.details("eu/{number}.po").groups == before[number] }
  expect cold_reads(edit volume, (edit cold) => { expect cold.search("eu", "ero").size == 1 }) == 1
}

test "a large folder is regrouped while a saved row still names a link that's gone" {
  var volume = new_volume(128, ["eu", "es"])
  for number in 0..400 { volume.write_file("eu/{number}.po", pattern(1000, number)) }
  volume.link("eu/0.po", "es/0.po")
  volume.regroup()
  volume.remove("es/0.po")
  volume.regroup()
  expect volume.details("eu/0.po").is_embedded
}

test "regrouping leaves a damaged file where it is, unless it has to move" {
  var volume = new_volume(folders: ["eu", "es"])
  write_messages(edit volume, ["eu"], 20)
  address = file_address(edit volume, "eu/7.po")
  volume = mount(flipped(volume.unmount(), [address]))
  volume.regroup()
  expect volume.read_file("eu/7.po") fails :damaged
  expect volume.read_file("eu/8.po") == message(8)
  volume.rename("eu/7.po", "es/7.po")
  expect volume.regroup() fails :damaged
  expect volume.folders_to_regroup().has("/es")
}

test "many small folders are regrouped in one pass, with those that lie between them" {
  folders = List.filled_by(30, number => "{number}")
  var volume = new_volume(256, folders.map(folder => folder[..]))
  write_messages(edit volume, folders.map(folder => folder[..]), 20)
  volume.regroup()
  for number in 0..30 by 3 {
    volume.rename("{number}/0.po", "{(number + 14) % 30}/berria.po")
  }

  remount(edit volume)
  before = volume.device().traffic
  volume.regroup()

  // The folders are written together, and then the catalog and each header.
  traffic = volume.device().traffic.since(before)
  expect traffic.reads == 1 and traffic.writes == 4
  groups = folders.flat_map(folder => volume.details("{folder}/1.po").groups)
  expect groups == List.filled_by(30, index => groups[0] + index)
}

test "text is compressed once there's enough of it, and can still be cut short and written to" {
  var volume = new_volume(160)
  write_messages(edit volume, ["/"], 32 * 64)
  volume.regroup()
  remount(edit volume)
  expect volume.search("/", "999. mezua") == ["1999.po", "999.po"]
  expect volume.tree.parts_of(root).all(each => each.piece.stored < each.piece.size / 2)
  handle = volume.open("7.po")
  volume.resize(handle, 10)
  expect volume.read_file("7.po") == message(7)[..10]
  volume.write_at(handle, 8, "kaixo")
  expect volume.read_file("7.po") == message(7)[..8] + "kaixo"
  expect_exact_accounts(edit volume)

  // The codebook goes with the last file.
  volume.close(handle)
  for item in volume.list("/") { volume.remove(item.name) }
  remount(edit volume)
  expect volume.store.saved_codebook.pieces.is_empty()
  expect_exact_accounts(edit volume)
}

test "random bytes get no codebook, and another isn't tried until there's much more" {
  var volume = new_volume(160), rng = random.new(1)
  for number in 0..32 * 64 { volume.write_file("{number}", rng.bytes(20)) }
  volume.regroup()
  remount(edit volume)
  expect volume.store.saved_codebook.pieces.is_empty()
  expect not volume.store.wants_codebook(127) and volume.store.wants_codebook(4 * 40)
}
