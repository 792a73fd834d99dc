import ./helpers { cold_reads, message, new_volume, pattern, remount, write_messages }

test "a moved file stays in its old group until regrouping, even after a remount" {
  var volume = new_volume(folders: ["eu", "eu/zirriborroak"])
  write_messages(edit volume, ["eu", "eu/zirriborroak"], 2)
  volume.regroup()
  volume.rename("eu/zirriborroak/1.po", "eu/berria.po")
  remount(edit volume)
  expect volume.details("eu/berria.po").groups == volume.details("eu/zirriborroak/0.po").groups
  expect volume.folders_to_regroup() == ["/eu", "/eu/zirriborroak"]

  volume.regroup_folder("eu")
  expect volume.details("eu/berria.po").groups == volume.details("eu/0.po").groups
  expect volume.folders_to_regroup() == ["/eu/zirriborroak"]
  expect volume.read_file("eu/berria.po") == message(1)
}

test "a shared file is grouped with its oldest remaining name" {
  folders = ["eu", "es", "fr"]
  var volume = new_volume(64, folders)
  write_messages(edit volume, folders, 1)
  volume.write_file("eu/ok", "OK")
  for folder in ["es", "fr"] { volume.link("eu/ok", "{folder}/ok") }
  for oldest in folders {
    volume.regroup()
    expect volume.details("fr/ok").groups == volume.details("{oldest}/0.po").groups
    volume.remove("{oldest}/ok")
  }
}

test "only the tail of a large file is moved" {
  var volume = new_volume(folders: ["eu"])
  write_messages(edit volume, ["eu"], 1)
  volume.write_file("hiztegia", pattern(3 * group_size + 10))
  full_groups = copy volume.details("hiztegia").groups[..3]
  volume.rename("hiztegia", "eu/hiztegia")
  volume.regroup()
  expect volume.details("eu/hiztegia").groups == full_groups + volume.details("eu/0.po").groups
}

test "folders that grew in turns take one request each after regrouping" {
  folders = ["a", "b", "c", "d", "e", "f", "g", "h", "i", "j", "k", "l"]
  var volume = new_volume(160, folders)
  write_messages(edit volume, folders, 200)
  expect cold_reads(edit volume, (edit cold) => { _ = cold.search("c", "mezua") }) == 4
  volume.regroup()
  reads = cold_reads(edit volume, (edit cold) => {
    for folder in folders { expect cold.search(folder, "mezua").size == 200 }
  })

  expect reads == folders.size
}

test "regrouping frees the groups of a folder that was thinned out" {
  var volume = new_volume()
  write_messages(edit volume, ["/"], 640)
  for number in 0..640 {
    if number % 64 != 0 { volume.remove("{number}.po") }
  }

  volume.regroup()
  expect volume.store.space.groups_of(:folder(root)).size == 1
}

test "regrouping that has no room says so, and can be finished later" {
  var volume = new_volume(32, ["eu"]), count = 0
  loop {
    volume.write_file("{count}", pattern(10_000)) catch :no_space { break }
    count += 1
  }

  volume.rename("0", "eu/0")
  expect volume.regroup() fails :no_space
  expect volume.folders_to_regroup().has("/eu")
  for number in 2..count { volume.remove("{number}") }
  volume.regroup()
  expect volume.details("eu/0").groups != volume.details("1").groups
}
