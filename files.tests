import ./helpers {
  cold_reads, fill, message, names_in, new_volume, pattern, remount, until_full, write_messages,
}

test "a file of any size reads back, before and after a remount" {
  var volume = new_volume()
  volume.write_file("mezua", pattern(each(0, 700, 2 * group_size), 1))
  bytes = pattern(each(0, 1, 512, 513, group_size - 1, group_size, 3 * group_size + 1))
  volume.write_file("mezua", bytes)
  expect volume.read_file("mezua") == bytes
  remount(edit volume)
  expect volume.read_file("mezua") == bytes
  expect volume.list("/") == [Item { name: "mezua", kind: :file, size: bytes.size }]
}

test "files and folders aren't mistaken for each other" {
  var volume = new_volume(folders: ["eu"])
  volume.write_file("eu/bai", "yes")
  remount(edit volume)
  expect volume.remove_folder("eu") fails :not_empty
  expect volume.kind_of("eu") == :folder and volume.kind_of("eu/bai") == :file
  expect volume.kind_of("eu/ez") is none and volume.kind_of("es/no") is none
  expect volume.write_file("eu", "") fails :is_a_folder
  expect volume.remove("eu") fails :is_a_folder
  expect volume.read_file("eu/bai/ez") fails :not_a_folder
  expect volume.remove_folder("eu/bai") fails :not_a_folder
  expect volume.make_folder("eu/bai") fails :already_exists
  volume.remove("eu/bai")
  expect volume.read_file("eu/bai") fails :not_found
}

test "listing thousands of files with their sizes takes one request" {
  var volume = new_volume(128, ["locale", "locale/eu"])
  write_messages(edit volume, ["locale/eu"], 3000)
  reads = cold_reads(edit volume, (edit cold) => {
    items = cold.list("locale/eu")
    expect items.size == 3000
      and items[2] == Item { name: "10.po", kind: :file, size: message(10).size }
  })

  expect reads == 1
}

test "a full disk refuses a write whole, and removals make room again" {
  folders = ["a", "b", "c"]
  var volume = new_volume(32, folders)
  count = until_full(number => {
    volume.write_file("{folders[number % 3]}/{number}", pattern(3000, number))
  })

  expect count > 50 and volume.kind_of("{folders[count % 3]}/{count}") is none
  expect volume.write_file("a/0", pattern(group_size)) fails :no_space
  for number in 0..count {
    volume.sync()
    expect volume.read_file("{folders[number % 3]}/{number}") == pattern(3000, number)
    volume.remove("{folders[number % 3]}/{number}")
  }

  volume.write_file("handia", pattern(8 * group_size))
}

test "a write syncs by itself if it needs the room of a removed file" {
  var volume = new_volume(32)
  volume.write_file("zaharra", pattern(12 * group_size))
  volume.sync()
  volume.remove("zaharra")
  volume.write_file("berria", pattern(12 * group_size))
  expect names_in(edit volume, "/") == "berria"
}

test "on a full disk, a file can be cut short and renamed, but not overwritten" {
  var volume = new_volume(64)
  volume.write_file("a.po", "x".repeat(10_000))
  _ = fill(edit volume, "/", _ => pattern(group_size))
  expect volume.write_file("a.po", "y".repeat(10_000)) fails :no_space
  expect volume.read_file("a.po") == "x".repeat(10_000)
  volume.resize(volume.open("a.po"), 100)
  volume.rename("a.po", "b.po")
  remount(edit volume)
  expect volume.read_file("b.po") == "x".repeat(100)
}
