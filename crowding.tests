import ./helpers { damage_listing, fill, new_volume, text }
import ./inspecting { file_address, forgo_codebook }
import ./src/faults { zeroed }

test "closing up a full disk's holes passes over a damaged file" {
  var volume = new_volume(128, ["eu"])
  count = fill(edit volume, "eu", number => text(700, number))
  for number in 0..count {
    if number % 3 != 0 { volume.remove("eu/{number}.po") }
  }

  volume.sync()
  last = "eu/{(count - 1) / 3 * 3}.po"
  address = file_address(edit volume, last)
  volume = mount(zeroed(volume.device(), address))
  expect volume.read_file(last) fails :damaged
  volume.regroup()
  expect volume.folders_to_regroup().is_empty()
}

test "folders are brought together around one whose listing is damaged" {
  var volume = new_volume(512)
  for folder in 0..8 { volume.make_folder("f{folder}") }
  for number in 0..2400 {
    volume.write_file("f{number % 8}/{number}.po", text(4096, number))
  }

  if each(false, true) { forgo_codebook(edit volume) }
  damage_listing(edit volume, "f1")
  for folder in [0, 2, 3, 4, 5, 6, 7] { volume.regroup_folder("f{folder}") }
  expect volume.folders_to_regroup() == ["/f1"]
}

test "half of a folder is regrouped into another, on a disk that's nearly full" {
  var volume = new_volume(128, ["a", "b"])
  for number in 0..2400 { volume.write_file("a/{number}.po", text(700, number)) }
  for number in 0..2400 by 2 { volume.rename("a/{number}.po", "b/{number}.po") }
  volume.sync()
  if each(false, true) { volume.regroup_folder("b") }
  volume.regroup()
  expect volume.folders_to_regroup().is_empty()

  volume = mount(volume.abandon())
  for number in 0..2400 {
    expect volume.read_file("{if number % 2 == 0 { "b" } else { "a" }}/{number}.po")
      == text(700, number)
  }

  expect fill(edit volume, "/", number => text(700, number)) >= 400
}

test "a folder that fills a third of the disk is regrouped into another in one pass" {
  var volume = new_volume(256, ["a", "b"])
  for number in 0..640 { volume.write_file("a/{number}.po", text(4096, number)) }
  for number in 0..640 { volume.rename("a/{number}.po", "b/{number}.po") }
  forgo_codebook(edit volume)
  volume.sync()
  before = volume.device().traffic
  volume.regroup()
  expect volume.device().traffic.since(before).blocks_written < 640 * 9
}

// Each group has a larger file and a smaller, so parting them would take half as many again.
test "files that only fit beside another folder's cost no room, and hold up no other folder" {
  var volume = new_volume(120, ["0", "1", "2", "3", "4", "5", "b", "c", "d"])
  for number in 0..60 {
    volume.write_file("{number / 10}/{number}.po", text(17 << 10, number))
    volume.write_file("{number / 10}/moved.po", text(14 << 10, number))
    volume.rename("{number / 10}/moved.po", "b/{number}.po")
  }

  for path in ["c/bat.po", "c/bi.po", "d/hiru.po"] { volume.write_file(path, "kaixo") }
  volume.rename("c/bi.po", "d/bi.po")
  volume.sync()
  var before = mount(copy volume.device())
  room = fill(edit before, "/", number => text(group_size, number))
  expect room > 12
  expect volume.regroup() fails :no_space
  volume = mount(volume.abandon())
  expect volume.folders_to_regroup() == ["/b"]
  expect fill(edit volume, "/", number => text(group_size, number)) >= room - 4
}
