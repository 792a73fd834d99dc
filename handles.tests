import ./helpers { new_volume, pattern, remount }

test "handles follow a record through a move, a link and back" {
  var volume = new_volume(folders: ["eu", "es"])
  volume.write_file("eu/a", "")
  writer = volume.open("eu/a")
  reader = volume.open("eu/a")

  volume.rename("eu/a", "es/b")
  volume.write_file("eu/a", "beste bat")
  volume.write_at(writer, 0, "ka")
  volume.link("es/b", "eu/c")
  volume.write_at(writer, 2, "ix")
  volume.remove("es/b")
  volume.rename("eu", "euskara")
  volume.write_at(writer, 4, "o")
  volume.close(writer)

  expect volume.read_at(reader, 0, 99) == "kaixo"
  remount(edit volume)
  expect volume.read_file("euskara/c") == "kaixo" and volume.read_file("euskara/a") == "beste bat"
}

test "an open file outlives its last name, and keeps its room until a close or a remount" {
  var volume = new_volume(32)
  large = pattern(12 * group_size)
  volume.write_file("zaharra", large)
  handle = volume.open("zaharra")
  volume.remove("zaharra")
  volume.write_at(handle, large.size, "!")
  expect volume.read_at(handle, 0, large.size + 1) == concat([large, "!"])
  expect volume.write_file("berria", large) fails :no_space

  if each(true, false) { volume.close(handle) } else { remount(edit volume) }
  volume.write_file("berria", large)
}

test "a closed handle stays closed when its file is opened again" {
  var volume = new_volume()
  volume.write_file("a", "kaixo")
  closed = volume.open("a")
  volume.close(closed)
  open = volume.open("a")
  expect volume.write_at(closed, 0, "agur") fails :closed_handle
  expect volume.close(closed) fails :closed_handle
  expect volume.size_of(open) == 5
}

test "a file grows with zeros, and never with what was cut off" {
  var volume = new_volume()
  volume.write_file("a", "isilpekoa")
  handle = volume.open("a")
  volume.resize(handle, 2)
  volume.resize(handle, 3)
  volume.write_at(handle, 4, "!")
  volume.write_at(handle, 9, "")
  expect volume.read_file("a") == ['i', 's', 0, 0, '!']
}

test "the largest offset and size are answered plainly" {
  var volume = new_volume()
  volume.write_file("a", "kaixo")
  handle = volume.open("a")
  expect volume.read_at(handle, 1 << 56, 1 << 56).is_empty()
  expect volume.write_at(handle, 1 << 56, "!") fails :no_space
  expect volume.resize(handle, 1 << 56) fails :no_space
}

test "a handle from before the volume was abandoned reaches no file" {
  var volume = new_volume(256)
  volume.write_file("a.po", "kaixo")
  stale = volume.open("a.po")
  volume = mount(volume.abandon())
  volume.write_file("b.po", "0123456789")
  fresh = volume.open("b.po")

  expect volume.write_at(stale, 0, "agur") fails :closed_handle
  expect volume.read_at(stale, 0, 10) fails :closed_handle
  expect volume.resize(stale, 2) fails :closed_handle
  expect volume.size_of(stale) fails :closed_handle
  expect volume.close(stale) fails :closed_handle
  expect volume.read_file("b.po") == "0123456789"
  volume.write_at(fresh, 10, "!")
  expect volume.read_at(fresh, 0, 99) == "0123456789!"
  volume.close(fresh)
}
