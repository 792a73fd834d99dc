import ./helpers { names_in, new_volume, remount }

test "a disk that's too small isn't formatted, and a blank one isn't mounted" {
  disk = SimulatedDisk.new(each(0, 511, group_size, 14 * group_size))
  expect format(disk) fails :no_space
  expect mount(disk) fails :not_formatted
}

test "formatting replaces an older volume" {
  var volume = format(new_volume(folders: ["zaharra"]).unmount())
  remount(edit volume)
  expect names_in(edit volume, "/") == ""
}

test "abandoning a volume loses just what wasn't synced" {
  var volume = new_volume(folders: ["bat"])
  volume.sync()
  volume.make_folder("bi")
  volume = mount(volume.abandon())
  expect names_in(edit volume, "/") == "bat"
}

test "mounting takes two reads, and a sync with no changes writes nothing" {
  disk = new_volume(folders: ["eu"]).unmount()
  traffic = mount(disk).unmount().traffic.since(disk.traffic)
  expect traffic.reads == 2 and traffic.writes == 0
}
