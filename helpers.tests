import ./folderfs { Options, SimulatedDisk, Volume, format, group_size, mount }

pub type TestVolume = Volume<SimulatedDisk>

pub fn new_volume(groups: Size = 64, folders: [Str] = []) -> TestVolume {
  var volume = format(SimulatedDisk.new(groups * group_size))
  for path in folders { volume.make_folder(path) }
  volume
}

// Syncs the volume and mounts it again, so that nothing is cached.
pub fn remount(edit volume: TestVolume, options: Options = Options {}) {
  volume.sync()
  volume = mount(copy volume.device(), options)
}

pub fn names_in(edit volume: TestVolume, path: Str) -> Text {
  volume.list(path).map(item => item.name).join(" ")
}
