// Claims that need a device whose writes can be seen.

import ./folderfs { SearchOptions, SimulatedDisk, Volume }

pub fn searching_never_writes(
  edit volume: Volume<SimulatedDisk>,
  path: Str,
  phrase: [u8],
  options: SearchOptions,
) {
  claim volume.device().traffic.writes == (old volume).device().traffic.writes
  claim volume.device().image == (old volume).device().image

  _ = volume.search_tree(path, phrase, options)
}
