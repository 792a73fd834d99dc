// What's left of a volume whose listings, journal or codebook are damaged, and how to go on.

import ./folderfs { mount }
import ./helpers { TestVolume, damage_listing, new_volume, text }

fn three_changed_folders() -> TestVolume {
  var volume = new_volume(256, ["a", "b", "c"])
  for folder in ["a", "b", "c"] {
    for number in 0..200 { volume.write_file("{folder}/{number}.po", text(550, number)) }
  }

  volume.regroup()
  volume.write_file("a/new.po", text(550, 200))
  volume.rename("b/1.po", "c/x.po")
  volume
}

test "regrouping does the other folders, and syncs, before it fails for a damaged one" {
  var volume = three_changed_folders()
  damage_listing(edit volume, "a")
  expect volume.regroup() fails :damaged
  expect volume.folders_to_regroup() == ["/a"]

  volume = mount(volume.abandon())
  expect volume.folders_to_regroup() == ["/a"]
  [group] = volume.details("c/x.po").groups else panic("it's one piece")
  for item in volume.list("b") { expect volume.details("b/{item.name}").groups != [group] }
}
