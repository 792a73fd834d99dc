// Finds an old term in a tree of message files, and replaces it in one folder.

import folderfs { SearchOptions, SimulatedDisk }

fn main() {
  var volume = folderfs.format(SimulatedDisk.new(16 << 20))
  volume.make_folder("eu")
  volume.make_folder("eu/gtk")
  for number in 0..5000 { volume.write_file("eu/{number}.po", "{number}. mezua\n") }
  volume.write_file("eu/open.po", "Open file\nIreki artxiboa\n")
  volume.write_file("eu/gtk/menu.po", "Artxiboa\n")
  volume.regroup()

  volume = folderfs.mount(volume.unmount())  // Now nothing is cached.
  before = volume.device().traffic
  found = volume.search_tree("eu", "artxibo", SearchOptions { any_case: true })
  for hit in found.hits {
    Console.print("{hit.path}:{hit.line_number}: {hit.line.utf8_lossy()}")
  }

  for path in found.skipped { Console.print("Couldn't read {path}") }
  Console.print("Read requests: {volume.device().traffic.since(before).reads}")

  names = volume.replace_in_folder("eu", "artxibo", "fitxategi")
  volume.sync()
  Console.print("Changed: {names.join(", ")}")
}
