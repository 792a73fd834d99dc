// Follows some translators' files through a search, a review and a regrouping, and counts the
// requests that each search takes.

import folderfs { SimulatedDisk, Volume }

const messages = [
  ("Open file", "Ireki fitxategia"),
  ("Save changes", "Gorde aldaketak"),
  ("Close window", "Itxi leihoa"),
  ("New folder", "Karpeta berria"),
]

fn main() {
  var volume = folderfs.format(SimulatedDisk.new(16 << 20))
  volume.make_folder("eu")
  volume.make_folder("drafts")
  write_messages(edit volume, "eu", 0, 5000)
  write_messages(edit volume, "drafts", 5000, 8000)
  volume.regroup()
  report(volume.device(), "At first")

  draft = volume.open("drafts/5000.po")
  for number in 5000..8000 by 701 { volume.rename("drafts/{number}.po", "eu/{number}.po") }
  volume.sync()
  report(volume.device(), "With five drafts moved in")

  volume.regroup()
  report(volume.device(), "After regrouping")

  volume.link("eu/5000.po", "eu/open.po")
  volume.write_at(draft, volume.size_of(draft), "# Berrikusia\n")
  describe(edit volume, "eu/open.po")
  volume.remove("eu/5000.po")
  describe(edit volume, "eu/open.po")
  Console.print("The draft's handle still reads:")
  Console.print(volume.read_at(draft, 0, 100).utf8_lossy().trim())
  volume.close(draft)
  volume.sync()
}

fn write_messages(edit volume: Volume<SimulatedDisk>, folder: Str, from: Size, to: Size) {
  for number in from..to {
    (english, basque) = messages[number % messages.size]
    volume.write_file("{folder}/{number}.po", "msgid \"{english}\"\nmsgstr \"{basque}\"\n")
  }
}

// Each job gets a fresh mount of a copy of the disk, so that nothing is cached.
fn report(disk: SimulatedDisk, title: Str) {
  var lister = folderfs.mount(disk), searcher = folderfs.mount(disk)
  mounted = lister.device().traffic
  items = lister.list("eu")
  matches = searcher.search("eu", "fitxategia")

  Console.print("{title}:")
  Console.print("  {items.size} files listed with sizes in {requests(lister, mounted)}")
  Console.print("  {matches.size} found by a search in {requests(searcher, mounted)}")
}

fn requests(volume: Volume<SimulatedDisk>, start: folderfs.Traffic) -> Text {
  volume.device().traffic.since(start).reads.with_noun("request", "requests")
}

fn describe(edit volume: Volume<SimulatedDisk>, path: Str) {
  details = volume.details(path)
  place = if details.is_embedded { "beside its name" } else { "in the shared table" }
  Console.print("With {details.name_count.with_noun("name", "names")}, the record is {place}.")
}
