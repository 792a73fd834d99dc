import random { Rng }
import ./src/faults { FaultyDisk }
import ./src/training { train }
import ./helpers { pattern, message, names_in, new_volume, remount, write_messages }

test "a disk that's too small isn't formatted, and a blank one isn't mounted" {
  disk = SimulatedDisk.new(each(0, 511, group_size, 14 * group_size))
  expect format(disk) fails :no_space
  expect mount(disk) fails :not_formatted
}

test "an image may be made longer, but one that was cut short is refused" {
  var image = copy new_volume(folders: ["eu"]).unmount().image
  expect mount(SimulatedDisk.of_image(image[..2 * group_size])) fails :damaged
  image.grow_to(128 * group_size, 0)
  var volume = mount(SimulatedDisk.of_image(image))
  volume.write_file("eu/handia", List.filled(80 * group_size, u8(1)))
}

test "formatting replaces an older volume" {
  var volume = format(new_volume(folders: ["zaharra"]).unmount())
  remount(edit volume)
  expect names_in(edit volume, "/") == ""
}

test "abandoning a volume loses just what wasn't synced" {
  var volume = new_volume(folders: ["bat"])
  volume.sync()
  volume.make_folder("bi")
  volume = mount(volume.abandon())
  expect names_in(edit volume, "/") == "bat"
}

test "mounting takes two reads, and a sync with no changes writes nothing" {
  disk = new_volume(folders: ["eu"]).unmount()
  traffic = mount(disk).unmount().traffic.since(disk.traffic)
  expect traffic.reads == 2 and traffic.writes == 0
}

test "a small sync takes one request, and lasts without an unmount" {
  var volume = new_volume(64, ["eu", "es"])
  write_messages(edit volume, ["eu"], 100)
  volume.regroup()
  volume.write_file("eu/0.po", "zero")
  volume.sync()
  before = volume.device().traffic
  volume.write_file("eu/1.po", "bat")
  volume.sync()
  volume.rename("eu/2.po", "es/bi.po")
  volume.link("eu/3.po", "es/hiru.po")
  volume.remove("eu/4.po")
  volume.sync()
  volume.sync()
  expect volume.device().traffic.since(before).writes == 2

  volume = mount(if each(true, false) { volume.abandon() } else { volume.unmount() })
  expect volume.read_file("eu/0.po") == "zero" and volume.read_file("eu/1.po") == "bat"
  expect volume.read_file("es/bi.po") == message(2) and volume.details("eu/3.po").name_count == 2
  expect volume.list("eu").size == 98 and volume.folders_to_regroup() == ["/es", "/eu"]
  expect_exact_accounts(edit volume)
}

// Version 2 took a zeroed group, or a zeroed sector with the last records, for the journal's end.
test "a zeroed sector or group never loses a sync unreported" {
  var volume = new_volume(256, ["eu"])
  for number in 0..40 {
    volume.write_file("eu/{number}.po", pattern(300, number))
    volume.sync()
  }

  var image = copy volume.device().image
  size = each(4096, group_size)
  for start in 0..20 * group_size by size {
    kept = copy image[start..start + size]
    image[start..start + size].fill(0)
    {
      var found = mount(SimulatedDisk.of_image(image))
      for number in 0..40 {
        bytes = found.read_file("eu/{number}.po")
        expect bytes == pattern(300, number)
      }
    } catch e {
      expect e == if start == 0 and size == group_size { :not_formatted } else { :damaged }
    }

    image[start..start + size].copy_from(kept)
  }
}

test "damage where the journal was is harmless once the volume has been unmounted" {
  var volume = new_volume()
  volume.write_file("mezua", "kaixo")
  volume.sync()
  middle = journal_middle(volume) else panic("a small sync starts the journal")
  if each(false, true) { volume = mount(volume.abandon()) }
  var image = copy volume.unmount().image
  image[middle - 4096..middle].fill(0)
  volume = mount(SimulatedDisk.of_image(image))
  expect volume.read_file("mezua") == "kaixo"
}

test "an unreadable sector in the unused part of the journal doesn't stop a mount" {
  var volume = new_volume()
  for text in ["bat", "bi", "hiru"] {
    volume.write_file("mezua", text)
    volume.sync()
  }

  middle = journal_middle(volume) else panic("a small sync starts the journal")
  bad_blocks = List.filled_by(8, at => middle / block_size + 40 + at)
  var worn = mount(FaultyDisk { disk: volume.abandon(), bad_blocks })
  expect worn.read_file("mezua") == "hiru"
}

// The power went between a commit's two headers. Only the newer knows of the folder "berria".
fn disk_with_unequal_headers() -> SimulatedDisk {
  disk = new_volume(folders: ["zaharra"]).unmount()
  var volume = mount(disk)
  volume.make_folder("berria")
  var image = copy volume.unmount().image
  image[..block_size].copy_from(disk.image[..block_size])
  SimulatedDisk.of_image(image)
}

const newer_header_block = 32

test "what's synced after a commit was cut short isn't undone by one damaged header" {
  var volume = mount(disk_with_unequal_headers())
  expect names_in(edit volume, "/") == "berria zaharra"
  unmounts = each(false, true)
  if not unmounts { volume.sync() }
  var image = copy (if unmounts { volume.unmount() } else { volume.abandon() }).image
  image[newer_header_block * block_size + 20] ^= 1
  volume = mount(SimulatedDisk.of_image(image))
  expect names_in(edit volume, "/") == "berria zaharra"
}

test "a newer header that was unreadable for one mount doesn't outlive its catalog" {
  worn = FaultyDisk { disk: disk_with_unequal_headers(), bad_blocks: [newer_header_block] }
  var older = mount(worn, Options { cache_groups: 1 })
  older.write_file("izengabea", "")
  nameless = older.open("izengabea")
  older.remove("izengabea")
  older.write_at(nameless, 0, pattern(1))  // This goes beside the catalog.
  older.write_file("handia", pattern(4 * group_size))
  var volume = mount(older.abandon().disk)
  expect names_in(edit volume, "/") == "zaharra"
}

test "the journal gives up its room when a file needs it" {
  var plain = new_volume(), logged = new_volume(), groups = 0
  for text in ["bat", "bi", "hiru"] {
    logged.write_file("mezua", text)
    logged.sync()
  }

  plain.write_file("mezua", "hiru")
  plain.sync()
  expect logged.store.journal_run is not none
  plain.commit()
  while plain.has_room(groups + 1, name_weight("handia")) { groups += 1 }
  logged.write_file("handia", List.filled(groups * group_size, u8(1)))
}

test "a few changes to large listings are saved without rewriting them" {
  folders = ["eu", "es"]
  var volume = new_volume(64, folders)
  write_messages(edit volume, folders, 100)
  remount(edit volume)
  listings = volume.tree.folders.map((_, folder) => folder.saved_listing)
  volume.rename("eu/1.po", "es/bat.po")
  volume.link("eu/2.po", "es/bi.po")
  volume.write_file("es/3.po", "hiru")
  for _ in 0..2 {  // The second time, the changes are carried without their listings being loaded.
    volume.make_folder("aldi baterako")
    volume.remove_folder("aldi baterako")
    remount(edit volume)
  }

  expect volume.tree.folders.map((_, folder) => folder.saved_listing) == listings
  expect volume.kind_of("eu/1.po") is none and volume.read_file("es/bat.po") == message(1)
  expect volume.read_file("es/bi.po") == message(2) and volume.read_file("es/3.po") == "hiru"
  expect_exact_accounts(edit volume)
}

// Expects that no pieces overlap, that each block's count of pieces is right, that groups for
// copies hold nothing else, and that the weight behind the reserve hasn't drifted.
pub fn expect_exact_accounts<D: Device>(edit volume: Volume<D>) fails Error {
  expect_sound_tree(edit volume)
  var pieces = volume.store.catalog_levels.flat_map(level => level.pieces), weight = 0
  for id, folder in copy volume.tree.folders {
    volume.load_listing(id)
    pieces.extend(folder.saved_listing.pieces)
    for piece in folder.saved_listing.pieces {
      expect volume.tree.to_regroup.has(id) or not volume.store.is_stray(piece, :folder(id))
    }

    weight += folder_weight
    for name, _ in folder.subfolders { weight += name_weight(name) }
    for each in volume.tree.listings[id].entries() {
      if each.entry is :embedded(record) { pieces.extend(record.contents.pieces) }
      weight += name_weight(each.name)
    }
  }

  pieces.extend(volume.store.saved_codebook.pieces + volume.store.spare_codebook.pieces)
  if volume.store.journal_run is some(run) {
    for group in run.first..run.first + run.count {
      pieces.push(Piece.of(group * group_size, [u8(0); group_size], :loose))
    }
  }

  pieces.extend(volume.tree.stale_pieces)
  for _, file in volume.tree.shared {
    pieces.extend(file.record.contents.pieces)
    for each in file.copies {
      pieces.push(each.piece)
      expect volume.store.space.groups[each.piece.group()].owner == :folder(each.folder)
      expect file.names.any(name => name.folder == each.folder)
    }
  }

  expect volume.tree.weight() == weight + volume.tree.shared.size * row_weight

  copies = Set.of((volume.tree.all_copies() + volume.tree.stale_pieces).map(piece => piece.address))
  for piece in pieces {
    expect copies.has(piece.address) or not volume.store.space.is_for_copies(piece.group())
  }

  pieces.sort_by_int(piece => piece.address)
  var users = Map<Size, Int>(), recorded = Map<Size, Int>(), end = 0
  for piece in pieces {
    expect piece.address >= end
    end = piece.address + piece.stored
    for block in piece.address / block_size..end.ceil_div(block_size) { users.increment(block) }
  }

  for number, group in volume.store.space.groups {
    for block in geometry.blocks_of(group.used) {
      recorded.increment(number * group_blocks + block)
    }

    for index, block in geometry.blocks_of(group.shared) {
      recorded[number * group_blocks + block] += group.sharers[index]
    }
  }

  expect recorded == users
}

// The proofs take it on trust that what's read from the disk is sound, so it's tested here: no id
// is used twice or is yet to be given out, and the table has just the names that lead to it.
fn expect_sound_tree<D: Device>(edit volume: Volume<D>) fails Error {
  var ids = Set.of(volume.tree.shared.keys()), links = Map<Place, Int>()
  for folder in volume.tree.folders.keys() {
    volume.load_listing(folder)
    for each in volume.tree.listings[folder].entries() {
      match each.entry {
        :embedded(record) => { expect ids.add(record.id) }
        :shared(id) => links[Place { folder, name: each.name }] = Int(id)
      }
    }
  }

  for id, file in volume.tree.shared {
    expect file.record.id == id
    for place in file.names { expect links.swap_remove(place) == Int(id) }
  }

  expect links.is_empty() and ids.all(id => Int(id) < volume.tree.next_id)
}

// Where the journal's first records are.
pub fn journal_middle<D: Device>(volume: Volume<D>) -> Size? {
  volume.store.journal_run.map(run => (run.first + run.count / 2) * group_size)
}

pub fn used_group_count<D: Device>(volume: Volume<D>) -> Size { volume.store.space.groups.size }

pub fn any_used_address<D: Device>(volume: Volume<D>, edit rng: Rng) -> Size {
  blocks = volume.store.space.groups.keys().flat_map(group => {
    geometry.blocks_of(volume.store.space.used_blocks(group)).map(at => group * group_blocks + at)
  })

  blocks[rng.below(blocks.size)] * block_size + rng.below(block_size)
}

pub fn compressed_piece_count<D: Device>(edit volume: Volume<D>) -> Int fails Error {
  volume.tree.folders.keys().sum(folder => {
    volume.load_listing(folder)
    volume.tree.parts_of(folder).count(each => each.piece.form == :compressed)
  })
}

// Gives a volume a codebook that suits a sample, without waiting for it to have enough files.
pub fn add_codebook<D: Device>(edit volume: Volume<D>, sample: [u8] = pattern(4096)) fails Error {
  if volume.store.saved_codebook.pieces.is_empty() and volume.has_room(2, 0) {
    volume.store.adopt_codebook(train(sample))
  }
}

// Keeps a volume's files from being compressed, and spares the time that training takes.
pub fn forgo_codebook<D: Device>(edit volume: Volume<D>) {
  _ = volume.store.try_training([], [], volume.store.space.group_count)
}

// The middle of a folder's saved listing.
pub fn listing_address<D: Device>(edit volume: Volume<D>, path: Str) -> Size fails Error {
  folder = volume.find_folder(path)
  piece = volume.tree.folders[folder].saved_listing.pieces[0]
  piece.address + piece.stored / 2
}

pub fn file_address<D: Device>(edit volume: Volume<D>, path: Str) -> Size fails Error {
  location = volume.locate(path)
  volume.tree.with_record(location, record => record.contents.position())
}

pub const sector_size = 4096

fn sectors_of(pieces: [Piece]) -> Set<Size> {
  var sectors = Set<Size>()
  for piece in pieces {
    for sector in piece.address / sector_size
        ..(piece.address + piece.stored).ceil_div(sector_size) {
      sectors.add(sector * sector_size)
    }
  }

  sectors
}

// The addresses of the sectors that are in use, and hold no catalog, listing or file.
pub fn spare_sectors<D: Device>(edit volume: Volume<D>) -> List<Size> fails Error {
  var needed = volume.store.catalog_levels.flat_map(level => level.pieces), used = Set<Size>()
  for id, folder in copy volume.tree.folders {
    volume.load_listing(id)
    needed.extend(folder.saved_listing.pieces)
    for file in volume.tree.files_in(id) { needed.extend(file.contents.pieces) }
  }

  for _, file in volume.tree.shared { needed.extend(file.record.contents.pieces) }
  for number, group in volume.store.space.groups {
    for block in geometry.blocks_of(group.used) {
      used.add((number * group_size + block * block_size) / sector_size * sector_size)
    }
  }

  used.difference(sectors_of(needed)).keys()
}

// The addresses of the sectors that hold some of the codebook, and none of the catalog.
pub fn codebook_sectors<D: Device>(volume: Volume<D>) -> List<Size> {
  catalog = volume.store.catalog_levels.flat_map(level => level.pieces)
  copies = volume.store.saved_codebook.pieces + volume.store.spare_codebook.pieces
  sectors_of(copies).difference(sectors_of(catalog)).keys()
}

pub fn has_spare_codebook<D: Device>(volume: Volume<D>) -> Bool {
  not volume.store.spare_codebook.pieces.is_empty()
}

pub fn has_saved_listing<D: Device>(edit volume: Volume<D>, path: Str) -> Bool fails Error {
  folder = volume.find_folder(path)
  not volume.tree.folders[folder].saved_listing.pieces.is_empty()
}

// Where a linked file of one piece starts, and then where each of its copies does.
pub fn linked_addresses<D: Device>(edit volume: Volume<D>, path: Str) -> List<Size> fails Error {
  :shared(id) = volume.locate(path) else panic("the file has several names")
  file = volume.tree.shared[id]
  (file.record.contents.pieces + file.copies.map(each => each.piece)).map(piece => piece.address)
}

// How many pieces of a folder's own files aren't compressed.
pub fn uncompressed_count<D: Device>(edit volume: Volume<D>, path: Str) -> Int fails Error {
  folder = volume.find_folder(path)
  volume.load_listing(folder)
  volume.tree.parts_of(folder)
    .count(each => each.role is :own(_) and each.piece.form != :compressed)
}

pub fn expect_gathered<D: Device>(edit volume: Volume<D>, path: Str) fails Error {
  folder = volume.find_folder(path)
  volume.load_listing(folder)
  expect volume.strays_in([folder]).is_empty()
}
