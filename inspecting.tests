// Tells tests where things are on a volume's disk and how they're stored, and sets up its codebook.

import random { Rng }
import ./folderfs {
  Device, Error, Volume, block_size, folder_id, group_size, load_listing_of, location_of,
  spare_groups_of, store_of, tree_of,
}
import ./helpers { pattern }
import ./src/contents { Piece }
import ./src/geometry { group_blocks }
import ./src/training { train }

// Where the journal's first records are.
pub fn journal_middle<D: Device>(volume: Volume<D>) -> Size? {
  store_of(volume).journal_run.map(run => (run.first + run.count / 2) * group_size)
}

pub fn used_group_count<D: Device>(volume: Volume<D>) -> Size { store_of(volume).space.groups.size }

pub fn any_used_address<D: Device>(volume: Volume<D>, edit rng: Rng) -> Size {
  blocks = store_of(volume).space.groups.keys().flat_map(group => {
    geometry.blocks_of(store_of(volume).space.used_blocks(group))
      .map(at => group * group_blocks + at)
  })

  blocks[rng.below(blocks.size)] * block_size + rng.below(block_size)
}

pub fn compressed_piece_count<D: Device>(edit volume: Volume<D>) -> Int fails Error {
  tree_of(volume).folders.keys().sum(folder => {
    load_listing_of(edit volume, folder)
    tree_of(volume).parts_of(folder).count(each => each.piece.form == :compressed)
  })
}

// Gives a volume a codebook that suits a sample, without waiting for it to have enough files.
pub fn add_codebook<D: Device>(edit volume: Volume<D>, sample: [u8] = pattern(4096)) fails Error {
  if store_of(volume).saved_codebook.pieces.is_empty() and spare_groups_of(volume) >= 2 {
    store_of(edit volume).adopt_codebook(train(sample))
  }
}

// Keeps a volume's files from being compressed, and spares the time that training takes.
pub fn forgo_codebook<D: Device>(edit volume: Volume<D>) {
  groups = store_of(volume).space.group_count
  _ = store_of(edit volume).try_training([], [], groups)
}

// The middle of a folder's saved listing.
pub fn listing_address<D: Device>(edit volume: Volume<D>, path: Str) -> Size fails Error {
  folder = folder_id(edit volume, path)
  piece = tree_of(volume).folders[folder].saved_listing.pieces[0]
  piece.address + piece.stored / 2
}

pub fn file_address<D: Device>(edit volume: Volume<D>, path: Str) -> Size fails Error {
  location = location_of(edit volume, path)
  tree_of(volume).with_record(location, record => record.contents.position())
}

pub const sector_size = 4096

fn sectors_of(pieces: [Piece]) -> Set<Size> {
  var sectors = Set<Size>()
  for piece in pieces {
    for sector in piece.address / sector_size
        ..(piece.address + piece.stored).ceil_div(sector_size) {
      sectors.add(sector * sector_size)
    }
  }

  sectors
}

// The addresses of the sectors that are in use, and hold no catalog, listing or file.
pub fn spare_sectors<D: Device>(edit volume: Volume<D>) -> List<Size> fails Error {
  var needed = store_of(volume).catalog_levels.flat_map(level => level.pieces), used = Set<Size>()
  for id, folder in copy tree_of(volume).folders {
    load_listing_of(edit volume, id)
    needed.extend(folder.saved_listing.pieces)
    for file in tree_of(volume).files_in(id) { needed.extend(file.contents.pieces) }
  }

  for _, file in tree_of(volume).shared { needed.extend(file.record.contents.pieces) }
  for number, group in store_of(volume).space.groups {
    for block in geometry.blocks_of(group.used) {
      used.add((number * group_size + block * block_size) / sector_size * sector_size)
    }
  }

  used.difference(sectors_of(needed)).keys()
}

// The addresses of the sectors that hold some of the codebook, and none of the catalog.
pub fn codebook_sectors<D: Device>(volume: Volume<D>) -> List<Size> {
  catalog = store_of(volume).catalog_levels.flat_map(level => level.pieces)
  copies = store_of(volume).saved_codebook.pieces + store_of(volume).spare_codebook.pieces
  sectors_of(copies).difference(sectors_of(catalog)).keys()
}

pub fn has_spare_codebook<D: Device>(volume: Volume<D>) -> Bool {
  not store_of(volume).spare_codebook.pieces.is_empty()
}

pub fn has_saved_listing<D: Device>(edit volume: Volume<D>, path: Str) -> Bool fails Error {
  folder = folder_id(edit volume, path)
  not tree_of(volume).folders[folder].saved_listing.pieces.is_empty()
}

// Where a linked file of one piece starts, and then where each of its copies does.
pub fn linked_addresses<D: Device>(edit volume: Volume<D>, path: Str) -> List<Size> fails Error {
  :shared(id) = location_of(edit volume, path) else panic("the file has several names")
  file = tree_of(volume).shared[id]
  (file.record.contents.pieces + file.copies.map(each => each.piece)).map(piece => piece.address)
}

// How many pieces of a folder's own files aren't compressed.
pub fn uncompressed_count<D: Device>(edit volume: Volume<D>, path: Str) -> Int fails Error {
  folder = folder_id(edit volume, path)
  load_listing_of(edit volume, folder)
  tree_of(volume)
    .parts_of(folder)
    .count(each => each.role is :own(_) and each.piece.form != :compressed)
}

pub fn expect_gathered<D: Device>(edit volume: Volume<D>, path: Str) fails Error {
  folder = folder_id(edit volume, path)
  load_listing_of(edit volume, folder)
  for each in tree_of(volume).parts_of(folder) {
    expect each.role is not :own(_) or not store_of(volume).is_stray(each.piece, :folder(folder))
  }
}
