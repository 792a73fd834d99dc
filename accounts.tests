// Checks a volume's bookkeeping, by working it out again from the records alone.

import ./folderfs {
  Device, Error, Volume, block_size, group_size, load_listing_of, store_of, tree_of,
}
import ./src/contents { Piece }
import ./src/geometry { group_blocks }
import ./src/tree { Place, folder_weight, name_weight, row_weight }

// Expects that no pieces overlap, that each block's count of pieces is right, that groups for
// copies hold nothing else, and that the weight behind the reserve hasn't drifted.
pub fn expect_exact_accounts<D: Device>(edit volume: Volume<D>) fails Error {
  expect_sound_tree(edit volume)
  var pieces = store_of(volume).catalog_levels.flat_map(level => level.pieces), weight = 0
  for id, folder in copy tree_of(volume).folders {
    load_listing_of(edit volume, id)
    pieces.extend(folder.saved_listing.pieces)
    for piece in folder.saved_listing.pieces {
      expect tree_of(volume).to_regroup.has(id) or not store_of(volume).is_stray(piece, :folder(id))
    }

    weight += folder_weight
    for name, _ in folder.subfolders { weight += name_weight(name) }
    for each in tree_of(volume).listings[id].entries() {
      if each.entry is :embedded(record) { pieces.extend(record.contents.pieces) }
      weight += name_weight(each.name)
    }
  }

  pieces.extend(store_of(volume).saved_codebook.pieces + store_of(volume).spare_codebook.pieces)
  if store_of(volume).journal_run is some(run) {
    for group in run.first..run.first + run.count {
      pieces.push(Piece.of(group * group_size, [u8(0); group_size], :loose))
    }
  }

  pieces.extend(tree_of(volume).stale_pieces)
  for _, file in tree_of(volume).shared {
    pieces.extend(file.record.contents.pieces)
    for each in file.copies {
      pieces.push(each.piece)
      expect store_of(volume).space.groups[each.piece.group()].owner == :folder(each.folder)
      expect file.names.any(name => name.folder == each.folder)
    }
  }

  expect tree_of(volume).weight() == weight + tree_of(volume).shared.size * row_weight

  copies = Set.of(
    (tree_of(volume).all_copies() + tree_of(volume).stale_pieces).map(piece => piece.address)
  )
  for piece in pieces {
    expect copies.has(piece.address) or not store_of(volume).space.is_for_copies(piece.group())
  }

  pieces.sort_by_int(piece => piece.address)
  var users = Map<Size, Int>(), recorded = Map<Size, Int>(), end = 0
  for piece in pieces {
    expect piece.address >= end
    end = piece.address + piece.stored
    for block in piece.address / block_size..end.ceil_div(block_size) { users.increment(block) }
  }

  for number, group in store_of(volume).space.groups {
    for block in geometry.blocks_of(group.used) {
      recorded.increment(number * group_blocks + block)
    }

    for index, block in geometry.blocks_of(group.shared) {
      recorded[number * group_blocks + block] += group.sharers[index]
    }
  }

  expect recorded == users
}

// The proofs take it on trust that what's read from the disk is sound, so it's tested here: no id
// is used twice or is yet to be given out, and the table has just the names that lead to it.
fn expect_sound_tree<D: Device>(edit volume: Volume<D>) fails Error {
  var ids = Set.of(tree_of(volume).shared.keys()), links = Map<Place, Int>()
  for folder in tree_of(volume).folders.keys() {
    load_listing_of(edit volume, folder)
    for each in tree_of(volume).listings[folder].entries() {
      match each.entry {
        :embedded(record) => { expect ids.add(record.id) }
        :shared(id) => links[Place { folder, name: each.name }] = Int(id)
      }
    }
  }

  for id, file in tree_of(volume).shared {
    expect file.record.id == id
    for place in file.names { expect links.swap_remove(place) == Int(id) }
  }

  expect links.is_empty() and ids.all(id => Int(id) < tree_of(volume).next_id)
}
