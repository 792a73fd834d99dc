// The shared table, which holds the records that have no single name to sit beside.

import ./contents { Piece }
import ./space { FolderId }
import ./listing { Record }
import ./tree { Place }

pub data FolderCopy { folder: FolderId, piece: Piece }

// The names are in the order that they were given.
pub type SharedFile {
  pub record: Record,
  pub readonly names: List<Place>,
  pub copies: List<FolderCopy> = [],
}
  // A file that has exactly one name is never in the table.
  claim @names.size != 1

pub fn SharedFile.new(take record: Record, take names: List<Place>) -> SharedFile {
  require names.size != 1

  SharedFile { record, names }
}

pub fn SharedFile.copy_in(self, folder: FolderId) -> Piece? {
  @copies.first_where(each => each.folder == folder)?.piece
}

pub fn SharedFile.add_name(edit self, take place: Place) {
  require not @names.is_empty()

  @names.push(place)
}

pub fn SharedFile.move_name(edit self, source: Place, take target: Place) {
  position = @position_of(source)
  @names[position] = target
}

pub type Remainder = still_shared(SharedFile) | last_name(Place, Record)

pub fn SharedFile.without_name(take self, place: Place) -> Remainder {
  // The record comes through unchanged, and leaves the table just when one name is left.
  claim match result {
    :still_shared(file) => file.record == old @record and file.names.size == old @names.size - 1
    :last_name(_, record) => record == old @record and old @names.size == 2
  }

  position = @position_of(place)
  var names = take @names
  names.remove(position)
  if names.size == 1 { return :last_name(names[0], take @record) }
  :still_shared(SharedFile { record: take @record, names, copies: take @copies })
}

fn SharedFile.position_of(self, place: Place) -> Int {
  @names.find(place) else panic("the table has every name that refers to it")
}
