// The shared table, which holds the records that have no single name to sit beside.

import ./contents { Piece }
import ./space { FolderId }
import ./listing { Record }
import ./tree { Place }

pub data FolderCopy { folder: FolderId, piece: Piece }

// The names are in the order that they were given.
pub type SharedFile {
  pub record: Record,
  pub readonly names: List<Place>,
  pub copies: List<FolderCopy> = [],
}
  // A file that has exactly one name is never in the table.
  claim @names.size != 1

pub spec fn are_distinct(names: [Place]) -> Bool {
  every j in 0..names.size {
    every i in 0..j { names[i] != names[j] }
  }
}

pub fn SharedFile.new(take record: Record, take names: List<Place>) -> SharedFile {
  require names.size != 1

  SharedFile { record, names }
}

pub fn SharedFile.wants_copy_in(self, folder: FolderId) -> Bool {
  @record.contents.pieces.size == 1 and @names[0].folder != folder
}

pub fn SharedFile.copy_in(self, folder: FolderId) -> Piece? {
  @copies.first_where(each => each.folder == folder)?.piece
}

pub fn SharedFile.add_name(edit self, take place: Place) {
  require not @names.is_empty()
  claim @names == old @names + [place]

  claim if are_distinct(old @names) and not (old @names).has(place) { are_distinct(@names) }

  @names.push(place)
}

pub fn SharedFile.move_name(edit self, source: Place, take target: Place) {
  claim every name in @names { name == target or (old @names).has(name) }
  claim if are_distinct(old @names) {
    every name: Place {
      @names.has(name) == (name == target or (name != source and (old @names).has(name)))
    }
  }

  claim if are_distinct(old @names) and (target == source or not (old @names).has(target)) {
    are_distinct(@names)
  }

  position = @position_of(source)
  @names[position] = target
}

pub type Remainder = still_shared(SharedFile) | last_name(Place, Record)

pub fn SharedFile.without_name(take self, place: Place) -> Remainder {
  // The record comes through unchanged, and leaves the table just when one name is left.
  claim match result {
    :still_shared(file) => file.record == old @record and file.names.size == old @names.size - 1
    :last_name(_, record) => record == old @record and old @names.size == 2
  }

  // The other names all stay, and no new one comes.
  claim if result is :still_shared(file) {
    every name in file.names { (old @names).has(name) }
  }

  claim if are_distinct(old @names) {
    match result {
      :still_shared(file) => are_distinct(file.names) and every name: Place {
        file.names.has(name) == (name != place and (old @names).has(name))
      }
      :last_name(last, _) => last != place
        and every name: Place { (old @names).has(name) == (name == place or name == last) }
    }
  }

  position = @position_of(place)
  var names = take @names
  names.remove(position)
  if names.size == 1 { return :last_name(names[0], take @record) }
  :still_shared(SharedFile { record: take @record, names, copies: take @copies })
}

fn SharedFile.position_of(self, place: Place) -> Int {
  @names.find(place) else panic("the table has every name that refers to it")
}
