// Reading, writing and removing whole files.

part of folderfs

// Makes a file, or replaces the contents of the one that's there.
pub fn Volume.write_file(edit self, path: Str, bytes: [u8]) fails Error {
  place = @find_place(path) else fail Error.is_a_folder
  pieces = piece_count(bytes.size)
  match @kind_at(place) {
    some(:folder) => fail Error.is_a_folder
    some(:file) => @make_room(pieces)
    none => {
      @make_room(pieces, name_weight(place.name))
      @tree.add_file(place)
    }
  }

  edit stored = @tree.edit_contents(place)
  @store.truncate(edit stored, 0)
  @store.write(edit stored, :folder(place.folder), 0, bytes)
}

pub fn Volume.read_file(edit self, path: Str) -> List<u8> fails Error {
  place = @find_file(path)
  @store.read_all(@tree.record(place).contents)
}

// Removes a file.
pub fn Volume.remove(edit self, path: Str) fails Error { @remove_name(@find_file(path)) }

fn Volume.remove_name(edit self, place: Place) { @store.release(@tree.remove_file(place)) }

fn Volume.find_file(edit self, path: Str) -> Place {
  place = @find_place(path) else fail Error.is_a_folder
  match @kind_at(place) {
    some(:file) => place
    some(:folder) => fail Error.is_a_folder
    none => fail Error.not_found
  }
}
