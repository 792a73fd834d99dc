// Reading, writing and removing whole files.

part of folderfs

// Makes a file, or replaces the contents of the one that's there.
pub fn Volume.write_file(edit self, path: Str, bytes: [u8]) fails Error {
  place = @find_place(path) else fail Error.is_a_folder
  pieces = piece_count(bytes.size)
  match @kind_at(place) {
    some(:folder) => fail Error.is_a_folder
    some(:file) => @make_room(pieces)
    none => {
      @make_room(pieces, name_weight(place.name))
      @tree.add_file(place)
    }
  }

  @overwrite(@tree.locate(place), bytes)
}

// The caller has made room. It reads nothing, so it only fails if the volume stops.
fn Volume.overwrite(edit self, location: Location, bytes: [u8]) {
  claim if fails { @store.cache.is_stopped }

  home = @tree.home(location)
  @tree.edit_contents(location, (edit stored) => {
    @store.truncate(edit stored, 0)
    @store.write(edit stored, home, 0, bytes)
  })
}

pub fn Volume.read_file(edit self, path: Str) -> List<u8> fails Error {
  location = @locate(path)
  @tree.with_record(location, record => @store.read_all(record.contents))
}

// How a file is stored. `groups` has the number of the group that holds each of its pieces.
pub data Details { size: Size, name_count: Size, is_embedded: Bool, groups: List<Size> }

pub fn Volume.details(edit self, path: Str) -> Details fails Error {
  claim if succeeds and @has_read_well { result.is_embedded == (result.name_count == 1) }

  location = @locate(path)
  stored = @tree.with_record(location, record => record.contents)
  Details {
    size: stored.size(),
    name_count: @tree.name_count(location),
    is_embedded: location is :embedded(_),
    groups: stored.pieces.map(piece => piece.group()),
  }
}

// Removes one of a file's names. The file goes with its last.
pub fn Volume.remove(edit self, path: Str) fails Error { @remove_name(@find_file(path)) }

fn Volume.remove_name(edit self, place: Place) {
  claim @keeps_handles(old self)

  if @tree.only_other_name(place) is some(other) { @load_listing(other.folder) }
  @rescue(@tree.locate(place))
  if @tree.remove_name(place) is some(unused) { @store.release(unused) }
}

fn Volume.locate(edit self, path: Str) -> Location {
  place = @find_file(path)
  @tree.locate(place)
}

fn Volume.find_file(edit self, path: Str) -> Place {
  place = @find_place(path) else fail Error.is_a_folder
  match @kind_at(place) {
    some(:file) => place
    some(:folder) => fail Error.is_a_folder
    none => fail Error.not_found
  }
}
