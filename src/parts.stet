// A part is a piece that belongs in its folder's groups: any piece of a small file, or the end of a
// large one. Parts are all that regrouping moves.

part of tree

// `index` is the piece's position in its file.
pub data Part { location: Location, index: Size, piece: Piece }

// Returns a folder's parts, in the order that they're on the disk.
pub fn Tree.parts_of(self, folder: FolderId) -> List<Part> {
  var parts = List<Part>()
  for NamedEntry { name, entry } in @listings[folder].entries() {
    match entry {
      :embedded(record) => add_parts(edit parts, :embedded(Place { folder, name }), record.contents)
      :shared(id) => if @shared[id].names[0] == (Place { folder, name }) {
        add_parts(edit parts, :shared(id), @shared[id].record.contents)
      }
    }
  }

  parts.sort_by_int(each => each.piece.address)
  parts
}

fn add_parts(edit parts: List<Part>, location: Location, contents: Contents) {
  for index, piece in contents.pieces {
    if not (contents.is_large() and piece.has_own_group()) {
      parts.push(Part { location, index, piece })
    }
  }
}

pub fn Tree.replace_part(edit self, moved: Part, piece: Piece) {
  @edit_contents(moved.location).pieces[moved.index] = piece
}

// Notes that a file's parts may no longer be where they should be.
fn Tree.regroup_later(edit self, location: Location) {
  if @home(location) is :folder(folder) { @mark_to_regroup(folder) }
}

pub fn Tree.mark_regrouped(edit self, folder: FolderId) {
  if @to_regroup.swap_remove(folder) { @note_other_edit() }
}
