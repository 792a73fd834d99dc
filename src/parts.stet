// A part is a piece that belongs in its folder's groups: any piece of a small file, or the end of a
// large one. Parts are all that regrouping moves.

part of tree

// A file's `own` piece has this position in it. For a `new_copy`, the piece is the one to copy.
pub type Role = own(Size) | old_copy | new_copy

pub data Part { location: Location, role: Role, piece: Piece }

// Returns a folder's parts, in the order that they're on the disk.
pub fn Tree.parts_of(self, folder: FolderId) -> List<Part> {
  var parts = List<Part>()
  for NamedEntry { name, entry } in @listings[folder].entries() {
    match entry {
      :embedded(record) => add_parts(edit parts, :embedded(Place { folder, name }), record.contents)
      :shared(id) => if @shared[id].names[0] == (Place { folder, name }) {
        add_parts(edit parts, :shared(id), @shared[id].record.contents)
      } else if @copy_part(id, Place { folder, name }) is some(each) {
        parts.push(each)
      }
    }
  }

  parts.sort_by_int(each => each.piece.address)
  parts
}

fn add_parts(edit parts: List<Part>, location: Location, contents: Contents) {
  for index, piece in contents.pieces {
    if not (contents.is_large() and piece.has_own_group()) {
      parts.push(Part { location, role: :own(index), piece })
    }
  }
}

pub fn Tree.replace_part(edit self, folder: FolderId, moved: Part, piece: Piece) {
  claim if (old self).is_sound() { @is_sound() }

  match (moved.location, moved.role) {
    (_, :own(index)) =>
      @edit_pieces(moved.location, (edit contents) => { contents.pieces[index] = piece })
    (:shared(id), _) => @set_copy(id, folder, piece)
    (:embedded(_), _) => panic("only a shared file has copies")
  }
}

// Notes that a file's parts may no longer be where they should be.
fn Tree.regroup_later(edit self, location: Location) {
  if @home(location) is :folder(folder) { @mark_to_regroup(folder) }
}

pub fn Tree.mark_regrouped(edit self, folder: FolderId) {
  if @to_regroup.swap_remove(folder) { @note_other_edit() }
}
