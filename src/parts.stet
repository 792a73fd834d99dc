// A part is a piece that belongs in its folder's groups: any piece of a small file, or the end of a
// large one. Parts are all that regrouping moves.

part of tree

// A file's `own` piece has this position in it. For a `new_copy`, the piece is the one to copy.
pub type Role = own(Size) | old_copy | new_copy

pub data Part { location: Location, role: Role, piece: Piece }

// Returns a folder's parts, in the order that they're on the disk.
pub fn Tree.parts_of(self, folder: FolderId) -> List<Part> {
  var parts = List<Part>()
  for NamedEntry { name, entry } in @listings[folder].entries() {
    match entry {
      :embedded(record) => add_parts(edit parts, :embedded(Place { folder, name }), record.contents)
      :shared(id) => if @shared[id].names[0] == (Place { folder, name }) {
        add_parts(edit parts, :shared(id), @shared[id].record.contents)
      } else if @copy_part(id, Place { folder, name }) is some(each) {
        parts.push(each)
      }
    }
  }

  parts.sort_by_int(each => each.piece.address)
  parts
}

fn add_parts(edit parts: List<Part>, location: Location, contents: Contents) {
  for index, piece in contents.pieces {
    if not (contents.is_large() and piece.has_own_group()) {
      parts.push(Part { location, role: :own(index), piece })
    }
  }
}

pub fn Tree.replace_part(edit self, folder: FolderId, moved: Part, piece: Piece) {
  claim if (old self).is_sound() { @is_sound() }

  match (moved.location, moved.role) {
    (_, :own(index)) =>
      @edit_pieces(moved.location, (edit contents) => { contents.pieces[index] = piece })
    (:shared(id), _) => @set_copy(id, folder, piece)
    (:embedded(_), _) => panic("only a shared file has copies")
  }
}

// Notes that a file's parts may no longer be where they should be.
fn Tree.regroup_later(edit self, location: Location) {
  if @home(location) is :folder(folder) { @mark_to_regroup(folder) }
}

pub fn Tree.mark_regrouped(edit self, folder: FolderId) {
  if @to_regroup.swap_remove(folder) { @note_other_edit() }
}

// The pieces that belong in a folder's groups on account of one of its entries.
fn Tree.pieces_at_home(self, folder: FolderId, entry: Entry) -> [Piece] {
  match entry {
    :embedded(record) => record.contents.pieces
    :shared(id) => if @home(:shared(id)) == :folder(folder) {
      @shared[id].record.contents.pieces
    } else {
      []
    }
  }
}

// Whether a name is its file's only one or its oldest, so that its folder has the file's data.
pub spec fn Tree.is_home_of_file(self, place: Place) -> Bool {
  if entry_at(@listings, place) is some(:shared(id)) {
    names_in(@shared, id).first() == place
  } else {
    true
  }
}

// Whether each file that's at home in a folder is all in that folder's groups, or in groups that
// belong to single pieces.
pub spec fn Tree.is_gathered(self, folder: FolderId, space: Space) -> Bool {
  @listings.has(folder) and every place: Place {
    if place.folder == folder and @is_home_of_file(place) and @record_named(place) is some(record) {
      every piece in record.contents.pieces {
        fills_a_group = piece.form == :loose and piece.stored > group_size - block_size
        space.owner_of(piece.address / group_size)
          == if fills_a_group { Owner.one_piece } else { :folder(folder) }
      }
    }
  }
}

// It doesn't use `parts_of`, so that it would catch a slip there.
pub fn Tree.check_gathered(self, folder: FolderId, space: Space) {
  claim @is_gathered(folder, space)

  is_gathered = @listings[folder].all_entries(entry => {
    @pieces_at_home(folder, entry).all(piece => is_in_place(piece, folder, space))
  })

  if not is_gathered { panic("regrouping left a file in another folder's group") }
}

fn is_in_place(piece: Piece, folder: FolderId, space: Space) -> Bool {
  owner = if piece.has_own_group() { Owner.one_piece } else { :folder(folder) }
  space.groups.get(piece.group())?.owner == owner
}
