// A tail is a piece that's small enough to share a group: all of a small file, or the end of a
// large one. Tails are all that regrouping moves.

part of tree

pub data Tail { location: Location, piece: Piece }

// Returns the tails that belong in a folder's groups, in the order that they're on the disk.
pub fn Tree.tails_of(self, folder: FolderId) -> List<Tail> {
  var tails = List<Tail>()
  for file in @files_in(folder) {
    piece = file.contents.pieces.last() else continue
    place = Place { folder, name: file.name }
    location = @locate(place)
    if location is :shared(id) and @shared[id].names[0] != place { continue }
    if piece.extent.count < group_blocks { tails.push(Tail { location, piece }) }
  }

  tails.sort_by_int(tail => tail.piece.extent.first_block())
  tails
}

pub fn Tree.replace_tail(edit self, location: Location, piece: Piece) {
  edit pieces = @edit_contents(location).pieces
  pieces[pieces.size - 1] = piece
}

// Notes that a file's tail may no longer be where it should be.
fn Tree.regroup_later(edit self, location: Location) {
  if @home(location) is :folder(folder) { @mark_to_regroup(folder) }
}

pub fn Tree.mark_regrouped(edit self, folder: FolderId) {
  if @to_regroup.swap_remove(folder) { @note_other_edit() }
}
