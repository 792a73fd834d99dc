// A linked file's data is with its oldest name, so a search of another of its folders would take a
// request just for it. Regrouping gives each of those folders a copy, if the file is one piece.
// Scans, searches and replacements read their folder's copy, and a rescue may read any of them.
//
// Any change to the file or to one of its names drops them all. So the caller of such a change
// first makes sure that the original is as sound as any of them.

part of tree

pub fn Tree.drop_copies(edit self, id: FileId) {
  claim @follows(old self)
  claim has_same_rows(@shared, old @shared)
  claim if @shared.get(id) is some(file) { file.copies.is_empty() }

  edit file = @shared.get(id) else return
  if file.copies.is_empty() { return }
  for each in file.copies.take() { @stale_pieces.push(each.piece) }
  @note_shared_edit(id)
}

// For a change to a shared file or to its names. Each of its folders will want a new copy.
fn Tree.outdate_copies(edit self, id: FileId) {
  claim has_same_rows(@shared, old @shared)
  claim if @shared.get(id) is some(file) { file.copies.is_empty() }
  claim every name in names_in(@shared, id) { @to_regroup.has(name.folder) }
  claim every folder: FolderId { @to_regroup.has(folder) or not (old @to_regroup).has(folder) }

  @drop_copies(id)
  file = @shared.get(id) else return
  folders = file.names.map(name => name.folder)
  for done, folder in folders {
    invariant every other: FolderId {
      @to_regroup.has(other) == (folders[..done].has(other) or (old @to_regroup).has(other))
    }

    @mark_to_regroup(folder)
  }
}

// Puts one of a file's copies in place of its original. Regrouping will bring it home.
pub fn Tree.promote_copy(edit self, id: FileId, index: Size) {
  claim if (old self).is_sound() { @is_sound() }
  claim @marks_changes(old self)
  claim record_in(@shared, id)?.contents.pieces == [copies_in(old @shared, id)[index].piece]
  claim every other: Location {
    other == :shared(id) or @record_at(other) == (old self).record_at(other)
  }

  promoted = Contents { pieces: [@shared[id].copies.remove(index).piece] }
  @stale_pieces.extend(@shared[id].record.contents.pieces)
  @edit_pieces(:shared(id), (edit contents) => { contents = promoted })
}

// The files that have copies.
pub fn Tree.copied_files(self) -> List<FileId> {
  @shared.keys().filter(id => not @shared[id].copies.is_empty())
}

// Those of them that have a name in a folder.
pub fn Tree.copied_files_in(self, folder: FolderId) -> List<FileId> {
  @copied_files().filter(id => @shared[id].names.any(name => name.folder == folder))
}

pub fn Tree.all_copies(self) -> List<Piece> {
  var pieces = List<Piece>()
  for _, file in @shared { pieces.extend(file.copies.map(each => each.piece)) }
  pieces
}

// The copies that each folder has or could have. The original stands for one that's missing.
pub fn Tree.wanted_copies(self) -> Map<FolderId, List<Piece>> {
  var wanted = Map<FolderId, List<Piece>>()
  for _, file in @shared {
    copies = Map.of(file.copies, each => (each.folder, each.piece))
    for folder in Set.of(file.names.map(name => name.folder)) {
      if not file.wants_copy_in(folder) { continue }
      wanted.get_or_insert(folder, []).push(copies.get(folder) else file.record.contents.pieces[0])
    }
  }

  wanted
}

// The folders that could have a copy of one of their files, and don't.
pub fn Tree.folders_lacking_copies(self) -> Set<FolderId> {
  var folders = Set<FolderId>()
  for _, file in @shared {
    for name in file.names {
      if file.wants_copy_in(name.folder) and file.copy_in(name.folder) is none {
        folders.add(name.folder)
      }
    }
  }

  folders
}

// Returns the dropped copies and the replaced originals, for the caller to release.
pub fn Tree.take_stale_pieces(edit self) -> Contents { Contents { pieces: @stale_pieces.take() } }

// The part that a shared file has in the folder of one of its later names, if it has any.
fn Tree.copy_part(self, id: FileId, place: Place) -> Part? {
  file = @shared[id]
  if not file.wants_copy_in(place.folder) { return none }
  if file.names.first_where(name => name.folder == place.folder) != place { return none }
  if file.copy_in(place.folder) is some(piece) {
    return Part { location: :shared(id), role: :old_copy, piece }
  }

  Part { location: :shared(id), role: :new_copy, piece: file.record.contents.pieces[0] }
}

fn Tree.set_copy(edit self, id: FileId, folder: FolderId, piece: Piece) {
  edit copies = @shared[id].copies
  copies.retain(each => each.folder != folder)
  copies.push(FolderCopy { folder, piece })
  @note_shared_edit(id)
}
