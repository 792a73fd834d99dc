// What can still be known of a folder whose listing can't be read.

part of tree

// Loads a folder's listing from just what the catalog has: its latest changes, and its names in the
// shared table. Its other files are lost.
pub fn Tree.salvage_listing(edit self, folder: FolderId) {
  // A listing that has been read is never given up.
  proved require not @listings.has(folder)
  claim @keeps_handles(old self)

  for id in @shared.keys() {
    for place in @shared[id].names.filter(name => name.folder == folder) {
      @carry(place, :shared(id))
    }
  }

  @load_listing(folder, [])
  @has_lost_files = true
  @mark_unsaved(folder)
  @mark_to_regroup(folder)
  @note_other_edit()
}

// Removes one of a file's two names, though the other's listing can't be loaded. The record is
// embedded among that listing's latest changes, and any handles find it there.
pub fn Tree.leave_to_unread_listing(edit self, place: Place) {
  :shared(id) = @take_entry(place) else panic("a file with two names is in the table")
  file = @shared.swap_remove(id) else panic("a shared entry has a row in the table")
  :last_name(last, record) = file.without_name(place) else panic("the file had two names")
  @note_move(id, :embedded(last))
  @carry(last, :embedded(record))
}

fn Tree.is_carried(self, location: Location) -> Bool {
  location is :embedded(place) and not @listings.has(place.folder)
}

fn Tree.carried_record(self, place: Place) -> edit Record {
  match edit @carried[place.folder][place.name] {
    some(:embedded(record)) => record
    some(:shared(_)) | none => panic("the record has moved since it was located")
  }
}

// Changes a listing that isn't loaded. It takes a commit to save that.
fn Tree.carry(edit self, place: Place, take entry: Entry) {
  edit changes = @carried.get_or_insert(place.folder, Changes())
  if not changes.has(place.name) { @carried_weight += name_weight(place.name) }
  changes[place.name] = entry
  @mark_to_regroup(place.folder)
  @note_other_edit()
}

// Every piece that the tree leads to, apart from those in listings that aren't loaded.
pub fn Tree.known_pieces(self) -> List<Piece> {
  var pieces = copy @stale_pieces
  for _, folder in @folders { pieces.extend(folder.saved_listing.pieces) }
  for _, listing in @listings {
    for each in listing.entries() {
      if each.entry is :embedded(record) { pieces.extend(record.contents.pieces) }
    }
  }

  for _, file in @shared {
    pieces.extend(file.record.contents.pieces)
    pieces.extend(file.copies.map(each => each.piece))
  }

  pieces
}

// Weighs the names afresh, without the lost ones. Every listing has to be loaded.
pub fn Tree.forget_lost_files(edit self) {
  @names_weight = 0
  for id, folder in @folders {
    for name, _ in folder.subfolders { @names_weight += name_weight(name) }
    for each in @listings[id].entries() { @names_weight += name_weight(each.name) }
  }

  @has_lost_files = false
  @note_other_edit()
}
