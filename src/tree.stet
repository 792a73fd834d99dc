// A volume's names and records, as they're held in memory. Nothing here reaches the device.

part catalog, copies, edits, open_files, parts, records, salvage, soundness, proofs/tree

import clock { random_id }
import cursor { Cursor }
import ./contents { Contents, Piece }
import ./device { block_size }
import ./errors { Error }
import ./geometry { group_size }
import ./header { Version, current_version }
import ./listing {
  Changes, Entry, FileId, Listing, NamedEntry, Record, decode_change, decode_name, encode_change,
  is_name, put_number,
}
import ./sharing { FolderCopy, SharedFile, are_distinct }
import ./space { FolderId, Owner, Space }

pub const root = FolderId(0)

// A name in a folder, which may or may not be taken.
pub data Place { folder: FolderId, name: Text }

// The root is the only folder that has no place.
pub data Folder {
  place: Place?,
  subfolders: Map<Text, FolderId> = Map(),
  saved_listing: Contents = Contents {},
}

pub type Tree {
  pub readonly folders: Map<FolderId, Folder>,
  pub readonly shared: Map<FileId, SharedFile> = Map(),

  // The listings that have been loaded, and which of those have rows that differ from the saved
  // ones.
  pub readonly listings: Map<FolderId, Listing> = Map(),
  pub readonly unsaved: Set<FolderId> = Set(),

  // A listing's latest changes are saved in the catalog. They wait here until it's loaded.
  pub readonly carried: Map<FolderId, Changes> = Map(),
  carried_weight: Int = 0,

  // The folders that have changed since they were last regrouped.
  pub readonly to_regroup: Set<FolderId> = Set(),

  edits: Edits = Edits { has_others: true },

  // Copies that were dropped, and damaged originals that a copy replaced, until they're released.
  pub readonly stale_pieces: List<Piece> = [],

  open_files: Map<FileId, OpenFile> = Map(),

  // Each mount numbers its handles from a random start, so that it takes no other mount's for one
  // of its own. Nothing on the disk could tell two mounts apart, since a mount doesn't write.
  next_serial: Int,

  // Ids are never reused.
  pub readonly next_id: Size = 1,

  // The sum of `name_weight` over every name on the volume.
  names_weight: Int = 0,

  // Whether the files of a discarded listing may still count in that, and in the table of groups.
  pub readonly has_lost_files: Bool = false,
}

pub fn Tree.new() -> Tree {
  claim result.is_sound()

  Tree { folders: Map.of_pairs([(root, Folder { place: none })]), next_serial: random_id(1 << 62) }
}

// No entry or row takes more bytes than this to save, apart from its name and its full pieces.
pub const row_weight = 64

// A name may be saved twice: in its listing, and in the shared table.
pub fn name_weight(name: Str) -> Int { row_weight + 2 * name.size }

// The last piece of a folder's listing may need a group to itself.
pub const folder_weight = group_size

// A limit on the bytes that saving the whole tree takes, apart from the addresses of full pieces,
// if the loaded listings are merged. It never rises when something is removed.
pub fn Tree.weight(self) -> Int {
  @names_weight + @carried_weight + @shared.size * row_weight + @folders.size * folder_weight
}

pub fn changes_weight(changes: Changes) -> Int {
  var weight = 0
  for name, _ in changes { weight += name_weight(name) }
  weight
}

// Slashes at either end of a path, and repeated ones, mean nothing.
fn split_path(path: Str) -> List<Str> {
  names = path.split('/').filter(name => not name.is_empty())
  if not names.all(is_name) { fail Error.invalid_path }
  names
}

// Where a path leads. It's `blocked` at a name on the way that isn't a folder's.
pub type PathEnd = root | reached(Place) | blocked(Place)

pub fn Tree.walk(self, path: Str) -> PathEnd {
  var names = split_path(path), folder = root
  last = names.pop() else return :root
  for name in names {
    folder = @folders[folder].subfolders.get(name) else return :blocked(Place { folder, name })
  }

  :reached(Place { folder, name: last })
}

pub fn Tree.path_of(self, id: FolderId) -> Text {
  var names = List<Str>(), folder = id
  while @folders[folder].place is some(place) {
    names.push(place.name)
    folder = place.folder
  }

  "/" + names.reversed().join("/")
}

pub fn Tree.path_in(self, folder: FolderId, name: Str) -> Text {
  if folder == root { "/{name}" } else { "{@path_of(folder)}/{name}" }
}

// Returns a folder and all those below it. No depth of nesting needs recursion.
pub fn Tree.subtree(self, top: FolderId) -> List<FolderId> {
  var found: List<FolderId> = [top], next = 0
  while next < found.size {
    found.extend(@folders[found[next]].subfolders.values())
    next += 1
  }

  found
}

pub fn Tree.is_empty(self, id: FolderId) -> Bool {
  @folders[id].subfolders.is_empty() and @listings[id].is_empty()
}

pub fn Tree.folder_at(self, place: Place) -> FolderId? {
  @folders[place.folder].subfolders.get(place.name)
}

fn Tree.new_id(edit self) -> Int {
  @next_id += 1
  @next_id - 1
}

pub fn Tree.add_folder(edit self, place: Place) {
  claim @follows(old self)

  id = FolderId(@new_id())
  @folders[id] = Folder { place }
  @attach_folder(id, place)
}

// Removes the folder at a place, which has to be empty. Returns its saved listing, for the caller
// to release.
pub fn Tree.remove_folder(edit self, place: Place) -> Contents {
  claim @follows(old self)

  id = @detach_folder(place)
  if not @is_empty(id) { panic("only an empty folder is removed") }
  saved_listing = @folders[id].saved_listing
  @folders.swap_remove(id)
  @listings.swap_remove(id)
  @unsaved.swap_remove(id)
  @to_regroup.swap_remove(id)
  saved_listing
}

// Moves a folder to a place that's free, and isn't inside it.
pub fn Tree.move_folder(edit self, source: Place, target: Place) {
  id = @detach_folder(source)
  @folders[id].place = target
  @attach_folder(id, target)
}

// Whether `inner` is anywhere below the folder at `outer`.
pub fn Tree.is_inside(self, inner: Place, outer: Place) -> Bool {
  var folder = inner.folder
  while @folders[folder].place is some(place) {
    if place == outer { return true }
    folder = place.folder
  }

  false
}

fn Tree.attach_folder(edit self, id: FolderId, place: Place) {
  @folders[place.folder].subfolders[place.name] = id
  @names_weight += name_weight(place.name)
  @note_other_edit()
}

fn Tree.detach_folder(edit self, place: Place) -> FolderId {
  @names_weight -= name_weight(place.name)
  @note_other_edit()
  @folders[place.folder].subfolders.swap_remove(place.name) else panic("no folder is there")
}
