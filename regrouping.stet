// A moved file's data stays in its old folder's group, and edits leave holes. Regrouping mends
// both.

part of folderfs

// Regroups every folder that needs it, and syncs. Then each group holds data for only one folder.
// If it fails partway, no file is harmed, and it can be called again.
pub fn Volume.regroup(edit self) fails Error {
  @check_running()
  for folder in @tree.to_regroup.keys() { @gather(folder) }
  @sync()
}

// Regroups one folder, and syncs. With `folders_to_regroup`, it lets a program work in short turns.
pub fn Volume.regroup_folder(edit self, path: Str) fails Error {
  @gather(@find_folder(path))
  @sync()
}

// Returns the sorted paths of the folders that have changed since they were last regrouped.
pub fn Volume.folders_to_regroup(self) -> List<Text> fails Error {
  @check_running()
  @tree.to_regroup.map(folder => @tree.path_of(folder)).sorted()
}

fn Volume.gather(edit self, folder: FolderId) {
  @load_whole_folder(folder)
  @bring_strays_home(folder)
  @save_listings()
  @pack_if_scattered(folder)
  @tree.mark_regrouped(folder)
}

fn Volume.bring_strays_home(edit self, folder: FolderId) {
  strays =
    @tree.tails_of(folder).into_filtered(tail => @store.is_stray(tail.piece, :folder(folder)))
  pieces = strays.map(stray => stray.piece)
  for index, stray in strays {
    @make_room(1)
    @tree.replace_tail(stray.location, @store.move_home(pieces, index, :folder(folder)))
  }
}

// Rewrites a folder's small contents and then its listing, in consecutive groups. That's only for
// speed, so it's left out if the disk has no run of free groups that's long enough.
fn Volume.pack_if_scattered(edit self, folder: FolderId) {
  require @tree.unsaved.is_empty()

  tails = @tree.tails_of(folder)
  pieces = tails.map(tail => tail.piece)
  listing = @tree.folders[folder].saved_listing
  if not store.is_scattered(pieces + listing.pieces) { return }

  // The listing grows if the new addresses take more bytes than the old.
  max_listing_size = listing.size() + pieces.size * leb128.max_size
  group =
    @find_free_run(store.packed_group_count(pieces) + piece_count(max_listing_size)) else return
  var packing = store.Packing { owner: :folder(folder), group }
  for index, tail in tails {
    @tree.replace_tail(tail.location, @store.pack_piece(edit packing, pieces, index))
  }

  @store.release(listing)
  @tree.merge_listing(folder)
  saved = @store.pack_bytes(edit packing, @tree.listings[folder].rows)
  @tree.mark_saved(folder, saved)
}

fn Volume.find_free_run(edit self, count: Size) -> Size? {
  if @spare_run(count) is none { @reclaim() }
  @spare_run(count)
}

fn Volume.spare_run(self, count: Size) -> Size? {
  if @has_room(count, 0) { @store.space.find_run(count, 0) } else { none }
}
