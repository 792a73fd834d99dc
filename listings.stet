// Loading folders' listings when they're first needed, and saving them at a commit.

part of folderfs

fn Volume.load_listing(edit self, folder: FolderId) {
  claim @keeps_handles(old self)
  claim @tree.keeps_records(old @tree)

  if @tree.listings.has(folder) { return }
  saved = copy @tree.folders[folder].saved_listing
  @tree.load_listing(folder, @store.read_all(saved))
  @has_read_well = proof_only(@has_read_well and @tree.is_sound())

  // It stays loaded, so the groups that it fills would only crowd the cache.
  @store.uncache(Contents { pieces: saved.pieces.filter(piece => piece.size == group_size) })
}

// Loads those that it can, along with the small folders' files.
fn Volume.load_listings(edit self, folders: [FolderId]) {
  claim @keeps_handles(old self)

  var batches = @batches_of(folders.filter(folder => not @tree.listings.has(folder)))
  while batches.next(folder => @blocks_to_list(folder)) is some(batch) {
    @store.prefetch(batch.blocks)
    for folder in batch.folders {
      @load_listing(folder) catch _ {}
    }
  }
}

// A small folder's files take less time to read with its listing than another request would.
fn Volume.blocks_to_list(self, folder: FolderId) -> BlockSet {
  if @store.space.is_small(folder) { return @blocks_held_by(folder) }
  blocks_in(@tree.folders[folder].saved_listing.pieces)
}

// Saves each listing that has many changes. The other listings' changes go in the catalog, which
// spares a request for each, unless the disk is too full for them.
//
// If it `parks` them, those of waiting folders go with the catalog until they're regrouped, so that
// they don't break up the groups that are being filled.
fn Volume.save_listings(edit self, parks: Bool) {
  claim @tree.keeps_records(old @tree)

  var weight = 0
  for folder in @tree.listings.keys() {
    if @tree.listings[folder].has_many_changes() or @tree.unsaved.has(folder) {
      @tree.merge_listing(folder)
    }

    weight += changes_weight(@tree.listings[folder].changes)
  }

  if not @has_room(0, weight) {
    for folder in @tree.listings.keys() { @tree.merge_listing(folder) }
  }

  // All the outdated listings go first, since the reserve has no room for a third copy.
  for folder in @tree.unsaved { @store.release(@tree.folders[folder].saved_listing) }
  for folder in @tree.unsaved.keys() {
    owner = if parks and @tree.to_regroup.has(folder) { Owner.no_folder } else { :folder(folder) }
    saved = @store.save(owner, @tree.listings[folder].rows.bytes)
    @tree.mark_saved(folder, saved)
  }
}
