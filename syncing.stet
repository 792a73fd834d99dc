// Making changes durable, by a record in the journal or by a commit.

part of folderfs

// Makes every change so far durable, all at once.
pub fn Volume.sync(edit self) fails Error {
  @check_running()
  @store.mend_headers()
  if @tree.is_synced() { return }
  @release_stale_pieces()
  is_small = @tree.can_log() and @store.has_small_changes()

  // After a mount, the next commit may have to carry all that has been logged.
  if is_small {
    edits = @tree.encode_edits()
    if @has_room(0, @store.metadata_size + edits.size) and @store.log(edits) {
      @tree.mark_synced()
      return
    }
  }

  // One small sync is likely to be followed by more.
  @commit(wants_journal: is_small)
}

// Syncs, and frees all that only the last commit or its journal was keeping.
fn Volume.commit(edit self, wants_journal: Bool = false, parks_listings: Bool = false) {
  claim @keeps_handles(old self)
  claim @tree.keeps_records(old @tree)

  @release_stale_pieces()
  @save_listings(parks_listings)
  catalog = @tree.encode()
  has_room = @store.journal_size() is some(count) and @has_room(2 * count, catalog.size)
  @store.commit(catalog, wants_journal and has_room)
  @tree.mark_synced()
}

// Commits, if that would give any groups back.
fn Volume.reclaim(edit self) {
  @release_stale_pieces()
  if @store.space.reclaimable_count() > 0 or @store.journal_run is not none { @commit() }
}

fn Volume.release_stale_pieces(edit self) { @store.release(@tree.take_stale_pieces()) }

fn Volume.prepare_to_unmount(edit self) {
  // Nothing is left unsaved, and the next mount has no journal to read, so no damage to one can
  // fail it.
  claim if succeeds { @tree.is_synced() and @store.journal_run is none }

  @check_running()
  @store.mend_headers()
  if @store.journal_run is not none or not @tree.is_synced() { @commit() }
}
