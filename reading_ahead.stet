// Programs often go through many folders in turn. Small folders lie side by side, so one request
// can bring in the next ones too.

part of folderfs

// Reading ahead is paid for with `credit`, in groups. A request that it saves earns what that would
// have cost, so a program that doesn't use what's read ahead loses little.
type ReadAhead {
  credit: Size = 0,
  unused: Set<FolderId> = Set(),

  // The last folder that was listed, until it's scanned, and whether the one before it was.
  listed: FolderId? = none,
  scans_what_it_lists: Bool = false,
}

// Each request for a small folder earns this much, to get started.
const trial_credit = max_gap / 2

fn Volume.prepare_to_list(edit self, folder: FolderId) {
  if replace(edit @ahead.listed, folder) is not none { @ahead.scans_what_it_lists = false }
  if @tree.listings.has(folder) { return }
  if @store.space.is_small(folder) or @ahead.scans_what_it_lists { @load_whole_folder(folder) }
  @load_listing(folder)
}

fn Volume.prepare_to_scan(edit self, folder: FolderId) {
  if @ahead.listed.take() == folder { @ahead.scans_what_it_lists = true }
  @load_whole_folder(folder)
}

// Loads a folder's listing, and fetches its files in the same request.
fn Volume.load_whole_folder(edit self, folder: FolderId) {
  is_small = @store.space.is_small(folder)
  if @tree.listings.has(folder) and not is_small and not @is_retry([folder]) { return }
  var blocks = @blocks_held_by(folder)
  if is_small {
    was_read_ahead = @ahead.unused.swap_remove(folder)
    if blocks.any((group, _) => @store.lacks_some_of(group)) {
      @add_next_folders(edit blocks)
    } else if was_read_ahead {
      @ahead.credit = min(@ahead.credit + max_gap, long_request)
    }
  }

  @store.fetch_groups_if_they_fit(blocks)
  @load_listing(folder)
}

// Adds the groups of the small folders that follow some blocks, as far as the credit goes.
fn Volume.add_next_folders(edit self, edit blocks: BlockSet) {
  start = blocks.keys().max() else return
  spare = (@store.cache.max_blocks - count_blocks(blocks)) / group_blocks
  var last = start
  for group in start + 1..=start + min(@ahead.credit, spare / 2) {
    if not cache.is_near(last, group) { break }
    if @store.space.groups.get(group)?.owner is some(:folder(next))
        and @store.space.is_small(next)
        and @store.lacks_some_of(group) {
      blocks[group] = @store.space.used_blocks(group)
      @ahead.unused.add(next)
      last = group
    }
  }

  @ahead.credit = min(@ahead.credit - (last - start) + trial_credit, long_request)
}
