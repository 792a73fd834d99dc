// A moved file's data stays in its old folder's group, and edits leave holes. Regrouping mends
// both, and packs what it moves end to end.

part of folderfs

// Regroups every folder that needs it, and syncs. Then each group holds data for only one folder.
// If some folders can't be done, it does the others and syncs before it fails, and just those stay
// waiting.
pub fn Volume.regroup(edit self) fails Error {
  // The checks at the end are what make this hold. That they never stop a call is only tested.
  claim if succeeds {
    @tree.to_regroup.is_empty()
      and every folder in old @tree.to_regroup { @tree.is_gathered(folder, @store.space) }
  }

  @begin_call()
  changed = @tree.to_regroup.keys()
  @release_lost_files()
  problem = @gather_all()
  @sync()
  for done, folder in changed {
    invariant every earlier in changed[..done] { @is_waiting_or_gathered(earlier) }

    if not @tree.to_regroup.has(folder) { @tree.check_gathered(folder, @store.space) }
  }

  if problem is some(e) { fail e }
  if not @tree.to_regroup.is_empty() { panic("regrouping left a folder out") }
}

spec fn Volume.is_waiting_or_gathered(self, folder: FolderId) -> Bool {
  @tree.to_regroup.has(folder) or @tree.is_gathered(folder, @store.space)
}

// Regroups one folder, and syncs. With `folders_to_regroup`, it lets a program work in short turns.
pub fn Volume.regroup_folder(edit self, path: Str) fails Error {
  folder = @find_folder(path)
  @load_whole_folder(folder)
  @release_lost_files()
  var sweep = Sweep { repairs: @find_repairs(id => id == folder) }
  sweep.stuck_with = @prepare_to_gather([folder])
  @gather(folder, edit sweep)
  @protect_codebook()
  if sweep.owes_copies or @tree.to_regroup.has(folder) { @gather(folder, edit sweep) }
  @sync()
  @tree.check_gathered(folder, @store.space)
}

// Returns the sorted paths of the folders that have changed since they were last regrouped.
pub fn Volume.folders_to_regroup(self) -> List<Text> fails Error {
  @check_running()
  @tree.to_regroup.map(folder => @tree.path_of(folder)).sorted()
}

// What one call of `regroup` or `regroup_folder` keeps as it goes from folder to folder.
type Sweep {
  repairs: Repairs,
  small: SmallFolders = SmallFolders {},

  // If the disk is too full for some strays, these are the owners of the groups that they're in.
  stuck_with: Set<Owner> = Set(),

  // Whether copies were left out or given up for lack of room, which packing may since have freed.
  owes_copies: Bool = false,

  // The folders that couldn't be done, and why.
  problems: Map<FolderId, Error> = Map(),
}

// It returns the first folder's problem, and only fails if a write does.
fn Volume.gather_all(edit self) -> Error? {
  var sweep = Sweep { repairs: @find_repairs(_ => true) }
  (folders, _) = @folders_due(sweep)
  @load_listings(folders)
  sweep.stuck_with = @prepare_to_gather(folders)
  @gather_due(edit sweep)
  if sweep.stuck_with.is_empty() { @protect_codebook() }
  @bring_rescued_home(edit sweep)
  if sweep.owes_copies { @gather_due(edit sweep) }
  sweep.problems.values().first()
}

// Making room may have rescued a file of a folder that was done already, or that wasn't due.
fn Volume.bring_rescued_home(edit self, edit sweep: Sweep) {
  while @tree.to_regroup.keys().first_where(id => not sweep.problems.has(id)) is some(folder) {
    {
      @load_listing(folder)
      @bring_strays_home(folder)
      @tree.mark_regrouped(folder)
    } catch e {
      if @store.cache.is_stopped { fail e }
      sweep.problems[folder] = e
    }
  }
}

// The folders are done in batches. All that a batch moves is read in one pass over the disk, and
// then written in another.
fn Volume.gather_due(edit self, edit sweep: Sweep) {
  (folders, small) = @folders_due(sweep)
  @load_listings(folders)
  sweep.small = SmallFolders.new(small, @store.space)

  var batch = Batch {}
  for folder in folders {
    if not @tree.listings.has(folder) and not @tree.to_regroup.has(folder) { continue }
    @load_listing(folder) catch e {
      sweep.problems[folder] = e
      continue
    }

    blocks = blocks_in(@plan(folder, sweep).pieces())
    if not batch.has_room(blocks, @store.cache.max_blocks) {
      @gather_batch(replace(edit batch, Batch {}), edit sweep)
      @store.write_back()
    }

    batch.add(folder, blocks)
  }

  @gather_batch(batch, edit sweep)
}

// Returns the folders that `regroup` does, in order, and which of them are small.
fn Volume.folders_due(self, sweep: Sweep) -> (List<FolderId>, Set<FolderId>) {
  failed = Set.of(sweep.problems.keys())
  var changed = @tree.to_regroup.union(sweep.repairs.due)
  if @has_room_for_copies() { changed.add_all(@tree.folders_lacking_copies()) }
  changed = changed.difference(failed)
  small = @small_folders_among(changed.keys()).difference(failed)
  (changed.union(small).keys().sorted_by(id => (small.has(id), Int(id))), small)
}

// Makes sure of room for some folders' strays before anything else takes it, or else brings them
// home at once. Returns the owners of the groups that any are stuck in.
fn Volume.prepare_to_gather(edit self, folders: [FolderId]) -> Set<Owner> {
  var needed = @groups_to_regroup(folders)
  @make_room(needed) catch :no_space {
    if not @repack(folders) { return @hosts_of(@strays_in(folders)) }
    needed = 0
  }

  @train_if_due(folders, spoken_for: needed)
  Set()
}

fn Volume.gather_batch(edit self, batch: Batch, edit sweep: Sweep) {
  @store.prefetch(batch.blocks)
  for folder in batch.folders {
    @gather(folder, edit sweep) catch e {
      if @store.cache.is_stopped { fail e }
      sweep.problems[folder] = e
    }
  }
}

// Loads those that it can, along with the small folders' files.
fn Volume.load_listings(edit self, folders: [FolderId]) {
  var batch = Batch {}
  for folder in folders {
    if @tree.listings.has(folder) { continue }
    blocks = @blocks_to_list(folder)
    if not batch.has_room(blocks, @store.cache.max_blocks) {
      @load_batch(replace(edit batch, Batch {}))
    }

    batch.add(folder, blocks)
  }

  @load_batch(batch)
}

fn Volume.load_batch(edit self, batch: Batch) {
  @store.prefetch(batch.blocks)
  for folder in batch.folders {
    @load_listing(folder) catch _ {}
  }
}

// A small folder's files take less time to read with its listing than another request would.
fn Volume.blocks_to_list(self, folder: FolderId) -> BlockSet {
  listing = @tree.folders[folder].saved_listing
  if not @store.space.is_small(folder) { return blocks_in(listing.pieces) }
  @store.blocks_with(:folder(folder), listing)
}

// Some folders, and the blocks that are read for them.
type Batch { folders: List<FolderId> = [], blocks: BlockSet = Map(), count: Size = 0 }

fn Batch.has_room(self, more: BlockSet, max_count: Size) -> Bool {
  @folders.is_empty() or @count + count_blocks(more) <= max_count
}

fn Batch.add(edit self, folder: FolderId, blocks: BlockSet) {
  @folders.push(folder)
  for group, mask in blocks {
    edit held = @blocks.get_or_insert(group, 0)
    @count += (mask & ~held).count_ones()
    held |= mask
  }
}
