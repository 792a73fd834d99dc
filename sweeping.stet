// Going through the folders that a regrouping does.

part of folderfs

// What a call was asked to regroup.
type Scope = whole_volume | one_folder(FolderId)

fn Scope.has(self, folder: FolderId) -> Bool {
  self == :whole_volume or self == :one_folder(folder)
}

// What one call of `regroup` or `regroup_folder` keeps as it goes from folder to folder.
type Sweep {
  repairs: Repairs,
  small: SmallFolders = SmallFolders {},

  // If the disk is too full for some strays, these are the owners of the groups that they're in.
  stuck_with: Set<Owner> = Set(),

  // Whether copies were left out or given up for lack of room, which packing may since have freed.
  owes_copies: Bool = false,

  // The folders that couldn't be done, and why.
  problems: Map<FolderId, Error> = Map(),
}

// Regroups some folders, without a sync at the end. A sweep of the whole volume goes on past a
// folder that can't be done, and returns the first such problem. A sweep of one folder just fails.
fn Volume.sweep(edit self, scope: Scope) -> Error? {
  @release_lost_files()
  var sweep = Sweep { repairs: @find_repairs(scope) }
  folders = match scope {
    :whole_volume => @folders_due(sweep).0
    :one_folder(folder) => [folder]
  }

  @load_listings(folders)
  sweep.stuck_with = @prepare_to_gather(folders)
  @make_pass(scope, edit sweep)
  if sweep.stuck_with.is_empty() { @protect_codebook() }

  // Making room may have dropped copies, and may have rescued a file, which leaves its folder
  // waiting. A second pass mends both. On the whole volume, a rescue alone isn't worth one.
  if scope == :whole_volume { @bring_rescued_home(edit sweep) }
  if sweep.owes_copies or @first_waiting(scope, sweep) is not none { @make_pass(scope, edit sweep) }
  sweep.problems.values().first()
}

fn Volume.make_pass(edit self, scope: Scope, edit sweep: Sweep) {
  match scope {
    :whole_volume => @gather_due(edit sweep)
    :one_folder(folder) => @gather(folder, edit sweep)
  }
}

// It passes over the folders that couldn't be done.
fn Volume.first_waiting(self, scope: Scope, sweep: Sweep) -> FolderId? {
  @tree.to_regroup.keys().first_where(id => scope.has(id) and not sweep.problems.has(id))
}

// A rescued file's folder may have been done already, or may not have been due.
fn Volume.bring_rescued_home(edit self, edit sweep: Sweep) {
  while @first_waiting(:whole_volume, sweep) is some(folder) {
    {
      @load_listing(folder)
      @bring_strays_home(folder)
      @tree.mark_regrouped(folder)
    } catch e {
      if @store.cache.is_stopped { fail e }
      sweep.problems[folder] = e
    }
  }
}

// Returns the folders that `regroup` does, in order, and which of them are small.
fn Volume.folders_due(self, sweep: Sweep) -> (List<FolderId>, Set<FolderId>) {
  failed = Set.of(sweep.problems.keys())
  var changed = @tree.to_regroup.union(sweep.repairs.due)
  if @has_room_for_copies() { changed.add_all(@tree.folders_lacking_copies()) }
  changed = changed.difference(failed)
  small = @small_folders_among(changed.keys()).difference(failed)
  (changed.union(small).keys().sorted_by(id => (small.has(id), Int(id))), small)
}

// Makes sure of room for some folders' strays before anything else takes it, or else brings them
// home at once. Returns the owners of the groups that any are stuck in.
fn Volume.prepare_to_gather(edit self, folders: [FolderId]) -> Set<Owner> {
  var needed = @groups_to_regroup(folders)
  @make_room(needed) catch :no_space {
    if not @repack(folders) { return @hosts_of(@strays_in(folders)) }
    needed = 0
  }

  @train_if_due(folders, spoken_for: needed)
  Set()
}

// The folders are done in batches. All that a batch moves is read in one pass over the disk, and
// then written in another.
fn Volume.gather_due(edit self, edit sweep: Sweep) {
  (folders, small) = @folders_due(sweep)
  @load_listings(folders)
  sweep.small = SmallFolders.new(small, @store.space)
  var batches = @batches_of(folders)
  while batches.next(folder => @blocks_to_gather(folder, edit sweep)) is some(batch) {
    @gather_batch(batch, edit sweep)
    if batches.has_more() { @store.write_back() }
  }
}

// Returns none if the folder's listing can't be read. That's only a problem if it's waiting.
fn Volume.blocks_to_gather(edit self, folder: FolderId, edit sweep: Sweep) -> BlockSet? {
  if not @tree.listings.has(folder) and not @tree.to_regroup.has(folder) { return none }
  @load_listing(folder) catch e {
    sweep.problems[folder] = e
    return none
  }

  blocks_in(@plan(folder, sweep).pieces())
}

fn Volume.gather_batch(edit self, batch: Batch, edit sweep: Sweep) {
  @store.prefetch(batch.blocks)
  for folder in batch.folders {
    @gather(folder, edit sweep) catch e {
      if @store.cache.is_stopped { fail e }
      sweep.problems[folder] = e
    }
  }
}
