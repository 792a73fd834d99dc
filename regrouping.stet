// A moved file's data stays in its old folder's group, and edits leave holes. Regrouping mends
// both, and packs what it moves end to end.
//
// sweeping.stet goes through the folders, gathering.stet says what's tried for each one, and
// packing.stet plans and makes the moves.

part of folderfs

// Regroups every folder that needs it, and syncs. Then each group holds data for only one folder.
// If some folders can't be done, it does the others and syncs before it fails, and just those stay
// waiting.
pub fn Volume.regroup(edit self) fails Error {
  // The checks at the end are what make this hold. That they never stop a call is only tested.
  claim if succeeds {
    @tree.to_regroup.is_empty()
      and every folder in old @tree.to_regroup { @tree.is_gathered(folder, @store.space) }
  }

  @begin_call()
  changed = @tree.to_regroup.keys()
  problem = @sweep(:whole_volume)
  @sync()
  for done, folder in changed {
    invariant every earlier in changed[..done] { @is_waiting_or_gathered(earlier) }

    if not @tree.to_regroup.has(folder) { @tree.check_gathered(folder, @store.space) }
  }

  if problem is some(e) { fail e }
  if not @tree.to_regroup.is_empty() { panic("regrouping left a folder out") }
}

spec fn Volume.is_waiting_or_gathered(self, folder: FolderId) -> Bool {
  @tree.to_regroup.has(folder) or @tree.is_gathered(folder, @store.space)
}

// Regroups one folder, and syncs. With `folders_to_regroup`, it lets a program work in short turns.
pub fn Volume.regroup_folder(edit self, path: Str) fails Error {
  folder = @find_folder(path)
  @load_whole_folder(folder)
  _ = @sweep(:one_folder(folder))
  @sync()
  @tree.check_gathered(folder, @store.space)
}

// Returns the sorted paths of the folders that have changed since they were last regrouped.
pub fn Volume.folders_to_regroup(self) -> List<Text> fails Error {
  @check_running()
  @tree.to_regroup.map(folder => @tree.path_of(folder)).sorted()
}
