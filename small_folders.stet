// Regrouping rewrites small folders one after another, since that takes less time than a seek to
// each would.

part of folderfs

// The small folders of one pass. The next goes at `next_group` if it can, and those that are still
// to be done will need about `groups_left`.
type SmallFolders { folders: Set<FolderId> = Set(), next_group: Size? = none, groups_left: Int = 0 }

fn SmallFolders.new(take folders: Set<FolderId>, space: Space) -> SmallFolders {
  groups_left = folders.keys().sum(folder => Int(space.holding_size(:folder(folder))))
  SmallFolders { folders, groups_left }
}

fn SmallFolders.has(self, folder: FolderId) -> Bool { @folders.has(folder) }

// Finds `count` free groups that follow the last folder, or else that have room after them for the
// rest, or else any.
fn SmallFolders.find_run(self, count: Size, space: Space) -> Size? {
  if @next_group is some(next) and space.is_free(Run { first: next, count }) { return next }
  space.find_spot(count + max(@groups_left, 0)) else space.find_spot(count)
}

fn SmallFolders.mark_packed(edit self, folder: FolderId, next_group: Size, space: Space) {
  if not @has(folder) { return }
  @next_group = next_group
  @groups_left -= space.holding_size(:folder(folder))
}

// Returns the small ones, and any other small folders that lie just between them. Those are read
// anyway, and would be left stranded.
fn Volume.small_folders_among(self, folders: [FolderId]) -> Set<FolderId> {
  space = @store.space
  var small = Set.of(folders.filter(folder => space.is_small(folder)))
  groups = small.keys().flat_map(folder => space.groups_of(:folder(folder))).sorted()
  for index in 1..groups.size {
    if not cache.is_near(groups[index - 1], groups[index]) { continue }
    for between in groups[index - 1] + 1..groups[index] {
      if space.groups.get(between)?.owner is some(:folder(other))
          and space.is_small(other)
          and @tree.folders.has(other) {
        small.add(other)
      }
    }
  }

  small
}
