// Repairs for volumes that earlier packages wrote. Those put a folder's copies among its files, and
// left the folder unpacked if its copies didn't fit. No such folder is listed as waiting, so each
// regrouping looks for them.

part of folderfs

// The `due` folders are packed as if they were waiting. Some of them are also `spread` over more
// groups than their files need, so adding to their ends wouldn't mend them.
type Repairs { due: Set<FolderId> = Set(), spread: Set<FolderId> = Set() }

fn Repairs.mark_done(edit self, folder: FolderId) {
  @due.swap_remove(folder)
  @spread.swap_remove(folder)
}

fn Volume.find_repairs(edit self, scope: Scope) -> Repairs {
  claim @keeps_handles(old self)

  var suspects = List<FolderId>(), repairs = Repairs {}
  for folder, pieces in @tree.wanted_copies() {
    mixed_or_missing = pieces.filter(piece => not @store.space.is_for_copies(piece.group()))
    if scope.has(folder) and packed_group_count(mixed_or_missing) > 1 { suspects.push(folder) }
  }

  @load_listings(suspects)
  for folder in suspects.filter(id => @tree.listings.has(id)) {
    own = pieces_of(@plan_rewrite(folder, makes_copies: false).own)

    // Copies may cost two groups, and the listing's may be one of those.
    is_spread = blocks_in(own).size > packed_group_count(own) + 1
    if is_spread { repairs.spread.add(folder) }
    if is_spread or own.any(piece => piece.form == :loose) { repairs.due.add(folder) }
  }

  repairs
}

// The files whose copies keep a folder spread, since they lie among its own files.
fn Volume.mixed_copies_in(self, folder: FolderId, repairs: Repairs) -> List<FileId> {
  if not repairs.spread.has(folder) { return [] }
  @tree.copied_files().filter(id => {
    @tree.shared[id].copy_in(folder) is some(piece)
      and not @store.space.is_for_copies(piece.group())
  })
}
