// Copies of linked files are only for speed, so they mustn't keep a folder from being packed.

part of folderfs

// Whether a folder may fit in the free groups, together with those that hold only copies.
fn Volume.may_fit_without_copies(edit self, folder: FolderId, sweep: Sweep) -> Bool {
  freed = blocks_in(@tree.all_copies()).keys().filter(group => @store.space.is_for_copies(group))
  if freed.is_empty() { return false }
  count = @groups_to_pack(Plan { ..@plan(folder, sweep, makes_copies: false), copies: [] })
  @room_among_copies(count, freed) is not none
}

// Frees the groups that some files' copies take. The sweep makes them again later, if they fit.
fn Volume.free_room_of_copies(edit self, files: [FileId], edit sweep: Sweep) {
  claim @keeps_handles(old self)

  @give_up_copies(files)
  @reclaim()
  sweep.owes_copies = true
}

// Copies leave the free room in pieces when they go, so it may have no run that holds a folder.
fn Volume.pack_in_stretches(edit self, folder: FolderId) {
  plan = @plan_rewrite(folder, makes_copies: false)
  first_group = @room_among_copies(@groups_to_pack(plan), []) else return
  _ = @pack(plan, :new_run(first_group))
}

// Returns the first of `count` groups that are free or will be `freed`, if it may only be on
// account of copies that they aren't in a row. A folder's copies account for their room, and for a
// seek.
fn Volume.room_among_copies(self, count: Size, freed: [Size]) -> Size? {
  if count == 0 or not @has_room(count - freed.size, 0) { return none }
  var allowed = 0
  for _, pieces in @tree.wanted_copies() {
    unshared = packed_group_count(pieces) - 1
    if unshared > 0 { allowed += unshared + max_gap }
  }

  groups = @store.space.closest_groups(count, freed)
  if allowed > 0 and time_between(groups) <= allowed { groups[0] } else { none }
}
