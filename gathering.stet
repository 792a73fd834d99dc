// What regrouping tries for one folder, and in what order.

part of folderfs

// Brings a folder's files into its own groups, and packs them as well as the disk allows.
fn Volume.gather(edit self, folder: FolderId, edit sweep: Sweep) {
  @move_listing_from(folder, Set.of(@store.space.groups_of(:no_folder)))  // It may be parked.
  if sweep.stuck_with.is_empty() {
    @pack_by_any_means(folder, edit sweep)
  } else {
    @pack_around_stuck_strays(folder, edit sweep)
  }

  sweep.repairs.mark_done(folder)
  @tree.mark_regrouped(folder)
}

// Takes each step in turn until the folder is packed. The later ones cost more, or do less good.
fn Volume.pack_by_any_means(edit self, folder: FolderId, edit sweep: Sweep) {
  is_needed = @needs_packing(folder, sweep)

  // 1. There's usually room to add to the folder, or to rewrite it.
  if @try_packing(folder, edit sweep) { return }

  // 2. Only on an older volume: the copies among its files may be all that's in the way.
  mixed = @mixed_copies_in(folder, sweep.repairs)
  if not mixed.is_empty() {
    @free_room_of_copies(mixed, edit sweep)
    if @try_packing(folder, edit sweep) { return }
  }

  // 3. Closing up its holes needs no room, and may free some. From here on, adding to a spread
  // folder is better than nothing.
  @fill_holes(folder)
  sweep.repairs.spread.swap_remove(folder)
  if @try_packing(folder, edit sweep) { return }

  // 4. All copies give way, if that may be enough. Searches of their folders are then slower.
  if is_needed and @may_fit_without_copies(folder, sweep) {
    @free_room_of_copies(@tree.copied_files(), edit sweep)
    if @try_packing(folder, edit sweep) { return }
  }

  // 5. No run of free groups holds it, so its strays go wherever they fit. That's all that the rule
  // of one folder to a group needs, and the rest is only for speed and room.
  @bring_strays_home(folder)

  // 6. If it's scattered, other folders can be moved out of its way.
  if @try_bringing_together(folder, makes_copies: true) { return }
  if sweep.owes_copies and @try_bringing_together(folder, makes_copies: false) { return }

  // 7. Last, it's packed in several stretches, if only copies can have broken up the free room.
  if is_needed { @pack_in_stretches(folder) }
}

// The disk is too full for some folders' strays, so this makes no room for any folder.
fn Volume.pack_around_stuck_strays(edit self, folder: FolderId, edit sweep: Sweep) {
  if not @strays_in([folder]).is_empty() { fail Error.no_space }

  // Rewriting a folder wouldn't free the groups that strays are stuck in.
  if not sweep.stuck_with.has(:folder(folder)) { _ = @try_packing(folder, edit sweep) }
}

// Other folders are only done to give them copies, or because they lie among those that are done.
fn Volume.needs_packing(self, folder: FolderId, sweep: Sweep) -> Bool {
  @tree.to_regroup.has(folder) or sweep.repairs.due.has(folder)
}

// Packs a folder in the room that's free, and returns whether it fitted. If the folder needs
// packing, it goes without its new copies sooner than not at all.
fn Volume.try_packing(edit self, folder: FolderId, edit sweep: Sweep) -> Bool {
  var plan = @plan(folder, sweep)
  var destination = @find_destination(plan, sweep)
  if destination is none
      and @needs_packing(folder, sweep)
      and plan.copies.any(each => each.role == :new_copy) {
    sweep.owes_copies = true
    plan = @plan(folder, sweep, makes_copies: false)
    destination = @find_destination(plan, sweep)
  }

  next_group = @pack(plan, destination else return false)
  sweep.small.mark_packed(folder, next_group, @store.space)
  true
}
