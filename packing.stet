// Deciding which of a folder's parts to move, and moving them.

part of folderfs

// The parts that are to move. They're added to the end of the folder's groups if it has a
// `last_group` that stays. Otherwise they and the listing are rewritten in a new run of groups.
data Plan { folder: FolderId, parts: List<Part>, last_group: Size? }

fn Plan.pieces(self) -> List<Piece> { @parts.map(each => each.piece) }

// Copies are only for speed, so they mustn't fill the disk.
fn Volume.has_room_for_copies(self) -> Bool {
  @has_room(@store.space.group_count / 4 - @store.space.reclaimable_count(), 0)
}

fn Volume.plan_rewrite(self, folder: FolderId) -> Plan {
  var parts = @tree.parts_of(folder)
  if parts.any(each => each.role == :new_copy) and not @has_room_for_copies() {
    parts.retain(each => each.role != :new_copy)
  }

  Plan { folder, parts, last_group: none }
}

fn Volume.plan(self, folder: FolderId, sweep: Sweep) -> Plan {
  rewrite = @plan_rewrite(folder)
  if sweep.small.has(folder) { return rewrite }
  is_settled = rewrite.parts.map(each => {
    each.piece.form != :loose and each.role != :new_copy and not @is_stray(each, folder)
  })

  var staying = copy @tree.folders[folder].saved_listing.pieces, moving = List<Part>()
  for index, each in rewrite.parts {
    if is_settled[index] { staying.push(each.piece) } else { moving.push(each) }
  }

  if not @tree.unsaved.has(folder)
      and not @tree.listings[folder].has_many_changes(more: moving.size)
      and not store.is_scattered(staying)
      and staying.map(piece => piece.group()).max() is some(last_group) {
    addition = Plan { folder, parts: moving, last_group }
    if @can_add(addition, last_group) { return addition }
  }

  rewrite
}

fn Volume.is_stray(self, each: Part, folder: FolderId) -> Bool {
  each.role is :own(_) and @store.is_stray(each.piece, :folder(folder))
}

// Whether a plan's parts would be near enough to the end of their folder.
fn Volume.can_add(self, plan: Plan, last_group: Size) -> Bool {
  offset = @store.space.free_end(:folder(plan.folder), last_group) else group_blocks
  if plan.parts.sum(each => Int(each.piece.stored)) <= group_size - offset * block_size {
    return true
  }

  count = store.packed_group_count(plan.pieces())
  @store.space.find_run(count, last_group) is some(group)
    and group > last_group
    and cache.is_near(last_group, group)
}

fn Volume.gather(edit self, folder: FolderId, edit sweep: Sweep) {
  @move_listing_from(folder, Set.of(@store.space.groups_of(:no_folder)))  // It may be parked.
  if not sweep.stuck_with.is_empty() {
    if not @strays_in([folder]).is_empty() { fail Error.no_space }

    // Rewriting a folder wouldn't free the groups that strays are stuck in.
    if not sweep.stuck_with.has(:folder(folder)) { _ = @pack_if_it_fits(folder, edit sweep) }
  } else if not @pack_if_it_fits(folder, edit sweep) {
    @fill_holes(folder)
    if not @pack_if_it_fits(folder, edit sweep) {
      @bring_strays_home(folder)
      @bring_together(folder)
    }
  }

  @tree.mark_regrouped(folder)
}

fn Volume.pack_if_it_fits(edit self, folder: FolderId, edit sweep: Sweep) -> Bool {
  plan = @plan(folder, sweep)
  var packer = @start_packing(plan, sweep) else return false
  @pack(plan, edit packer)
  if sweep.small.has(folder) {
    sweep.next_group = packer.next_group
    sweep.groups_left -= @store.space.holding_size(:folder(folder))
  }

  true
}

// Returns none if the disk has no room for a plan, or no run of free groups that's long enough.
fn Volume.start_packing(edit self, plan: Plan, sweep: Sweep) -> Packer? {
  if plan.last_group is some(last_group) {
    added = store.packed_group_count(plan.pieces())
    if not @has_room(added, 0) { @reclaim() }
    return if @has_room(added, 0) { Packer.new(:folder(plan.folder), last_group + 1) } else { none }
  }

  count = @groups_to_rewrite(plan)
  if @spare_run(plan.folder, count, sweep) is none { @reclaim() }
  Packer.new(:folder(plan.folder), try @spare_run(plan.folder, count, sweep))
}

// The most groups that a plan's parts and the listing will take. It merges the listing to see.
fn Volume.groups_to_rewrite(edit self, plan: Plan) -> Size {
  @tree.merge_listing(plan.folder)

  // The listing grows if the new addresses take more bytes than the old.
  listing_size = @tree.listings[plan.folder].rows.bytes.size + plan.parts.size * max_address_size
  store.packed_group_count(plan.pieces()) + piece_count(listing_size)
}

fn Volume.spare_run(self, folder: FolderId, count: Size, sweep: Sweep) -> Size? {
  if not @has_room(count, 0) { return none }
  space = @store.space
  if not sweep.small.has(folder) { return space.find_spot(count) }
  if sweep.next_group is some(next) and space.is_free(Run { first: next, count }) { return next }
  space.find_spot(count + max(sweep.groups_left, 0)) else space.find_spot(count)
}

// A part that can't be read is only a failure if it had to move.
fn Volume.pack(edit self, plan: Plan, edit packer: Packer) {
  proved require packer.fits(@store.space)

  var problem: Error? = none
  outcomes = @store.pack_pieces(edit packer, plan.pieces(), at => plan.parts[at].role == :new_copy)
  for index, outcome in outcomes {
    moved = plan.parts[index]
    match outcome {
      :moved(piece) => @tree.replace_part(plan.folder, moved, piece)
      :unreadable(e) => if @is_stray(moved, plan.folder) { problem = e }
    }
  }

  if plan.last_group is none {
    @tree.merge_listing(plan.folder)
    @store.release(@tree.folders[plan.folder].saved_listing)
    saved = @store.pack_bytes(edit packer, @tree.listings[plan.folder].rows.bytes)
    @tree.mark_saved(plan.folder, saved)
  }

  @store.finish_packing(edit packer)
  if problem is some(e) { fail e }
}
