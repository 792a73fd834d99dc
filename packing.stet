// Deciding which of a folder's parts to move, and moving them.

part of folderfs

// The parts of a folder that are to move. It has `ends` if they're to be added to those that stay.
//
// The `copies` of linked files share at most one group with the folder's `own` parts and listing,
// so that the others come free when they give way.
data Plan { folder: FolderId, own: List<Part>, copies: List<Part>, ends: Ends? }

// The last of a folder's groups that are for files, and of those that are for copies.
data Ends { own: Size, copies: Size? = none }

fn Ends.last(self) -> Size { max(@own, @copies else @own) }

fn Plan.new(folder: FolderId, take parts: List<Part>, ends: Ends? = none) -> Plan {
  copies = parts.filter(each => each.role is not :own(_))
  parts.retain(each => each.role is :own(_))
  Plan { folder, own: parts, copies, ends }
}

fn pieces_of(parts: [Part]) -> List<Piece> { parts.map(each => each.piece) }

fn Plan.pieces(self) -> List<Piece> { pieces_of(@copies) + pieces_of(@own) }

// The most groups that its parts take.
fn Plan.group_count(self) -> Size {
  packed_group_count(pieces_of(@copies)) + packed_group_count(pieces_of(@own))
}

// Copies are only for speed, so they mustn't fill the disk.
fn Volume.has_room_for_copies(self) -> Bool {
  @has_room(@store.space.group_count / 4 - @store.space.reclaimable_count(), 0)
}

fn Volume.plan_rewrite(self, folder: FolderId, makes_copies: Bool) -> Plan {
  var parts = @tree.parts_of(folder)
  if parts.any(each => each.role == :new_copy) and not (makes_copies and @has_room_for_copies()) {
    parts.retain(each => each.role != :new_copy)
  }

  Plan.new(folder, parts)
}

fn Volume.plan(self, folder: FolderId, sweep: Sweep, makes_copies: Bool = true) -> Plan {
  rewrite = @plan_rewrite(folder, makes_copies)
  if sweep.small.has(folder) or sweep.repairs.spread.has(folder) { return rewrite }
  var own = copy @tree.folders[folder].saved_listing.pieces, moving = List<Part>()
  for each in rewrite.own {
    if each.piece.form == :loose or @is_stray(each, folder) {
      moving.push(each)
    } else {
      own.push(each.piece)
    }
  }

  copies = pieces_of(rewrite.copies.filter(each => each.role == :old_copy))
  moving.extend(rewrite.copies.filter(each => each.role == :new_copy))
  if not @tree.unsaved.has(folder)
      and not @tree.listings[folder].has_many_changes(more: moving.size)
      and not store.is_scattered(own, copies)
      and own.map(Piece.group).max() is some(last) {
    last_for_copies = copies.map(Piece.group).filter(at => @store.space.is_for_copies(at)).max()
    ends = Ends { own: last, copies: last_for_copies }
    addition = Plan.new(folder, moving, ends)
    if @can_add(addition, ends) { return addition }
  }

  rewrite
}

fn Volume.is_stray(self, each: Part, folder: FolderId) -> Bool {
  each.role is :own(_) and @store.is_stray(each.piece, :folder(folder))
}

// Whether a plan's parts would be near enough to the end of their folder.
fn Volume.can_add(self, plan: Plan, ends: Ends) -> Bool {
  count = @groups_to_add(plan.folder, plan.own, ends.own)
    + @groups_to_add(plan.folder, plan.copies, ends.copies)
  if count == 0 { return true }
  @store.space.find_run(count, ends.last()) is some(group)
    and group > ends.last()
    and cache.is_near(ends.last(), group)
}

// Some parts need no new groups if they fit at the end of the `last` one.
fn Volume.groups_to_add(self, folder: FolderId, parts: [Part], last: Size?) -> Size {
  if last is some(group)
      and @store.space.free_end(:folder(folder), group) is some(offset)
      and parts.sum(each => Int(each.piece.stored)) <= group_size - offset * block_size {
    return 0
  }

  packed_group_count(pieces_of(parts))
}

// Where a plan's parts are packed.
type Destination =
  // They and the listing are rewritten from this group on.
  | new_run(Size)
  // They follow the folder's other parts, which stay where they are.
  | after(Ends)
  // They wait in the disk's first free groups, until their folder's turn comes.
  | aside

// Returns none if the disk has no room for a plan, or no run of free groups that's long enough.
fn Volume.find_destination(edit self, plan: Plan, sweep: Sweep) -> Destination? {
  claim @keeps_handles(old self)

  count = @groups_to_pack(plan)
  if plan.ends is some(ends) {
    if not @has_room(count, 0) { @reclaim() }
    return if @has_room(count, 0) { :after(ends) } else { none }
  }

  if @spare_run(plan.folder, count, sweep) is none { @reclaim() }
  :new_run(try @spare_run(plan.folder, count, sweep))
}

// The most groups that a plan will take. If that rewrites the listing, it merges it to see.
fn Volume.groups_to_pack(edit self, plan: Plan) -> Size {
  if plan.ends is not none { return plan.group_count() }
  @tree.merge_listing(plan.folder)

  // The listing grows if the new addresses take more bytes than the old.
  listing_size = @tree.listings[plan.folder].rows.bytes.size + plan.own.size * max_address_size
  plan.group_count() + piece_count(listing_size)
}

fn Volume.spare_run(self, folder: FolderId, count: Size, sweep: Sweep) -> Size? {
  if not @has_room(count, 0) { return none }
  space = @store.space
  if sweep.small.has(folder) { sweep.small.find_run(count, space) } else { space.find_spot(count) }
}

// Returns the group after the last that it began. A part that can't be read is only a failure if it
// had to move.
fn Volume.pack(edit self, plan: Plan, destination: Destination) -> Size {
  // The copies go first, since a loaded listing between them and the files could split a search.
  after_copies = @pack_copies(plan, destination)
  start = match destination {
    :new_run(_) => after_copies
    :after(ends) => ends.own + 1
    :aside => first_usable_group
  }

  var packer = @store.new_packer(:folder(plan.folder), start, is_for_copies: false)
  var problem: Error? = none
  outcomes = @store.pack_pieces(edit packer, pieces_of(plan.own), _ => false)
  for index, outcome in outcomes {
    moved = plan.own[index]
    match outcome {
      :moved(piece) => @tree.replace_part(plan.folder, moved, piece)
      :unreadable(e) => if @is_stray(moved, plan.folder) { problem = e }
    }
  }

  if destination is :new_run(_) {
    @tree.merge_listing(plan.folder)
    @store.release(@tree.folders[plan.folder].saved_listing)
    saved = @store.pack_bytes(edit packer, @tree.listings[plan.folder].rows.bytes)
    @tree.mark_saved(plan.folder, saved)
  }

  @store.finish_packing(edit packer)
  if problem is some(e) { fail e }
  packer.next_group
}

fn Volume.pack_copies(edit self, plan: Plan, destination: Destination) -> Size {
  start = match destination {
    :new_run(first_group) => first_group
    :after(ends) => (ends.copies else ends.own) + 1
    :aside => first_usable_group
  }

  var packer = @store.new_packer(:folder(plan.folder), start, is_for_copies: true)
  outcomes =
    @store.pack_pieces(edit packer, pieces_of(plan.copies), at => plan.copies[at].role == :new_copy)
  @store.finish_packing(edit packer)
  var packed = List<Piece>()
  for index, outcome in outcomes {
    :moved(piece) = outcome else continue
    @tree.replace_part(plan.folder, plan.copies[index], piece)

    // In a rewrite, the files go on in the last group.
    is_shared = destination is :new_run(_) and piece.group() + 1 == packer.next_group
    if not is_shared { packed.push(piece) }
  }

  @store.keep_apart(packed)
  packer.next_group
}
