// Making room to regroup a folder, on a disk that has no run of free groups for it.

part of folderfs

// Moves the parts in a folder's last groups to the holes in its first ones. That needs no free
// group, so even a full disk gets back the room that removals left.
fn Volume.fill_holes(edit self, folder: FolderId) {
  owner = Owner.folder(folder)
  if @store.space.has_pinned_holes(owner) { @commit() }
  var parts = @parts_at_home(folder).filter(each => each.role is :own(_))
  groups = Set.of(parts.map(each => each.piece.group())).keys()
  parts.reverse()
  pieces = parts.map(each => each.piece)

  // For each count of blocks, how many of the groups are known to have no hole that large.
  var passed = [0; group_blocks + 1]
  for index, piece in pieces {
    count = block_count(piece.stored)
    edit at = passed[count]
    while groups[at] < piece.group() and not @store.space.has_hole(groups[at], count) { at += 1 }
    if groups[at] < piece.group() and @store.is_readable(pieces, index) {
      @tree.replace_part(folder, parts[index], @store.move_to_hole(piece, owner, groups[at]))
    }
  }
}

// The parts that are in their folder's own groups, in the order that they're on the disk.
fn Volume.parts_at_home(self, folder: FolderId) -> List<Part> {
  @tree.parts_of(folder).filter(each => {
    each.role != :new_copy and @store.space.groups[each.piece.group()].owner == :folder(folder)
  })
}

// Moving other folders aside is only worth it to save a search this long, in groups' transfer time.
const min_saving = 2 * max_gap

// Packs a scattered folder where its groups can be closest. Folders that grew in turns lie among
// each other, so those that are still waiting are moved aside. Returns whether it could.
fn Volume.try_bringing_together(edit self, folder: FolderId, makes_copies: Bool) -> Bool {
  groups = Set.of(@parts_at_home(folder).map(each => each.piece.group())).keys()
  time_to_beat = time_between(groups) - min_saving
  if time_to_beat < 0 { return false }
  count = @groups_to_pack(@plan_rewrite(folder, makes_copies))
  if not @has_room(count, 0) { return false }

  // A folder that has no room to be rewritten couldn't be put together again.
  var movable = Map<Size, FolderId>()
  for other in @tree.to_regroup.keys() + [folder] {
    held = @blocks_held_by(other).keys()
    if other != folder and not @has_room(held.size, 0) { continue }
    for group in held { movable[group] = other }
  }

  cleared = @store.space.closest_groups(count, movable.keys())
  if time_between(cleared) > time_to_beat { return false }
  @store.set_aside(cleared)
  for other in Set.of(cleared.filter_map(group => movable.get(group))) {
    @move_aside(other, Set.of(cleared))
  }

  @commit()

  // Some of the groups may still hold what couldn't be moved.
  plan = @plan_rewrite(folder, makes_copies)
  if not @has_room(max(count, @groups_to_pack(plan)), 0) { return false }
  free = @store.space.closest_groups(count, [])
  if time_between(free) > time_to_beat { return false }
  _ = @pack(plan, :new_run(free[0]))
  true
}

// Moves a folder's parts and its listing out of some groups, if it can be read and there's room.
fn Volume.move_aside(edit self, folder: FolderId, groups: Set<Size>) {
  @load_listing(folder) catch _ { return }
  @move_listing_from(folder, groups)
  parts = @parts_at_home(folder).filter(each => groups.has(each.piece.group()))

  plan = Plan.new(folder, parts)
  if @has_room(plan.group_count(), 0) { _ = @pack(plan, :aside) }
}

// Has the next commit move a loaded listing, if it's in some groups.
fn Volume.move_listing_from(edit self, folder: FolderId, groups: Set<Size>) {
  claim @keeps_handles(old self)

  listing = @tree.folders[folder].saved_listing
  if listing.pieces.any(piece => groups.has(piece.group())) { @tree.mark_unsaved(folder) }
}
