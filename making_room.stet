// The reserve that lets every sync fit, and how a call gets the room that it needs beside that.

part of folderfs

// What each group can add to the saved metadata: a row in the table of groups, and a piece's
// address.
const group_weight = 40

// Each level of the catalog is over 2,000 times smaller than the next, so this suits any disk.
const max_catalog_levels = 5

// Whether there's room for more pieces and a heavier tree, beside the reserve. The reserve holds
// two copies of all metadata, since a sync keeps the old copy until the new one is whole. So a sync
// never runs out of room, however many removals and syncs follow the last call that asked here.
fn Volume.has_room(self, pieces: Int, weight: Int) -> Bool { pieces <= @spare_groups(weight) }

fn Volume.spare_groups(self, weight: Int) -> Int {
  @store.space.free_count() - 2 * @groups_for_metadata(weight)
}

fn Volume.groups_for_metadata(self, weight: Int) -> Int {
  metadata = @tree.weight() + weight + @store.space.group_count * group_weight
  metadata.ceil_div(group_size) + max_catalog_levels
}

// What a call is about to add: `pieces` that each get a free group, `weight` for the tree, and
// `files` of some sizes, which may also go in their owners' holes.
data Need { pieces: Int, weight: Int, files: [(Owner, Size)] }

fn Need.is_nothing(self) -> Bool { @pieces == 0 and @weight <= 0 and @files.is_empty() }

// Making room may open or fill holes, so this is counted again after each step.
fn Need.groups_in(self, space: Space) -> Int {
  if @files.is_empty() { @pieces } else { @pieces + space.groups_to_write(@files) }
}

fn Volume.has_room_for(self, need: Need) -> Bool {
  // A roomy disk is spared the counting of holes.
  at_most = need.pieces + need.files.sum(((_, size)) => piece_count(size))
  @has_room(at_most, need.weight) or @has_room(need.groups_in(@store.space), need.weight)
}

// Every call that adds something asks here, before it changes anything. The steps are taken in turn
// until there's room, with those that cost least first.
fn Volume.make_room(edit self, pieces: Int = 0, weight: Int = 0, files: [(Owner, Size)] = []) {
  claim @keeps_handles(old self)
  claim @keeps_records(old self)

  need = Need { pieces, weight, files }
  if need.is_nothing() or @has_room_for(need) { return }

  // 1. A commit opens the holes that removals have left in the owners' groups.
  if not files.is_empty() {
    @release_stale_pieces()
    owners = Set.of(files.map(((owner, _)) => owner))
    if owners.any(owner => @store.space.has_pinned_holes(owner)) { @commit() }
    if @has_room_for(need) { return }
  }

  // 2. The journal and any emptied groups come free. The changes of a listing that's loaded can be
  // merged, so they need no room of their own.
  @reclaim()
  for folder in @tree.carried.keys() {
    invariant @tree.keeps_records(old @tree)

    @load_listing(folder) catch _ {}
  }

  groups = need.groups_in(@store.space)
  if @has_room(groups, weight) { return }

  // 3. Copies give way, but only if that may be enough.
  if not @has_room(groups - blocks_in(@tree.all_copies()).size, weight) { fail Error.no_space }
  @give_up_copies(@tree.copied_files())
  @commit()
  if not @has_room_for(need) { fail Error.no_space }
}
