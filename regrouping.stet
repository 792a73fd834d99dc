// A moved file's data stays in its old folder's group, and edits leave holes. Regrouping mends
// both, and packs what it moves end to end.

part of folderfs

// Regroups every folder that needs it, and syncs. Then each group holds data for only one folder.
// If it fails partway, no file is harmed, and it can be called again.
pub fn Volume.regroup(edit self) fails Error {
  @check_running()
  for folder in @tree.to_regroup.keys() { @gather(folder) }
  @sync()
}

// Regroups one folder, and syncs. With `folders_to_regroup`, it lets a program work in short turns.
pub fn Volume.regroup_folder(edit self, path: Str) fails Error {
  @gather(@find_folder(path))
  @sync()
}

// Returns the sorted paths of the folders that have changed since they were last regrouped.
pub fn Volume.folders_to_regroup(self) -> List<Text> fails Error {
  @check_running()
  @tree.to_regroup.map(folder => @tree.path_of(folder)).sorted()
}

// The parts that are to move. They're added to the end of the folder's groups if it has a
// `last_group` that stays. Otherwise they and the listing are rewritten in a new run of groups.
data Plan { folder: FolderId, parts: List<Part>, last_group: Size? }

fn Plan.pieces(self) -> List<Piece> { @parts.map(each => each.piece) }

fn Volume.plan(self, folder: FolderId) -> Plan {
  parts = @tree.parts_of(folder)
  is_settled = parts.map(each => {
    each.piece.form != :loose and not @store.is_stray(each.piece, :folder(folder))
  })

  var staying = copy @tree.folders[folder].saved_listing.pieces, moving = List<Part>()
  for index, each in parts {
    if is_settled[index] { staying.push(each.piece) } else { moving.push(each) }
  }

  if not @tree.unsaved.has(folder)
      and not @tree.listings[folder].has_many_changes(more: moving.size)
      and not store.is_scattered(staying)
      and staying.map(piece => piece.group()).max() is some(last_group) {
    addition = Plan { folder, parts: moving, last_group }
    if @can_add(addition, last_group) { return addition }
  }

  Plan { folder, parts, last_group: none }
}

// Whether a plan's parts would be near enough to the end of their folder.
fn Volume.can_add(self, plan: Plan, last_group: Size) -> Bool {
  if plan.parts.is_empty() { return true }
  count = store.packed_group_count(plan.pieces())
  @store.space.find_run(count, last_group) is some(group)
    and group > last_group
    and cache.is_near(last_group, group)
}

fn Volume.gather(edit self, folder: FolderId) {
  @load_whole_folder(folder)
  plan = @plan(folder)
  if @start_packing(plan) is some(packer) { @pack(plan, packer) } else { @bring_strays_home(plan) }

  @tree.mark_regrouped(folder)
}

// Returns none if the disk has no room for a plan, or no run of free groups that's long enough.
fn Volume.start_packing(edit self, plan: Plan) -> Packer? {
  var count = store.packed_group_count(plan.pieces())
  if plan.last_group is some(last_group) {
    return if @has_room(count, 0) { Packer.new(:folder(plan.folder), last_group + 1) } else { none }
  }

  // The listing grows if the new addresses take more bytes than the old.
  @tree.merge_listing(plan.folder)
  count += piece_count(@tree.listings[plan.folder].rows.size + plan.parts.size * max_address_size)
  if @spare_run(count) is none { @reclaim() }
  Packer.new(:folder(plan.folder), try @spare_run(count))
}

fn Volume.spare_run(self, count: Size) -> Size? {
  if @has_room(count, 0) { @store.space.find_spot(count) } else { none }
}

// A part that can't be read is only a failure if it had to move.
fn Volume.pack(edit self, plan: Plan, take start: Packer) {
  var packer = start, problem: Error? = none
  for index, outcome in @store.pack_pieces(edit packer, plan.pieces()) {
    moved = plan.parts[index]
    match outcome {
      :moved(piece) => @tree.replace_part(moved, piece)
      :unreadable(e) => if @store.is_stray(moved.piece, :folder(plan.folder)) { problem = e }
    }
  }

  if plan.last_group is none {
    @tree.merge_listing(plan.folder)
    @store.release(@tree.folders[plan.folder].saved_listing)
    saved = @store.pack_bytes(edit packer, @tree.listings[plan.folder].rows)
    @tree.mark_saved(plan.folder, saved)
  }

  @store.finish_packing(edit packer)
  if problem is some(e) { fail e }
}

// Does only what the rule of one folder to a group needs, in as little room as it can.
fn Volume.bring_strays_home(edit self, plan: Plan) {
  strays = plan.parts.filter(each => @store.is_stray(each.piece, :folder(plan.folder)))
  pieces = strays.map(stray => stray.piece)
  for index, stray in strays {
    @make_room(1)
    @tree.replace_part(stray, @store.move_home(pieces, index, :folder(plan.folder)))
  }
}
