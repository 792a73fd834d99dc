// Making room to regroup a folder, on a disk that has no run of free groups for it.

part of folderfs

// Moves the parts in a folder's last groups to the holes in its first ones. That needs no free
// group, so even a full disk gets back the room that removals left.
fn Volume.fill_holes(edit self, folder: FolderId) {
  owner = Owner.folder(folder)
  if @store.space.has_pinned_holes(owner) { @commit() }
  var parts = @parts_at_home(folder)
  groups = Set.of(parts.map(each => each.piece.group())).keys()
  parts.reverse()
  pieces = parts.map(each => each.piece)

  // For each count of blocks, how many of the groups are known to have no hole that large.
  var passed = [0; group_blocks + 1]
  for index, piece in pieces {
    count = block_count(piece.stored)
    edit at = passed[count]
    while groups[at] < piece.group() and not @store.space.has_hole(groups[at], count) { at += 1 }
    if groups[at] < piece.group() and @store.is_readable(pieces, index) {
      @tree.replace_part(folder, parts[index], @store.move_to_hole(piece, owner, groups[at]))
    }
  }
}

// The parts that are in their folder's own groups, in the order that they're on the disk.
fn Volume.parts_at_home(self, folder: FolderId) -> List<Part> {
  @tree.parts_of(folder).filter(each => {
    each.role != :new_copy and @store.space.groups[each.piece.group()].owner == :folder(folder)
  })
}
