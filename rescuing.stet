// A copy of a linked file may be all that's left of its text. So before any call drops a file's
// copies, the original is checked, and a sound copy takes its place if it's damaged.

part of folderfs

// Makes the soundest of a file's copies its original, if that's `at_least` so sound. It's asked of
// the device, since the cache may hold blocks that the disk has lost. It needs no room.
fn Volume.rescue(edit self, location: Location, at_least: Health = :unreadable) {
  claim @keeps_records(old self)

  :shared(id) = location else return
  if @tree.shared[id].copies.is_empty() { return }
  var best = @store.health_of(@tree.shared[id].record.contents.pieces[0]), chosen: Size? = none
  for index, each in @tree.shared[id].copies {
    if best == :sound { break }
    health = @store.health_of(each.piece)
    if health.rank > best.rank { (best, chosen) = (health, index) }
  }

  if chosen is some(index) and best.rank >= at_least.rank {
    @store.open_to_files(@tree.shared[id].copies[index].piece.group())
    @tree.promote_copy(id, index)
    @rescues = proof_only(Count { value: @rescues.value + 1 })
  }
}

// Drops all the copies of some files. Their originals are checked in one pass over the disk.
fn Volume.give_up_copies(edit self, files: [FileId]) {
  claim @keeps_records(old self)

  ids = files.sorted_by(id => @tree.shared[id].record.contents.position())
  originals = ids.map(id => @tree.shared[id].record.contents.pieces[0])
  @store.uncache(Contents { pieces: originals })
  for index, id in ids {
    invariant @keeps_records(old self)

    if not @store.is_readable(originals, index) { @rescue(:shared(id)) }
    @tree.drop_copies(id)
  }
}
