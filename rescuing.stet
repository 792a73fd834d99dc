// A copy of a linked file may be all that's left of its text. So before any call drops a file's
// copies, the original is checked, and a sound copy takes its place if it's damaged.

part of folderfs

// Makes the soundest of a file's copies its original, if that's `at_least` so sound. It's asked of
// the device, since the cache may hold blocks that the disk has lost. It needs no room.
fn Volume.rescue(edit self, location: Location, at_least: Health = :unreadable) {
  claim @keeps_handles(old self)
  claim @keeps_records(old self)

  // It rescues no other file, and none that has no copy.
  claim @rescued == old @rescued
    or (location is :shared(id)
      and (old @tree).shared.get(id) is some(file)
      and not file.copies.is_empty()
      and @rescued == old @rescued + [file.record.id])

  :shared(id) = location else return
  if @tree.shared[id].copies.is_empty() { return }
  var best = @store.health_of(@tree.shared[id].record.contents.pieces[0]), chosen: Size? = none
  for index, each in @tree.shared[id].copies {
    if best == :sound { break }
    health = @store.health_of(each.piece)
    if health.rank > best.rank { (best, chosen) = (health, index) }
  }

  if chosen is some(index) and best.rank >= at_least.rank {
    @store.open_to_files(@tree.shared[id].copies[index].piece.group())
    @rescued = proof_only(@rescued + [@tree.shared[id].record.id])
    @tree.promote_copy(id, index)
  }
}

// Drops all the copies of some files. Their originals are checked in one pass over the disk.
fn Volume.give_up_copies(edit self, files: [FileId]) {
  claim @keeps_handles(old self)
  claim @keeps_records(old self)

  ids = files.sorted_by(id => @tree.shared[id].record.contents.position())
  originals = ids.map(id => @tree.shared[id].record.contents.pieces[0])
  @store.uncache(Contents { pieces: originals })
  for index, id in ids {
    invariant @keeps_records(old self)

    if not @store.is_readable(originals, index) { @rescue(:shared(id)) }
    @tree.drop_copies(id)
  }
}

// Each handle that led to a record still leads to the same one, unless that very file was rescued.
spec fn Volume.keeps_handles(self, earlier: Volume<D>) -> Bool {
  if not @has_read_well { return true }
  earlier.has_read_well and @remembers_rescues(earlier) and every handle: Handle {
    @is_kept(earlier, earlier.tree.record_of(handle), @tree.record_of(handle))
  }
}

// Each record that was loaded is still where it was, and the same unless that very file was
// rescued.
spec fn Volume.keeps_records(self, earlier: Volume<D>) -> Bool {
  @remembers_rescues(earlier) and every location: Location {
    @is_kept(earlier, earlier.tree.record_at(location), @tree.record_at(location))
  }
}

spec fn Volume.is_kept(self, earlier: Volume<D>, before: Record?, after: Record?) -> Bool {
  record = before else return true
  after == before or times_in(@rescued, record.id) > times_in(earlier.rescued, record.id)
}

spec fn Volume.remembers_rescues(self, earlier: Volume<D>) -> Bool {
  every id: FileId { times_in(@rescued, id) >= times_in(earlier.rescued, id) }
}

spec fn times_in(ids: [FileId], id: FileId) -> Int { ids.count(each => each == id) }
