// Bringing moved files home when room is short. A group only comes free once all that's in it has
// left, so whole groups are emptied, a few at a time, and each commit frees them for the next few.

part of folderfs

// One of a folder's parts, and whose groups it's to go in.
data Move { folder: FolderId, what: Part, owner: Owner }

// Leaves out any folder whose listing isn't loaded.
fn Volume.strays_in(self, folders: [FolderId]) -> List<Move> {
  var strays = List<Move>()
  for folder in folders.filter(id => @tree.listings.has(id)) {
    for what in @tree.parts_of(folder) {
      if @is_stray(what, folder) { strays.push(Move { folder, what, owner: :folder(folder) }) }
    }
  }

  strays
}

fn groups_left_by(moves: [Move]) -> Set<Size> { Set.of(moves.map(each => each.what.piece.group())) }

// The owners of the groups that some strays are in.
fn Volume.hosts_of(self, strays: [Move]) -> Set<Owner> {
  Set.of(groups_left_by(strays).map(group => @store.space.groups[group].owner))
}

// The most new groups that some moves take.
fn groups_for(moves: [Move]) -> Size {
  var layout = Layout.new()
  for item, each in moves { _ = layout.add(item, each.owner, each.what.piece) }
  layout.new_groups
}

// The groups that regrouping some folders may take before it gives any back. Their strays need new
// ones. So does all that lies beside them, since those groups may stay in use after their owners
// have been rewritten, and so does the rest of any one of those owners.
fn Volume.groups_to_regroup(self, folders: [FolderId]) -> Size {
  strays = @strays_in(folders)
  mixed = groups_left_by(strays)
  beside = mixed.size - strays.sum(each => Int(each.what.piece.stored)) / group_size
  rests = @hosts_of(strays).map(host => @store.space.groups_of(host).count(at => not mixed.has(at)))
  groups_for(strays) + beside + (rests.max() else 0)
}

// Brings home the strays of as many folders as there's room for, and returns whether that was all
// of the `wanted` ones. If it isn't, it only does those that cost no room.
fn Volume.repack(edit self, wanted: [FolderId]) -> Bool {
  @give_up_copies(@tree.copied_files())
  @reclaim()
  @load_listings(@tree.folders.keys())
  sources = @find_sources()

  // Just closing up the holes would get the growth down to this, so it counts as costing nothing.
  least = min(try_emptying(sources, [], limit: -sources.size).growth, 0)

  // It leaves room for one more piece, as a write would need.
  limit = max(@spare_groups(0) + @metadata_groups_in_use() - 1, least)
  for folders in [@tree.to_regroup.keys(), copy wanted] {
    trial = try_emptying(sources, folders, limit)
    if trial.growth <= limit { return @empty_groups(trial.moves) }
  }

  cheapest = wanted.filter(id => @tree.listings.has(id)).sorted_by(id => @waste_of_regrouping(id))
  count = List.filled_by(cheapest.size, last => last).partition_point(last => {
    try_emptying(sources, cheapest[..last + 1], least).growth <= least
  })

  _ = @empty_groups(try_emptying(sources, cheapest[..count], least).moves)
  false
}

// A group that holds parts, each with the owner that it keeps unless it's brought home. The group
// `comes_free` if nothing else keeps it once they've left. It's `in_order` if its folder isn't
// waiting to be regrouped.
data Source { owner: Owner, in_order: Bool, parts: List<Move> = [], comes_free: Bool = false }

// Returns them with the emptiest first, but those of folders that are in good order last.
fn Volume.find_sources(self) -> List<Source> {
  var sources = Map<Size, Source>(), movable = BlockSet()
  for folder in @tree.listings.keys() {
    for piece in @tree.folders[folder].saved_listing.pieces {
      add_extent(edit movable, piece.extent())
    }

    for what in @tree.parts_of(folder) {
      if what.role is not :own(_) or what.piece.has_own_group() { continue }
      owner = @store.space.groups[what.piece.group()].owner
      in_order = owner is :folder(id) and not @tree.to_regroup.has(id)
      sources.get_or_insert(what.piece.group(), Source { owner, in_order }).parts.push(Move {
        folder,
        what,
        owner: if owner is :folder(_) { owner } else { :folder(folder) },
      })

      add_extent(edit movable, what.piece.extent())
    }
  }

  for group in sources.keys() {
    sources[group].comes_free = movable[group] == @store.space.used_blocks(group)
  }

  sources.values().sorted_by(source => {
    (source.in_order, source.parts.sum(each => Int(each.what.piece.stored)))
  })
}

// The groups that only hold listings or the catalog. The reserve has room for those already.
fn Volume.metadata_groups_in_use(self) -> Int {
  var pieces = @store.catalog_levels.flat_map(level => level.pieces).filter(Piece.has_own_group)
  for _, folder in @tree.folders { pieces.extend(folder.saved_listing.pieces) }
  blocks_in(pieces).count((group, mask) => mask == @store.space.used_blocks(group))
}

// `growth` is how many more groups would be in use after the moves.
data Trial { moves: List<Move>, growth: Int }

// Empties each source that has a stray of some folders, and as many others as it takes to keep the
// growth within a limit, if that can be done. Other folders' strays stay with their groups' owners.
fn try_emptying(sources: [Source], folders: [FolderId], limit: Int) -> Trial {
  homing = Set.of(folders)
  var needed = Deque<Size>(), optional = Deque<Size>()
  for index, source in sources {
    if source.parts.any(each => homing.has(each.folder) and source.owner != :folder(each.folder)) {
      needed.push_back(index)
    } else if source.comes_free {
      optional.push_back(index)
    }
  }

  var layout = Layout.new(), moves = List<Move>(), freed = 0
  loop {
    growth = layout.new_groups - freed

    // It aims about a block a group lower, since each commit rounds up to whole blocks. And while
    // waiting folders have room to give, it aims not to grow at all.
    is_in_order = optional.first() is some(next) and sources[next].in_order
    aim = (if is_in_order { limit } else { min(limit, 0) }) - layout.new_groups / group_blocks
    extra = if growth > aim { optional.pop_front() } else { none }
    source = sources[extra else needed.pop_front() else return Trial { moves, growth }]
    for each in source.parts {
      owner = if homing.has(each.folder) { Owner.folder(each.folder) } else { each.owner }
      if owner == source.owner and not source.comes_free { continue }
      _ = layout.add(moves.size, owner, each.what.piece)
      moves.push(Move { ..each, owner })
    }

    freed += Int(source.comes_free)
  }
}

// About how many more bytes would lie unused at the end of a folder, once its strays were home.
fn Volume.waste_of_regrouping(self, folder: FolderId) -> Int {
  all = @tree.parts_of(folder).sum(each => Int(each.piece.stored))
  at_home = all - @strays_in([folder]).sum(each => Int(each.what.piece.stored))
  (-all).floor_mod(group_size) - (-at_home).floor_mod(group_size)
}

// Returns false if the room ran out after all. A part that can't be read is left for `gather`.
fn Volume.empty_groups(edit self, moves: [Move]) -> Bool {
  groups = groups_left_by(moves)
  for folder in @tree.listings.keys() { @move_listing_from(folder, groups) }
  _ = @move_parts(moves, empties_groups: true) catch :no_space { return false }
  true
}

// Does only what the rule of one folder to a group needs, in as little room as it can.
fn Volume.bring_strays_home(edit self, folder: FolderId) {
  @make_room(groups_for(@strays_in([folder]))) catch :no_space {}
  if @move_parts(@strays_in([folder])) is some(problem) { fail problem }
}

// Moves parts in order, and commits whenever that has to free more room. One that can't be read
// stays, and its failure is returned. If it `empties_groups`, nothing new is put in those it
// leaves.
fn Volume.move_parts(edit self, moves: [Move], empties_groups: Bool = false) -> Error? {
  var rest = moves, problem: Error? = none
  while not rest.is_empty() {
    if empties_groups { @store.set_aside(groups_left_by(rest).keys()) }

    var layout = Layout.in_holes_of(Set.of(rest.map(each => each.owner)), @store.space)
    var count = 0, size = 0

    // All that's saved is on the disk by the next commit, so the reserve can lend one copy's room.
    max_groups = @store.space.free_count() - @groups_for_metadata(0)
    while rest.get(count) is some(next)
        and size < long_request * group_size
        and layout.add(count, next.owner, next.what.piece, max_groups) {
      invariant layout.is_free_in(@store.space)

      size += next.what.piece.stored
      count += 1
    }

    if count == 0 { fail Error.no_space }
    @store.prefetch(blocks_in(rest[..count].map(each => each.what.piece)))
    holes = layout.filled()
    for done, hole in holes {
      invariant every later in done..holes.size { holes[later].is_free_in(@store.space) }

      for index, outcome in @store.move_together(hole) {
        moved = rest[hole.items[index]]
        match outcome {
          :moved(piece) => @tree.replace_part(moved.folder, moved.what, piece)
          :unreadable(e) => problem = e
        }
      }
    }

    rest = rest[count..]
    if empties_groups or not rest.is_empty() { @commit(parks_listings: empties_groups) }
  }

  problem
}
