// A commit stores the catalog, which is the table of groups and then the caller's own bytes, and
// points the headers at it.

part of store

// Makes sure that no earlier volume's header outlives the blocks that it points to.
pub fn Store.erase_headers(edit self) {
  @cache.write(Extent { group: 0, offset: 0, count: group_blocks }, [])
  @flush()
}

// Mounts the last commit, and returns the bytes that were given to it.
pub fn Store.load(edit self) -> List<u8> {
  header = @read_newest_header()
  @generation = header.generation
  {
    var bytes = @load_catalog_level(header.root)
    for _ in 0..header.depth {
      var level = cursor.new(bytes)
      next = Contents.decode(edit level)
      bytes = @load_catalog_level(next)
    }

    var input = cursor.new(bytes)
    @space.decode(edit input)
    copy input.rest
  } catch cursor.Error(_) {
    fail Error.damaged
  }
}

// The table of groups can't list the blocks that hold it, so they're marked as they're read.
fn Store.load_catalog_level(edit self, level: Contents) -> List<u8> {
  for piece in level.pieces {
    @space.restore(
      Owner.no_folder.for_piece(piece.extent.count),
      piece.extent.group,
      piece.extent.mask(),
    )
  }

  @catalog_levels.push(level)
  @read_all(level)
}

fn Store.read_newest_header(edit self) -> Header {
  var found = List<(Size, Header)>(), problem = Error.not_formatted
  @cache.fetch(Map.of_pairs([(0, header_slots[0].mask() | header_slots[1].mask())]))
  for slot, extent in header_slots {
    header = Header.decode(@cache.read(extent)) catch e {
      if problem is :not_formatted { problem = e }
      continue
    }

    found.push((slot, header))
  }

  (slot, newest) = found.max_by(each => each.1.generation) else fail problem
  @newest_slot = slot

  // If the copies differ, a commit was cut short, and its header may not be durable yet. It has to
  // be before the blocks of the commit before it are reused.
  if found.count(each => each.1 == newest) < header_slots.size { @flush() }
  newest
}

// Makes all that has been stored durable, together with `bytes`.
pub fn Store.commit(edit self, bytes: [u8]) {
  header = @save_catalog(bytes)
  @flush()

  // Only the newest copy is sure to be whole, so it's replaced last.
  for slot in [1 - @newest_slot, @newest_slot] {
    @cache.write(header_slots[slot], header.encode())
    @flush()
  }

  @generation = header.generation
  @space.commit()
}

fn Store.save_catalog(edit self, bytes: [u8]) -> Header {
  for level in @catalog_levels.take() { @release(level) }
  var encoded = List<u8>()
  @space.encode(edit encoded)
  encoded.extend(bytes)
  loop {
    root = @save(:no_folder, encoded)
    depth = u8(@catalog_levels.size)
    @catalog_levels.push(root)
    if root.pieces.size == 1 { return Header { generation: @generation + 1, depth, root } }
    encoded.clear()
    root.encode(edit encoded)
  }
}
