// A commit stores the catalog, which is the table of groups, the codebook's places and then the
// caller's own bytes, and points the headers at it.

part of store

// Makes sure that no earlier volume's header outlives the blocks that it points to.
pub fn Store.erase_headers(edit self) {
  @cache.write(whole_group(0), [])
  @flush()
}

// The bytes that were given to a commit, and to each record that was logged after it.
pub data Loaded { version: Version, committed: List<u8>, logged: List<List<u8>>, met_damage: Bool }

// Mounts the last commit, and replays its journal. If that's damaged, it fails, unless it
// `discards` the records from the damage on.
pub fn Store.load(edit self, discards: Bool = false) -> Loaded {
  claim if succeeds and result.met_damage { discards }

  header = @read_newest_header()
  @generation = header.generation
  {
    var bytes = @load_catalog_level(header.root)
    for _ in 0..header.depth {
      var level = cursor.new(bytes)
      next = Contents.decode(edit level)
      bytes = @load_catalog_level(next)
    }

    var input = cursor.new(bytes)
    @space.decode(edit input, header.version)
    if header.version > 1 { @load_codebook(edit input, header.version) }
    @metadata_size = input.rest.size
    @journal_run = header.journal
    var met_damage = false
    records = @read_journal(header) catch e {
      if not discards { fail e }
      met_damage = true
      @salvage_journal(header)
    }

    Loaded {
      version: header.version,
      committed: input.rest,
      logged: records.map(record => @replay(record)),
      met_damage,
    }
  } catch cursor.Error(_) {
    fail Error.damaged
  }
}

// The table of groups can't list the blocks that hold it, so they're marked as they're read.
fn Store.load_catalog_level(edit self, level: Contents) -> List<u8> {
  for piece in level.pieces {
    @space.restore(
      Owner.no_folder.for_piece(piece.extent().count),
      piece.extent().group,
      piece.extent().mask(),
    )
  }

  @catalog_levels.push(level)
  @read_all(level)
}

fn Store.read_newest_header(edit self) -> Header {
  var found = List<(Size, Header)>(), problem = Error.not_formatted
  @cache.fetch(Map.of_pairs([(0, header_slots[0].mask() | header_slots[1].mask())]))
  for slot, extent in header_slots {
    header = Header.decode(@cache.read(extent)) catch e {
      if problem is :not_formatted { problem = e }
      continue
    }

    found.push((slot, header))
  }

  (slot, newest) = found.max_by(each => each.1.generation) else fail problem

  // If the copies differ, a commit was cut short, and its header may not be durable yet. It has to
  // be before the blocks of the commit before it are reused.
  if found.count(each => each.1 == newest) < header_slots.size {
    @flush()
    @missing_header = (newest, header_slots[1 - slot])
  }

  newest
}

// Makes both headers say what was mounted. That comes before any other write, which might go over
// what the other one points to, and before a sync returns, or damage to one could undo it.
pub fn Store.mend_headers(edit self) {
  (header, slot) = @missing_header.take() else return
  @cache.write_through(slot.first_block(), header.encode())
  @cache.flush_device()
}

// Makes all that has been stored durable, together with `bytes`. If a journal is wanted, the
// caller has made sure of room for it.
pub fn Store.commit(edit self, bytes: [u8], wants_journal: Bool = false) {
  @mend_headers()
  @compressor = none
  @drop_unused_codebook()
  @replace_journal(wants_journal)
  header = @save_catalog(bytes)
  @flush()

  // The copies are replaced in turn, so that one is always whole.
  for slot in header_slots {
    @cache.write(slot, header.encode())
    @flush()
  }

  @generation = header.generation
  @space.commit()
  @unsynced = Map()
  @metadata_size = bytes.size
}

fn Store.save_catalog(edit self, bytes: [u8]) -> Header {
  for level in @catalog_levels.take() { @release(level) }
  var encoded = List<u8>()
  @space.encode(edit encoded)
  @encode_codebook(edit encoded)
  encoded.extend(bytes)
  loop {
    root = @save(:no_folder, encoded)
    depth = u8(@catalog_levels.size)
    @catalog_levels.push(root)
    if root.pieces.size == 1 {
      return Header { generation: @generation + 1, depth, root, journal: @journal_run }
    }

    encoded.clear()
    root.encode(edit encoded)
  }
}
