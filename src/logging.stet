// Between commits, a sync puts a record in the journal. It has the new rows of the table of groups,
// the blocks that were written, and then the caller's own bytes. The blocks stay dirty in the
// cache.

part of store

// What has changed since the last sync: the groups' rows, and the blocks that were written in each.
fn Store.note_change(edit self, group: Size, written: u64 = 0) {
  @unsynced.get_or_insert(group, 0) |= written
}

// Whether the changes since the last sync are small enough for a record, and are still in memory.
pub fn Store.has_small_changes(self) -> Bool {
  var count = 0
  for group, written in @unsynced {
    blocks = written & @space.used_blocks(group)
    if blocks & ~@cache.dirty_blocks(group) != 0 { return false }
    count += blocks.count_ones()
  }

  count * block_size <= max_record_size
}

// Makes all that has been stored durable, together with `bytes`. Returns false if that would take a
// commit.
pub fn Store.log(edit self, bytes: [u8]) -> Bool {
  if @journal is none or not @has_small_changes() { return false }
  record = concat([@encode_changes(), bytes])
  edit journal = @journal else return false
  if not journal.append(record, edit @cache) { return false }
  @unsynced.clear()
  @metadata_size += bytes.size
  true
}

fn Store.encode_changes(edit self) -> List<u8> {
  var out = List<u8>()
  leb128.put(edit out, u64(@unsynced.size))
  for group, written in @unsynced {
    @space.encode_row(group, edit out)
    extents = extents_of(group, written & @space.used_blocks(group))
    out.push(u8(extents.size))
    for extent in extents {
      out.extend([u8(extent.offset), u8(extent.count)])
      out.extend(@cache.read(extent))
    }
  }

  out
}

fn Store.read_journal(edit self, header: Header) -> List<List<u8>> {
  run = header.journal else return []
  if header.version == 2 { return old_journal.read_records(run, edit @cache) }
  read_records(JournalPlace { run, generation: header.generation }, edit @cache)
}

fn Store.salvage_journal(edit self, header: Header) -> List<List<u8>> {
  run = header.journal else return []
  if header.version == 2 { return old_journal.salvage_records(run, edit @cache) }
  salvage_records(JournalPlace { run, generation: header.generation }, edit @cache)
}

// Repeats the changes of a record, and returns the bytes that were given with it.
fn Store.replay(edit self, record: [u8]) -> List<u8> {
  var input = cursor.new(record)
  for _ in 0..input.varint_size() {
    group = @space.replay_row(edit input)
    @cache.retain(group, @space.used_blocks(group))
    for _ in 0..input.u8() {
      (offset, count) = (Int(input.u8()), Int(input.u8()))
      if count == 0 or offset + count > group_blocks { fail Error.damaged }
      @cache.write(Extent { group, offset, count }, input.bytes(count * block_size))
    }
  }

  @metadata_size += input.rest.size
  copy input.rest
}

// How many groups a journal would take. A disk that's too small for one has none.
pub fn Store.journal_size(self) -> Size? {
  count = min(@space.group_count / 16, max_journal_groups)
  if count >= min_journal_groups { count } else { none }
}

// The groups of the old journal stay pinned until the commit that replaces it is done.
fn Store.replace_journal(edit self, wants_journal: Bool) {
  if @journal_run.take() is some(run) {
    for group in run.first..run.first + run.count { @release_extent(whole_group(group)) }
  }

  @journal = none
  if not wants_journal { return }
  count = @journal_size() else return
  run = Run { first: @space.find_spot(count) else return, count }
  for group in run.first..run.first + count { _ = @space.allocate(:no_folder, group, group_blocks) }
  @journal_run = run
  @journal = Journal.start(JournalPlace { run, generation: @generation + 1 }, edit @cache)
}
