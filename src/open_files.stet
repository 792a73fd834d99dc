// A handle names a file by its id, and the table of open files follows that file's record around.

part of tree

// An open file. Any mounted volume but the one that gave it out takes it for closed.
pub type Handle { file: FileId, serial: Int }

type OpenFile { location: Location, serials: Set<Int> = Set() }

pub fn Tree.open(edit self, location: Location) -> Handle {
  require not @is_carried(location)
  claim @follows(old self)
  claim if (old self).is_sound() {
    @record_of(result) is some(record) and record == (old self).record_at(location)
  }

  handle = Handle { file: @with_record(location, record => record.id), serial: @next_serial }
  @next_serial += 1
  @open_files.get_or_insert(handle.file, OpenFile { location }).serials.add(handle.serial)
  handle
}

pub fn Tree.follow(self, handle: Handle) -> Location {
  open = @open_files.get(handle.file) else fail Error.closed_handle
  if not open.serials.has(handle.serial) { fail Error.closed_handle }
  open.location
}

// If the handle was all that kept its file, returns the contents for the caller to release.
pub fn Tree.close(edit self, handle: Handle) -> Contents? {
  claim if (old self).is_sound() {
    @is_sound() and every other: Handle {
      other == handle or @record_of(other) == (old self).record_of(other)
    }
  }

  // Data is only given up when no name and no handle leads to it.
  claim if succeeds and (old self).is_sound() and result is some(contents) {
    (old self).record_of(handle)?.contents == contents and @is_gone(handle.file)
  }

  location = @follow(handle)
  edit serials = @open_files[handle.file].serials
  serials.swap_remove(handle.serial)
  if not serials.is_empty() { return none }

  @open_files.swap_remove(handle.file)
  if @name_count(location) > 0 { return none }
  @note_shared_edit(handle.file)
  @shared.swap_remove(handle.file)?.record.contents
}

// Drops the files that only the handles of an earlier mount were keeping, and returns their
// contents for the caller to release.
pub fn Tree.drop_nameless(edit self) -> List<Contents> {
  require @open_files.is_empty()

  var unused = List<Contents>()
  for _, file in @shared {
    if file.names.is_empty() { unused.push(file.record.contents) }
  }

  if not unused.is_empty() { @note_other_edit() }
  @shared.retain((_, file) => not file.names.is_empty())
  unused
}

// A file that loses its last name while it's open waits in the shared table until it's closed.
fn Tree.keep_nameless(edit self, take record: Record) {
  id = record.id
  @shared[id] = SharedFile.new(record, [])
  @note_shared_edit(id)
  @note_move(id, :shared(id))
}

fn Tree.note_move(edit self, id: FileId, take location: Location) {
  claim has_moved(@open_files, old @open_files, id, location)

  if edit @open_files.get(id) is some(open) { open.location = location }
}
