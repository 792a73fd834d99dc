// Reading and writing parts of a file, through a handle that follows it whatever happens to its
// names.

part of folderfs

pub type Handle = tree.Handle

// Opens a file that exists.
pub fn Volume.open(edit self, path: Str) -> Handle fails Error {
  claim if succeeds and @has_read_well { @tree.record_of(result) is not none }

  location = @locate(path)
  @tree.open(location)
}

pub fn Volume.close(edit self, handle: Handle) fails Error {
  @check_running()
  if @tree.close(handle) is some(unused) { @store.release(unused) }
}

pub fn Volume.size_of(self, handle: Handle) -> Size fails Error {
  // A handle that's open is never refused, and it's answered from its own record.
  claim if @tree.record_of(handle) is some(record) and not @store.cache.is_stopped {
    succeeds and result == record.contents.size()
  }

  @check_running()
  @tree.size_at(@tree.follow(handle))
}

// Returns `size` bytes from `offset` on, or fewer if the file ends first.
pub fn Volume.read_at(edit self, handle: Handle, offset: Size, size: Size) -> List<u8> fails Error {
  @begin_call()
  location = @tree.follow(handle)
  @tree.with_record(location, record => @store.read(record.contents, offset, size))
}

// Writes all of `bytes`, or none. If `offset` is past the file's end, the gap is filled with zeros.
pub fn Volume.write_at(edit self, handle: Handle, offset: Size, bytes: [u8]) fails Error {
  @begin_call()
  location = @tree.follow(handle)
  if not bytes.is_empty() { @write_part(location, offset, bytes) }
}

// Cuts a file short, or extends it with zeros.
pub fn Volume.resize(edit self, handle: Handle, size: Size) fails Error {
  @begin_call()
  location = @tree.follow(handle)
  if size > @size_of(handle) {
    @write_part(location, size, [])
  } else {
    @rescue(location, at_least: :sound)
    @tree.edit_contents(location, (edit stored) => @store.truncate(edit stored, size))
  }
}

fn Volume.write_part(edit self, location: Location, offset: Size, bytes: [u8]) {
  first_piece = min(offset, @tree.size_at(location)) / group_size
  @make_room(piece_count(offset + bytes.size) - first_piece)
  @rescue(location, at_least: :sound)
  home = @tree.home(location)
  @tree.edit_contents(location, (edit stored) => @store.write(edit stored, home, offset, bytes))
}
