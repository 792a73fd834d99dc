// A folder's listing has the name of each of its files, with the file's record beside it. A listing
// is read when it's first needed, and has to be loaded before its names are looked up or changed.

part of tree

// A file keeps its id for life, wherever its record moves.
pub type FileId = distinct Int

pub data Record { id: FileId, contents: Contents = Contents {} }

pub type Listing = Map<Text, Record>

pub fn Tree.has_file(self, place: Place) -> Bool { @listings[place.folder].has(place.name) }

pub fn Tree.record(self, place: Place) -> read Record { @listings[place.folder][place.name] }

pub data NamedFile { name: Str, contents: read Contents }

pub fn Tree.files_in(self, folder: FolderId) -> List<NamedFile> {
  var files = List<NamedFile>()
  for name, record in @listings[folder] {
    files.push(NamedFile { name, contents: record.contents })
  }

  files
}

pub fn Tree.edit_contents(edit self, place: Place) -> edit Contents {
  @edit_listing(place.folder)[place.name].contents
}

// Every change to a listing goes through here, so that none is left out of the next sync.
fn Tree.edit_listing(edit self, folder: FolderId) -> edit Listing {
  @unsaved.add(folder)
  @listings[folder]
}

// Makes an empty file at a place that's free.
pub fn Tree.add_file(edit self, place: Place) {
  record = Record { id: FileId(@new_id()) }
  @add_entry(place, record)
}

// Removes a file, and returns its contents for the caller to release.
pub fn Tree.remove_file(edit self, place: Place) -> Contents { @take_entry(place).contents }

// Moves a file's name to a place that's free.
pub fn Tree.move_file(edit self, source: Place, target: Place) {
  @add_entry(target, @take_entry(source))
}

fn Tree.add_entry(edit self, place: Place, take entry: Record) {
  require not @has_file(place)

  @edit_listing(place.folder).put(place.name, entry)
  @names_weight += name_weight(place.name)
}

fn Tree.take_entry(edit self, place: Place) -> Record {
  @names_weight -= name_weight(place.name)
  @edit_listing(place.folder).swap_remove(place.name) else panic("no file is there")
}

pub fn Tree.mark_saved(edit self, folder: FolderId, take saved_listing: Contents) {
  @folders[folder].saved_listing = saved_listing
  @unsaved.swap_remove(folder)
}

pub fn Tree.encode_listing(self, folder: FolderId) -> List<u8> {
  var out = List<u8>()
  for name, record in @listings[folder] {
    cursor.put_length_prefixed(edit out, name)
    record.encode(edit out)
  }

  out
}

pub fn Tree.load_listing(edit self, folder: FolderId, bytes: [u8]) {
  var listing = Listing(), input = cursor.new(bytes)
  {
    while not input.is_at_end() {
      name = decode_name(edit input)
      if listing.put(name, @decode_record(edit input)) is not none { fail Error.damaged }
    }
  } catch cursor.Error(_) {
    fail Error.damaged
  }

  @listings[folder] = listing
}

fn Record.encode(self, edit out: List<u8>) {
  put_number(edit out, Int(@id))
  @contents.encode(edit out)
}

fn Tree.decode_record(self, edit input: Cursor) -> Record {
  id = FileId(@decode_id(edit input))
  Record { id, contents: Contents.decode(edit input) }
}
