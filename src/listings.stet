// A folder's listing has the name of each of its files, with the file's record beside it. A listing
// is read when it's first needed, and has to be loaded before its names are looked up or changed.

part of tree

// A file keeps its id for life, wherever its record moves.
pub type FileId = distinct Int

pub data Record { id: FileId, contents: Contents = Contents {} }

// A file's record is embedded exactly when it has one name.
pub type Entry = embedded(Record) | shared(FileId)

pub type Listing = Map<Text, Entry>

// Where a file's record is at the moment.
pub type Location = embedded(Place) | shared(FileId)

pub fn Tree.has_file(self, place: Place) -> Bool { @listings[place.folder].has(place.name) }

pub fn Tree.locate(self, place: Place) -> Location {
  match @listings[place.folder][place.name] {
    :embedded(_) => :embedded(place)
    :shared(id) => :shared(id)
  }
}

pub fn Tree.record(self, location: Location) -> read Record { @record_at(location) }

fn Tree.record_at(self, location: Location) -> edit Record {
  match location {
    :embedded(place) => match edit @listings[place.folder][place.name] {
      :embedded(record) => record
      :shared(_) => panic("the record has moved since it was located")
    }
    :shared(id) => @shared[id].record
  }
}

pub fn Tree.name_count(self, location: Location) -> Size {
  match location {
    :embedded(_) => 1
    :shared(id) => @shared[id].names.size
  }
}

// Whose groups a file's data belongs in: the folder of its oldest name.
pub fn Tree.home(self, location: Location) -> Owner {
  match location {
    :embedded(place) => :folder(place.folder)
    :shared(id) => {
      oldest = @shared[id].names.first() else return :no_folder
      :folder(oldest.folder)
    }
  }
}

pub data NamedFile { name: Str, contents: read Contents }

pub fn Tree.files_in(self, folder: FolderId) -> List<NamedFile> {
  var files = List<NamedFile>()
  for name, entry in @listings[folder] {
    files.push(match entry {
      :embedded(record) => NamedFile { name, contents: record.contents }
      :shared(id) => NamedFile { name, contents: @shared[id].record.contents }
    })
  }

  files
}

pub fn Tree.edit_contents(edit self, location: Location) -> edit Contents {
  if location is :embedded(place) { @unsaved.add(place.folder) }
  @regroup_later(location)
  @record_at(location).contents
}

// Makes an empty file at a place that's free.
pub fn Tree.add_file(edit self, place: Place) {
  record = Record { id: FileId(@new_id()) }
  @add_entry(place, :embedded(record))
}

// Gives a file another name, at a place that's free.
pub fn Tree.link_file(edit self, source: Place, target: Place) {
  id = @record(@locate(source)).id
  if @shared.has(id) {
    @shared[id].add_name(target)
  } else {
    :embedded(record) = @take_entry(source) else panic("a record is in the table or embedded")
    @shared[id] = SharedFile.new(record, [source, target])
    @add_entry(source, :shared(id))
  }

  @add_entry(target, :shared(id))
}

// The name that a file's record would move back to if this one were removed.
pub fn Tree.only_other_name(self, place: Place) -> Place? {
  :shared(id) = @listings[place.folder][place.name] else return none
  [first, second] = @shared[id].names else return none
  if first == place { second } else { first }
}

// Removes one of a file's names. If that ends the file, returns the contents for the caller to
// release. The listing of `only_other_name` has to be loaded.
pub fn Tree.remove_name(edit self, place: Place) -> Contents? {
  match @take_entry(place) {
    :embedded(record) => {
      if not @open_files.has(record.id) { return record.contents }
      @keep_nameless(record)
    }
    :shared(id) => {
      file = @shared.swap_remove(id) else panic("a shared entry has a row in the table")
      match file.without_name(place) {
        :still_shared(rest) => {
          @shared[id] = rest
          @regroup_later(:shared(id))  // Its oldest name may now be in another folder.
        }
        :last_name(last, record) => @embed_record(last, record)
      }
    }
  }

  none
}

fn Tree.embed_record(edit self, place: Place, take record: Record) {
  _ = @take_entry(place)
  @add_entry(place, :embedded(record))
}

// Moves a file's name to a place that's free.
pub fn Tree.move_file(edit self, source: Place, target: Place) {
  entry = @take_entry(source)
  if entry is :shared(id) { @shared[id].move_name(source, target) }
  @add_entry(target, entry)
}

// A record only gets a name through here, so no rename or link can leave a handle behind.
fn Tree.add_entry(edit self, place: Place, take entry: Entry) {
  require not @has_file(place)

  match entry {
    :embedded(record) => @note_move(record.id, :embedded(place))
    :shared(id) => @note_move(id, :shared(id))
  }

  @mark_changed(place.folder)
  @listings[place.folder].put(place.name, entry)
  @names_weight += name_weight(place.name)
}

fn Tree.take_entry(edit self, place: Place) -> Entry {
  @names_weight -= name_weight(place.name)
  @mark_changed(place.folder)
  @listings[place.folder].swap_remove(place.name) else panic("no file is there")
}

fn Tree.mark_changed(edit self, folder: FolderId) {
  @unsaved.add(folder)
  @to_regroup.add(folder)
}

pub fn Tree.mark_saved(edit self, folder: FolderId, take saved_listing: Contents) {
  @folders[folder].saved_listing = saved_listing
  @unsaved.swap_remove(folder)
}

const embedded_tag: u8 = 0
const shared_tag: u8 = 1

pub fn Tree.encode_listing(self, folder: FolderId) -> List<u8> {
  var out = List<u8>()
  for name, entry in @listings[folder] {
    cursor.put_length_prefixed(edit out, name)
    match entry {
      :embedded(record) => {
        out.push(embedded_tag)
        record.encode(edit out)
      }
      :shared(id) => {
        out.push(shared_tag)
        put_number(edit out, Int(id))
      }
    }
  }

  out
}

pub fn Tree.load_listing(edit self, folder: FolderId, bytes: [u8]) {
  var listing = Listing(), input = cursor.new(bytes)
  {
    while not input.is_at_end() {
      name = decode_name(edit input)
      if listing.put(name, @decode_entry(edit input)) is not none { fail Error.damaged }
    }
  } catch cursor.Error(_) {
    fail Error.damaged
  }

  @listings[folder] = listing
}

fn Tree.decode_entry(self, edit input: Cursor) -> Entry {
  tag = input.u8()
  if tag == embedded_tag { return :embedded(@decode_record(edit input)) }
  id = FileId(@decode_id(edit input))
  if tag != shared_tag or not @shared.has(id) { fail Error.damaged }
  :shared(id)
}

fn Record.encode(self, edit out: List<u8>) {
  put_number(edit out, Int(@id))
  @contents.encode(edit out)
}

fn Tree.decode_record(self, edit input: Cursor) -> Record {
  id = FileId(@decode_id(edit input))
  Record { id, contents: Contents.decode(edit input) }
}
