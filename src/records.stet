// Finding and changing files' records. A folder's listing is read when it's first needed, and has
// to be loaded before its names are looked up or changed.

part of tree

// Where a file's record is at the moment.
pub type Location = embedded(Place) | shared(FileId)

pub fn Tree.has_file(self, place: Place) -> Bool { @listings[place.folder].has(place.name) }

pub fn Tree.locate(self, place: Place) -> Location {
  claim @leads_to(place, result)

  id = @shared_id(place) else return :embedded(place)
  :shared(id)
}

fn Tree.shared_id(self, place: Place) -> FileId? {
  claim entry_at(@listings, place) is some(entry)
    and result == if entry is :shared(id) { some(id) } else { none }

  @listings[place.folder].with_entry(place.name, entry => {
    if entry is :shared(id) { id } else { none }
  })
}

// Shows `use` a file's record.
pub fn Tree.with_record<R: Owned, E>(self, location: Location, use: fn(Record) -> R fails E) -> R
    fails E {
  match location {
    :embedded(place) if @is_carried(location) => use(@carried_record(place))
    :embedded(place) =>
      @listings[place.folder].with_entry(place.name, entry => use(embedded_record(entry)))
    :shared(id) => use(@shared[id].record)
  }
}

fn embedded_record(entry: Entry) -> edit Record {
  match edit entry {
    :embedded(record) => record
    :shared(_) => panic("the record has moved since it was located")
  }
}

pub fn Tree.size_at(self, location: Location) -> Size {
  @with_record(location, record => record.contents.size())
}

pub fn Tree.name_count(self, location: Location) -> Size {
  match location {
    :embedded(_) => 1
    :shared(id) => @shared[id].names.size
  }
}

// Whose groups a file's data belongs in: the folder of its oldest name.
pub fn Tree.home(self, location: Location) -> Owner {
  match location {
    :embedded(place) => :folder(place.folder)
    :shared(id) => {
      oldest = @shared[id].names.first() else return :no_folder
      :folder(oldest.folder)
    }
  }
}

// If `contents` is the folder's copy of a shared file, `original` is what it's a copy of.
pub data NamedFile {
  id: FileId,
  folder: FolderId,
  name: Str,
  contents: Contents,
  original: Piece? = none,
}

// Returns a folder's files, sorted by name.
pub fn Tree.files_in(self, folder: FolderId) -> List<NamedFile> {
  var files = List<NamedFile>()
  for NamedEntry { name, entry } in take @listings[folder].entries() {
    files.push(match take entry {
      :embedded(record) => NamedFile { id: record.id, folder, name, contents: take record.contents }
      :shared(id) => {
        contents = @shared[id].record.contents
        if @shared[id].copy_in(folder) is some(piece) {
          original = contents.pieces[0]
          NamedFile { id, folder, name, contents: Contents { pieces: [piece] }, original }
        } else {
          NamedFile { id, folder, name, contents }
        }
      }
    })
  }

  files
}

// Lets `change` edit a file's contents.
pub fn Tree.edit_contents<E>(edit self, location: Location, change: fn(edit Contents) fails E)
    fails E {
  claim if (old self).is_sound() { @is_sound() }
  claim @marks_changes(old self)

  claim every other: Location {
    other == location or @record_at(other) == (old self).record_at(other)
  }

  // No copy outlives the contents that it was made from, and a change that fails costs none.
  claim if location is :shared(id) {
    if succeeds or copies_in(old @shared, id).is_empty() {
      copies_in(@shared, id).is_empty()
    } else {
      identical(self, old self)
    }
  }

  if location is :shared(id) and not @shared[id].copies.is_empty() {
    var changed = copy @shared[id].record.contents
    change(edit changed)
    @outdate_copies(id)
    return @edit_pieces(location, (edit contents) => { contents = copy changed })
  }

  if location is :shared(id) { @outdate_copies(id) }
  if location is :embedded(place) and @is_carried(location) {
    @note_other_edit()
    return change(edit @carried_record(place).contents)
  }

  @edit_pieces(location, change)
}

// For moving a file's pieces without changing its bytes.
fn Tree.edit_pieces<E>(edit self, location: Location, change: fn(edit Contents) fails E) fails E {
  claim if (old self).is_sound() { @is_sound() }
  claim @marks_changes(old self)
  claim every other: Location {
    other == location or @record_at(other) == (old self).record_at(other)
  }

  claim every id: FileId { @shared.get(id)?.copies == (old @shared).get(id)?.copies }

  @regroup_later(location)
  match location {
    :embedded(place) => @edit_listing(place).edit_contents(place.name, change)
    :shared(id) => {
      @note_shared_edit(id)
      change(edit @shared[id].record.contents)
    }
  }
}

// Makes an empty file at a place that's free.
pub fn Tree.add_file(edit self, place: Place) {
  claim @follows(old self) and @marks_changes(old self)

  record = Record { id: FileId(@new_id()) }
  @add_entry(place, :embedded(record))
}

// Gives a file another name, at a place that's free.
pub fn Tree.link_file(edit self, source: Place, target: Place) {
  claim @follows(old self) and @marks_changes(old self)
  claim if (old self).is_sound() {
    every place: Place {
      @record_named(place) == (old self).record_named(if place == target { source } else { place })
    }
  }

  if @shared_id(source) is some(id) {
    @shared[id].add_name(target)
    @add_entry(target, :shared(id))
    proof a_name_is_added(old self, self, id, source, target)
  } else {
    :embedded(record) = @take_entry(source) else panic("a record is in the table or embedded")
    id = record.id
    @shared[id] = SharedFile.new(record, [source, target])
    @add_entry(source, :shared(id))
    @add_entry(target, :shared(id))
    proof a_record_is_shared(old self, self, id, source, target)
  }
}

// The name that a file's record would move back to if this one were removed.
pub fn Tree.only_other_name(self, place: Place) -> Place? {
  id = try @shared_id(place)
  [first, second] = @shared[id].names else return none
  if first == place { second } else { first }
}

// Removes one of a file's names. If that ends the file, returns the contents for the caller to
// release. The listing of `only_other_name` has to be loaded.
pub fn Tree.remove_name(edit self, place: Place) -> Contents? {
  claim @follows(old self) and @marks_changes(old self)
  claim if (old self).is_sound() {
    every other: Place {
      @record_named(other) == if other == place { none } else { (old self).record_named(other) }
    }
  }

  // Data is only given up when no name and no handle leads to it.
  claim if (old self).is_sound() and result is some(contents) {
    (old self).record_named(place) is some(record)
      and record.contents == contents
      and @is_gone(record.id)
  }

  match @take_entry(place) {
    :embedded(record) => {
      if not @open_files.has(record.id) { return record.contents }
      spec id = record.id
      @keep_nameless(record)
      proof a_record_loses_its_name(old self, self, id, place)
    }
    :shared(id) => {
      @note_shared_edit(id)
      file = @shared.swap_remove(id) else panic("a shared entry has a row in the table")
      match file.without_name(place) {
        :still_shared(rest) => {
          @shared[id] = rest
          proof a_name_is_removed(old self, self, id, place)
        }
        :last_name(last, record) => {
          @embed_record(last, record)
          proof a_record_is_embedded(old self, self, id, place, last)
        }
      }
    }
  }

  none
}

fn Tree.embed_record(edit self, place: Place, take record: Record) {
  _ = @take_entry(place)
  @add_entry(place, :embedded(record))
}

// Moves a file's name to a place that's free.
pub fn Tree.move_file(edit self, source: Place, target: Place) {
  claim @follows(old self) and @marks_changes(old self)
  claim if (old self).is_sound() {
    every place: Place {
      @record_named(place)
        == if place == target {
          (old self).record_named(source)
        } else if place == source {
          none
        } else {
          (old self).record_named(place)
        }
    }
  }

  entry = @take_entry(source)
  if entry is :shared(id) { @shared[id].move_name(source, target) }
  @add_entry(target, entry)
  proof a_name_is_moved(old self, self, source, target)
}

// A record only gets a name through here, so no rename or link can leave a handle behind.
// allow(slow-guard): the check is a binary search, and a second entry would replace the first.
fn Tree.add_entry(edit self, place: Place, take entry: Entry) {
  require not @has_file(place)
  claim adds_mark(@to_regroup, old @to_regroup, place.folder)
  claim entry_at(old @listings, place) is none
    and has_one_change(@listings, old @listings, place, entry)
  claim match entry {
    :embedded(record) => has_moved(@open_files, old @open_files, record.id, :embedded(place))
    :shared(id) => has_moved(@open_files, old @open_files, id, :shared(id))
  }

  match entry {
    :embedded(record) => @note_move(record.id, :embedded(place))
    :shared(id) => {
      @note_shared_edit(id)
      @note_move(id, :shared(id))
    }
  }

  @edit_listing(place).put(place.name, entry)
  @names_weight += name_weight(place.name)
}

fn Tree.take_entry(edit self, place: Place) -> Entry {
  claim entry_at(old @listings, place) == result
    and has_one_change(@listings, old @listings, place, none)
  claim has_same_rows(@shared, old @shared)
  claim adds_mark(@to_regroup, old @to_regroup, place.folder)
  claim if result is :shared(id) {
    every name in names_in(@shared, id) { @to_regroup.has(name.folder) }
  }

  @names_weight -= name_weight(place.name)
  entry = @edit_listing(place).remove(place.name)
  if entry is :shared(id) { @outdate_copies(id) }
  entry
}

// Fewer changes than this take too little memory to be worth merging.
const min_merged_changes = 16

// Every change to a listing goes through here.
fn Tree.edit_listing(edit self, place: Place) -> edit Listing {
  @note_name_edit(place)
  @mark_to_regroup(place.folder)
  listing = @listings[place.folder]
  if listing.changes.size >= min_merged_changes and listing.has_many_changes() {
    @merge_listing(place.folder)
  }

  @listings[place.folder]
}

pub fn Tree.mark_saved(edit self, folder: FolderId, take saved_listing: Contents) {
  @folders[folder].saved_listing = saved_listing
  @unsaved.swap_remove(folder)
  @note_other_edit()
}

// Has the next commit save a loaded listing again, in a new place.
pub fn Tree.mark_unsaved(edit self, folder: FolderId) { @unsaved.add(folder) }

pub fn Tree.merge_listing(edit self, folder: FolderId) {
  claim has_same_entries(@listings, old @listings)
  claim @follows(old self)

  if @listings[folder].changes.is_empty() { return }
  @listings[folder].merge()
  @unsaved.add(folder)
}

pub fn Tree.load_listing(edit self, folder: FolderId, rows: [u8]) {
  claim if not (old @listings).has(folder) { @keeps_handles(old self) }
  claim if fails { identical(self, old self) }

  changes = @carried.get(folder) else Changes()
  listing = Listing.decode(rows, changes, entry => match entry {
    :embedded(record) => Int(record.id) < @next_id
    :shared(id) => @shared.has(id)
  })

  @carried_weight -= changes_weight(changes)
  @carried.swap_remove(folder)
  @listings[folder] = listing
}
