// What it means for the names, the shared table and the open files to agree. It's only for proofs,
// and says nothing of the listings that aren't loaded.

part of tree

type Listings = Map<FolderId, Listing>
type Table = Map<FileId, SharedFile>

spec fn entry_at(listings: Listings, place: Place) -> Entry? {
  listing = listings.get(place.folder) else return none
  listing.find(place.name)
}

spec fn record_in(table: Table, id: FileId) -> Record? { table.get(id)?.record }

spec fn names_in(table: Table, id: FileId) -> [Place] {
  if table.get(id) is some(file) { file.names } else { [] }
}

spec fn copies_in(table: Table, id: FileId) -> [FolderCopy] {
  if table.get(id) is some(file) { file.copies } else { [] }
}

pub spec fn Tree.is_sound(self) -> Bool { agree(@listings, @shared, @open_files, @next_id) }

spec fn agree(
  listings: Listings,
  table: Table,
  open_files: Map<FileId, OpenFile>,
  next_id: Int,
) -> Bool {
  opaque
  has_true_rows(listings, table, next_id)
    and has_true_entries(listings, table, next_id)
    and embeds_each_once(listings)
    and has_true_locations(listings, table, open_files)
}

// Each name in a row of the table leads to that row.
spec fn has_true_rows(listings: Listings, table: Table, next_id: Int) -> Bool {
  (every id: FileId {
    if record_in(table, id) is some(record) {
      record.id == id and Int(id) < next_id and are_distinct(names_in(table, id))
    }
  })
    and every id: FileId {
      every place: Place {
        if names_in(table, id).has(place) and listings.has(place.folder) {
          entry_at(listings, place) == :shared(id)
        }
      }
    }
}

// A name that leads to a row is in it, and a record that's embedded has no row.
spec fn has_true_entries(listings: Listings, table: Table, next_id: Int) -> Bool {
  every place: Place {
    match entry_at(listings, place) {
      some(:shared(id)) => names_in(table, id).has(place)
      some(:embedded(record)) => record_in(table, record.id) is none and Int(record.id) < next_id
      none => true
    }
  }
}

spec fn embeds_each_once(listings: Listings) -> Bool {
  every one: Place {
    every other: Place {
      if entry_at(listings, one) is some(:embedded(a))
          and entry_at(listings, other) is some(:embedded(b))
          and a.id == b.id {
        one == other
      }
    }
  }
}

// An open file's record is where its handles look for it.
spec fn has_true_locations(
  listings: Listings,
  table: Table,
  open_files: Map<FileId, OpenFile>,
) -> Bool {
  every id: FileId {
    if open_files.get(id) is some(open) { record_at(listings, table, open.location)?.id == id }
  }
}

spec fn record_at(listings: Listings, table: Table, location: Location) -> Record? {
  match location {
    :embedded(place) => if entry_at(listings, place) is some(:embedded(record)) {
      record
    } else {
      none
    }
    :shared(id) => record_in(table, id)
  }
}

pub spec fn Tree.record_at(self, location: Location) -> Record? {
  record_at(@listings, @shared, location)
}

// The record that a name leads to.
pub spec fn Tree.record_named(self, place: Place) -> Record? {
  match entry_at(@listings, place) {
    some(:embedded(record)) => record
    some(:shared(id)) => record_in(@shared, id)
    none => none
  }
}

pub spec fn Tree.leads_to(self, place: Place, location: Location) -> Bool {
  match entry_at(@listings, place) {
    some(:embedded(_)) => location == :embedded(place)
    some(:shared(id)) => location == :shared(id)
    none => false
  }
}

pub spec fn Tree.is_open(self, handle: Handle) -> Bool {
  @open_files.get(handle.file) is some(open) and open.serials.has(handle.serial)
}

// The record that a handle leads to.
pub spec fn Tree.record_of(self, handle: Handle) -> Record? {
  if @open_files.get(handle.file) is some(open) and open.serials.has(handle.serial) {
    @record_at(open.location)
  } else {
    none
  }
}

// Each handle that led to a record still leads to it, with the same contents.
pub spec fn Tree.keeps_handles(self, earlier: Tree) -> Bool {
  every handle: Handle {
    earlier.record_of(handle) is none or @record_of(handle) == earlier.record_of(handle)
  }
}

// Each record that was loaded is still where it was, with the same pieces.
pub spec fn Tree.keeps_records(self, earlier: Tree) -> Bool {
  every location: Location {
    earlier.record_at(location) is none or @record_at(location) == earlier.record_at(location)
  }
}

// In a listing that isn't loaded, only the names that the table gives are known.
pub spec fn Tree.is_name_of(self, place: Place, id: FileId) -> Bool {
  if @listings.has(place.folder) {
    @record_named(place)?.id == id
  } else {
    names_in(@shared, id).has(place)
  }
}

spec fn Tree.is_gone(self, id: FileId) -> Bool {
  not @open_files.has(id) and every place: Place { not @is_name_of(place, id) }
}

pub proof fn a_record_is_embedded_exactly_when_it_has_one_name(
  tree: Tree,
  place: Place,
  id: FileId,
) {
  require tree.is_sound(), tree.is_name_of(place, id)
  claim (entry_at(tree.listings, place) is some(:embedded(_)))
    == every other: Place { other == place or not tree.is_name_of(other, id) }
  claim (entry_at(tree.listings, place) is some(:embedded(_))) == not tree.shared.has(id)

  if tree.shared.get(id) is some(file) {
    prove tree.is_name_of(file.names[0], id) and tree.is_name_of(file.names[1], id)
  }
}

pub proof fn an_open_handle_leads_to_its_file(tree: Tree, handle: Handle) {
  require tree.is_sound(), tree.is_open(handle)
  claim tree.record_of(handle) is some(record) and record.id == handle.file

  // Each of the file's names leads to that same record, so they all see what the handle writes.
  claim every place: Place {
    if tree.record_named(place) is some(named) and named.id == handle.file {
      tree.record_of(handle) == named
    }
  }
}

// Only the name at `place` may have changed, and it has `entry` now.
spec fn has_one_change(listings: Listings, earlier: Listings, place: Place, entry: Entry?) -> Bool {
  earlier.has(place.folder)
    and (every folder: FolderId { listings.has(folder) == earlier.has(folder) })
    and every other: Place {
      entry_at(listings, other) == if other == place { entry } else { entry_at(earlier, other) }
    }
}

spec fn has_same_entries(listings: Listings, earlier: Listings) -> Bool {
  (every folder: FolderId { listings.has(folder) == earlier.has(folder) })
    and every place: Place { entry_at(listings, place) == entry_at(earlier, place) }
}

// Only the copies may differ.
spec fn has_same_rows(table: Table, earlier: Table) -> Bool {
  every id: FileId {
    record_in(table, id) == record_in(earlier, id) and names_in(table, id) == names_in(earlier, id)
  }
}

// The tree is still sound if it was, and no handle notices the change.
pub spec fn Tree.follows(self, earlier: Tree) -> Bool {
  if earlier.is_sound() { @is_sound() and @keeps_handles(earlier) } else { true }
}

// The handles of one file, if it's open, now look for its record at `location`.
spec fn has_moved(
  open_files: Map<FileId, OpenFile>,
  earlier: Map<FileId, OpenFile>,
  id: FileId,
  location: Location,
) -> Bool {
  every other: FileId {
    match earlier.get(other) {
      some(was) => open_files.get(other) is some(open)
        and identical(open.serials, was.serials)
        and open.location == if other == id { location } else { was.location }
      none => not open_files.has(other)
    }
  }
}

// A folder waits to be regrouped if it did before, if one of its entries has changed, or if it's
// the home of a shared file that has changed or has just come to it.
pub spec fn Tree.marks_changes(self, earlier: Tree) -> Bool {
  (every folder: FolderId {
    @to_regroup.has(folder) or not earlier.to_regroup.has(folder)
  })
    and (every place: Place {
      @to_regroup.has(place.folder)
        or entry_at(@listings, place) == entry_at(earlier.listings, place)
    })
    and every id: FileId {
      if names_in(@shared, id).first() is some(oldest) {
        @to_regroup.has(oldest.folder)
          or (names_in(earlier.shared, id).first() == oldest
            and record_in(@shared, id) == record_in(earlier.shared, id))
      }
    }
}

spec fn adds_mark(marks: Set<FolderId>, earlier: Set<FolderId>, folder: FolderId) -> Bool {
  marks.has(folder) and every other: FolderId { marks.has(other) or not earlier.has(other) }
}
