// Each way of changing a file's names keeps a tree sound, and takes the file's handles along.

part of tree

// Only these two names and this file's row may have changed.
spec fn changes_only(before: Tree, after: Tree, id: FileId, one: Place, other: Place) -> Bool {
  after.next_id == before.next_id
    and (every folder: FolderId { after.listings.has(folder) == before.listings.has(folder) })
    and (every place: Place {
      place == one
        or place == other
        or entry_at(after.listings, place) == entry_at(before.listings, place)
    })
    and every file: FileId {
      file == id
        or (record_in(after.shared, file) == record_in(before.shared, file)
          and names_in(after.shared, file) == names_in(before.shared, file))
    }
}

// The file has a row with this record, whose names are its earlier ones with one gone and one new.
spec fn renames_in_row(before: Tree, after: Tree, id: FileId, gone: Place?, new: Place?) -> Bool {
  record_in(after.shared, id) == record_in(before.shared, id)
    and are_distinct(names_in(after.shared, id))
    and every place: Place {
      names_in(after.shared, id).has(place)
        == (new == place or (gone != place and names_in(before.shared, id).has(place)))
    }
}

proof fn a_name_is_added(before: Tree, after: Tree, id: FileId, source: Place, target: Place) {
  require changes_only(before, after, id, target, target)
  require entry_at(before.listings, source) == :shared(id)
  require before.listings.has(target.folder) and entry_at(before.listings, target) is none
  require entry_at(after.listings, target) == :shared(id)
  require not before.is_sound() or renames_in_row(before, after, id, none, target)
  require has_moved(after.open_files, before.open_files, id, :shared(id))
  claim after.follows(before)

  if before.is_sound() {
    prove has_true_rows(after.listings, after.shared, after.next_id)
    prove has_true_entries(after.listings, after.shared, after.next_id)
    prove embeds_each_once(after.listings)
    prove has_true_locations(after.listings, after.shared, after.open_files)
  }
}

proof fn a_record_is_shared(before: Tree, after: Tree, id: FileId, source: Place, target: Place) {
  require changes_only(before, after, id, source, target)
  require entry_at(before.listings, source) is some(:embedded(record))
    and record.id == id
    and record_in(after.shared, id) == record
  require before.listings.has(target.folder) and entry_at(before.listings, target) is none
  require entry_at(after.listings, source) == :shared(id),
    entry_at(after.listings, target) == :shared(id)
  require names_in(after.shared, id) == [source, target]
  require has_moved(after.open_files, before.open_files, id, :shared(id))
  claim after.follows(before)

  if before.is_sound() {
    prove has_true_rows(after.listings, after.shared, after.next_id)
    prove has_true_entries(after.listings, after.shared, after.next_id)
    prove embeds_each_once(after.listings)
    prove has_true_locations(after.listings, after.shared, after.open_files)
  }
}

proof fn a_record_loses_its_name(before: Tree, after: Tree, id: FileId, place: Place) {
  require changes_only(before, after, id, place, place)
  require entry_at(before.listings, place) is some(:embedded(record))
    and record.id == id
    and record_in(after.shared, id) == record
  require entry_at(after.listings, place) is none, names_in(after.shared, id).is_empty()
  require has_moved(after.open_files, before.open_files, id, :shared(id))
  claim after.follows(before)

  if before.is_sound() {
    prove has_true_rows(after.listings, after.shared, after.next_id)
    prove has_true_entries(after.listings, after.shared, after.next_id)
    prove has_true_locations(after.listings, after.shared, after.open_files)
  }
}

proof fn a_name_is_removed(before: Tree, after: Tree, id: FileId, place: Place) {
  require changes_only(before, after, id, place, place)
  require entry_at(before.listings, place) == :shared(id), entry_at(after.listings, place) is none
  require not before.is_sound() or renames_in_row(before, after, id, place, none)
  require identical(after.open_files, before.open_files)
  claim after.follows(before)

  if before.is_sound() {
    prove has_true_rows(after.listings, after.shared, after.next_id)
    prove has_true_entries(after.listings, after.shared, after.next_id)
    prove embeds_each_once(after.listings)
    prove has_true_locations(after.listings, after.shared, after.open_files)
  }
}

proof fn a_record_is_embedded(before: Tree, after: Tree, id: FileId, gone: Place, last: Place) {
  require changes_only(before, after, id, gone, last), before.listings.has(last.folder)
  require entry_at(before.listings, gone) == :shared(id), entry_at(after.listings, gone) is none
  require entry_at(after.listings, last) is some(:embedded(record))
    and record_in(before.shared, id) == record
  require record_in(after.shared, id) is none
  require not before.is_sound() or every place: Place {
    names_in(before.shared, id).has(place) == (place == gone or place == last)
  }

  require not before.is_sound()
    or has_moved(after.open_files, before.open_files, id, :embedded(last))
  claim after.follows(before)

  if before.is_sound() {
    prove has_true_rows(after.listings, after.shared, after.next_id)
    prove has_true_entries(after.listings, after.shared, after.next_id)
    prove embeds_each_once(after.listings)
    prove has_true_locations(after.listings, after.shared, after.open_files)
  }
}

proof fn a_name_is_moved(before: Tree, after: Tree, source: Place, target: Place) {
  require before.listings.has(target.folder),
    source == target or entry_at(before.listings, target) is none
  require entry_at(after.listings, target) == entry_at(before.listings, source)
  require source == target or entry_at(after.listings, source) is none
  require match entry_at(before.listings, source) {
    some(:embedded(record)) => changes_only(before, after, record.id, source, target)
      and has_same_rows(after.shared, before.shared)
      and has_moved(after.open_files, before.open_files, record.id, :embedded(target))
    some(:shared(id)) => changes_only(before, after, id, source, target)
      and (not before.is_sound() or renames_in_row(before, after, id, source, target))
      and has_moved(after.open_files, before.open_files, id, :shared(id))
    none => false
  }

  claim after.follows(before)

  if before.is_sound() {
    prove has_true_rows(after.listings, after.shared, after.next_id)
    prove has_true_entries(after.listings, after.shared, after.next_id)
    prove embeds_each_once(after.listings)
    prove has_true_locations(after.listings, after.shared, after.open_files)
  }
}
