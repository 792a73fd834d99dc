// What has changed in the tree since the last sync, for a record in the journal.

part of tree

// `has_others` stands for changes that take a commit: those to folders, those of regrouping, and
// any that are too many to list.
type Edits {
  names: Set<Place> = Set(),
  shared: Set<FileId> = Set(),
  to_regroup: List<FolderId> = [],
  has_others: Bool = false,
}

// Any more would hardly fit in a record.
const max_edits = 1000

pub fn Tree.is_synced(self) -> Bool {
  not @edits.has_others and @edits.names.is_empty() and @edits.shared.is_empty()
}

pub fn Tree.can_log(self) -> Bool { not @edits.has_others }

pub fn Tree.mark_synced(edit self) { @edits = Edits {} }

pub fn Tree.note_other_edit(edit self) { @edits = Edits { has_others: true } }

fn Tree.note_name_edit(edit self, place: Place) {
  if @edits.names.size >= max_edits { @note_other_edit() }
  if not @edits.has_others { @edits.names.add(place) }
}

fn Tree.note_shared_edit(edit self, id: FileId) {
  if @edits.shared.size >= max_edits { @note_other_edit() }
  if not @edits.has_others { @edits.shared.add(id) }
}

pub fn Tree.mark_to_regroup(edit self, folder: FolderId) {
  if @to_regroup.add(folder) { @edits.to_regroup.push(folder) }
}

pub fn Tree.encode_edits(self) -> List<u8> {
  require @can_log()

  var out = List<u8>()
  put_number(edit out, @next_id)
  put_number(edit out, @names_weight)
  put_number(edit out, @edits.to_regroup.size)
  for folder in @edits.to_regroup { put_number(edit out, Int(folder)) }

  // A row that has changed is removed, and then added as it is now.
  put_number(edit out, @edits.shared.size)
  for id in @edits.shared { put_number(edit out, Int(id)) }
  @encode_shared(edit out, @edits.shared.keys().filter(id => @shared.has(id)))

  for place in @edits.names {
    listing = @listings[place.folder]
    var change: Entry? = none
    if listing.has(place.name) { change = listing.with_entry(place.name, entry => entry) }
    encode_changes(edit out, place.folder, Map.of_pairs([(place.name, change)]))
  }

  out
}

// Repeats some edits, before any listing is loaded.
pub fn Tree.replay(edit self, edits: [u8]) {
  require @listings.is_empty()

  var input = cursor.new(edits)
  {
    @next_id = input.varint_size()
    @names_weight = input.varint_size()
    for _ in 0..input.varint_size() {
      folder = @decode_folder_id(edit input)
      @to_regroup.add(folder)
    }

    for _ in 0..input.varint_size() { @shared.swap_remove(FileId(input.varint_size())) }
    @decode_shared(edit input, current_version)
    while not input.is_at_end() { @decode_changes(edit input) }
  } catch cursor.Error(_) {
    fail Error.damaged
  }

  // The last record may never have been flushed, so the next sync can't rely on it.
  @note_other_edit()
}
