// The part of the tree that's saved with each commit, and read when the volume is mounted.

part of tree

pub fn Tree.encode(self) -> List<u8> {
  var out = List<u8>()
  put_number(edit out, @next_id)
  put_number(edit out, @names_weight)
  out.push(u8(Int(@has_lost_files)))

  // The folders go breadth first, so that no depth of nesting needs recursion.
  var waiting = Deque<FolderId>()
  waiting.push_back(root)
  while waiting.pop_front() is some(id) {
    folder = @folders[id]
    out.push(if @to_regroup.has(id) { 1 } else { 0 })
    folder.saved_listing.encode(edit out)
    put_number(edit out, folder.subfolders.size)
    for name, subfolder in folder.subfolders {
      cursor.put_length_prefixed(edit out, name)
      put_number(edit out, Int(subfolder))
      waiting.push_back(subfolder)
    }
  }

  @encode_shared(edit out, @shared.keys())
  for folder, changes in @carried { encode_changes(edit out, folder, changes) }
  for folder, listing in @listings { encode_changes(edit out, folder, listing.changes) }
  out
}

fn encode_changes(edit out: List<u8>, folder: FolderId, changes: Changes) {
  if changes.is_empty() { return }
  put_number(edit out, Int(folder))
  put_number(edit out, changes.size)
  for name, change in changes { encode_change(edit out, name, change) }
}

fn Tree.encode_shared(self, edit out: List<u8>, ids: [FileId]) {
  put_number(edit out, ids.size)
  for id in ids {
    file = @shared[id]
    file.record.encode(edit out)
    put_number(edit out, file.names.size)
    for place in file.names {
      put_number(edit out, Int(place.folder))
      cursor.put_length_prefixed(edit out, place.name)
    }

    put_number(edit out, file.copies.size)
    for each in file.copies {
      put_number(edit out, Int(each.folder))
      each.piece.encode(edit out)
    }
  }
}

pub fn Tree.decode(bytes: [u8], version: Version) -> Tree {
  var tree = Tree.new(), input = cursor.new(bytes)
  {
    tree.next_id = input.varint_size()
    tree.names_weight = input.varint_size()
    tree.has_lost_files = version >= 4 and input.u8() != 0
    tree.decode_folders(edit input)
    tree.decode_shared(edit input, version)
    while not input.is_at_end() { tree.decode_changes(edit input) }
  } catch cursor.Error(_) {
    fail Error.damaged
  }

  tree.mark_synced()
  tree
}

fn Tree.decode_folders(edit self, edit input: Cursor) {
  var waiting = Deque<FolderId>()
  waiting.push_back(root)
  while waiting.pop_front() is some(id) {
    if input.u8() != 0 { @to_regroup.add(id) }
    @folders[id].saved_listing = Contents.decode(edit input)
    for _ in 0..input.varint_size() {
      place = Place { folder: id, name: decode_name(edit input) }
      subfolder = FolderId(@decode_id(edit input))
      if @folders.has(subfolder) or @folder_at(place) is not none { fail Error.damaged }
      @folders[id].subfolders[place.name] = subfolder
      @folders[subfolder] = Folder { place }
      waiting.push_back(subfolder)
    }
  }
}

fn Tree.decode_shared(edit self, edit input: Cursor, version: Version) {
  for _ in 0..input.varint_size() {
    record = Record.decode(edit input)
    if Int(record.id) >= @next_id { fail Error.damaged }
    var names = List<Place>()
    for _ in 0..input.varint_size() {
      folder = @decode_folder_id(edit input)
      names.push(Place { folder, name: decode_name(edit input) })
    }

    if names.size == 1 or @shared.has(record.id) { fail Error.damaged }
    var file = SharedFile.new(record, names)
    if version > 1 {
      file.copies = @decode_copies(edit input, file.record.contents)
    }

    @shared.put(file.record.id, file)
  }
}

fn Tree.decode_copies(self, edit input: Cursor, original: Contents) -> List<FolderCopy> {
  var copies = List<FolderCopy>()
  for _ in 0..input.varint_size() {
    [piece] = original.pieces else fail Error.damaged
    folder = @decode_folder_id(edit input)
    copies.push(FolderCopy { folder, piece: Piece.decode(edit input, piece.size) })
  }

  copies
}

fn Tree.decode_changes(edit self, edit input: Cursor) {
  folder = @decode_folder_id(edit input)
  edit changes = @carried.get_or_insert(folder, Changes())
  for _ in 0..input.varint_size() {
    count = changes.size
    decode_change(edit input, edit changes)
    if changes.size > count { @carried_weight += name_weight(changes.key_at(count)) }
  }
}

fn Tree.decode_folder_id(self, edit input: Cursor) -> FolderId {
  folder = FolderId(input.varint_size())
  if not @folders.has(folder) { fail Error.damaged }
  folder
}

fn Tree.decode_id(self, edit input: Cursor) -> Int {
  id = input.varint_size()
  if id >= @next_id { fail Error.damaged }
  id
}
