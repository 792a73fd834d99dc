// Reading all of a folder's files together.

part of folderfs

// Calls `visit` with the name and contents of each file that's directly in a folder, in the order
// that's quickest to read.
pub fn Volume.scan<D: Device, E>(edit self, path: Str, visit: fn(Str, [u8]) fails E)
    fails E | Error {
  var whole = List<u8>()
  @each_piece_in(@find_folder(path), (name, bytes, is_last) => {
    whole.extend(bytes)
    if is_last {
      visit(name, whole)
      whole.clear()
    }
  })
}

// Returns the sorted names of the files, directly in a folder, that contain `needle`. It holds only
// a piece of a file at a time.
pub fn Volume.search(edit self, path: Str, needle: [u8]) -> List<Text> fails Error {
  claim @tree.keeps_records(old @tree)

  var names = List<Text>(), window = List<u8>(), is_found = false
  @each_piece_in(@find_folder(path), (name, bytes, is_last) => {
    // A match may have begun in an earlier piece.
    window.remove_range(0, max(window.size - needle.size, 0))
    window.extend(bytes)
    is_found = is_found or window.contains(needle)
    if is_last {
      if is_found { names.push(name) }
      window.clear()
      is_found = false
    }
  })

  names.sorted()
}

// Visits each file's pieces in order, and says which is its last. An empty file gets one visit.
fn Volume.each_piece_in<D: Device, E>(
  edit self,
  folder: FolderId,
  visit: fn(Str, [u8], Bool) fails E,
) fails E | Error {
  claim @keeps_handles(old self)

  @prepare_to_scan(folder)
  reading = Reading.new(@tree.files_in(folder), :few_requests)
  for number, file in reading.files {
    reading.each_piece_of(number, edit @store, (bytes, is_last) => visit(file.name, bytes, is_last))
  }
}
