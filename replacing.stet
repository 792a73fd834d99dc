// Replacing a phrase throughout a folder.

part of folderfs

// Replaces a phrase in each file that's directly in a folder, from left to right, and returns the
// sorted names that had it. The phrase can't be empty, or hold CR or LF. If a file can't be read,
// or there's no room for all the new contents, no file is changed.
pub fn Volume.replace_in_folder(edit self, path: Str, phrase: [u8], replacement: [u8]) -> List<Text>
    fails Error {
  // If it's refused, or finds nothing, no file has changed.
  claim if fails { @store.cache.is_stopped or @keeps_records(old self) }
  claim if succeeds and result.is_empty() { @tree.keeps_records(old @tree) }

  folder = @find_folder(path)
  check_phrase(phrase)
  names = @search(path, phrase)
  if names.is_empty() { return names }
  originals = @read_named(folder, Set.of(names))

  // Making room may commit, so it's done once. Between files, it could make half the call durable.
  var files = List<(Owner, Size)>()
  for location, bytes in originals {
    size = size_once_replaced(bytes, phrase, replacement) else fail Error.no_space
    if size > 0 { files.push((@tree.home(location), size)) }
  }

  @make_room(files: files)
  @write_replaced(originals, phrase, replacement)
  names
}

fn Volume.write_replaced(
  edit self,
  originals: Map<Location, List<u8>>,
  phrase: [u8],
  replacement: [u8],
) {
  // It can't be left half done, unless the volume stops, and then none of it is durable.
  claim if fails { @store.cache.is_stopped }
  claim never uses Store.commit
  claim never uses Store.log

  claim every other: Location {
    originals.has(other) or @tree.record_at(other) == (old @tree).record_at(other)
  }

  // The old contents go last, so that the new ones land just where they were counted.
  var replaced = Contents {}
  for location, bytes in originals {
    home = @tree.home(location)
    @tree.edit_contents(location, (edit stored) => {
      replaced.pieces.append(stored.pieces.take())
      @store.write(edit stored, home, 0, bytes.replace(phrase, replacement))
    })
  }

  @store.release(replaced)
}

// Returns the bytes of some of a folder's files. A file that has several of the names comes once.
fn Volume.read_named(edit self, folder: FolderId, names: Set<Text>) -> Map<Location, List<u8>> {
  claim @keeps_handles(old self)
  claim if succeeds {
    every location, _ in result {
      any name in names { @tree.leads_to(Place { folder, name }, location) }
    }
  }

  var files = List<NamedFile>(), seen = Set<FileId>()
  for file in take @tree.files_in(folder) {
    invariant every each in files { names.has(each.name) }

    if names.has(file.name) and seen.add(file.id) { files.push(file) }
  }

  reading = Reading.new(files, :few_requests)
  var found = Map<Location, List<u8>>()
  for number, file in reading.files {
    var whole = List<u8>()
    whole.reserve_exact(file.contents.size())
    reading.each_piece_of(number, edit @store, (bytes, _) => whole.extend(bytes))
    found[@tree.locate(Place { folder, name: file.name })] = whole
  }

  found
}

// It only counts, so that a result that no disk could hold is refused before it's built. Returns
// none if that's too large for a size.
fn size_once_replaced(bytes: [u8], phrase: [u8], replacement: [u8]) -> Size? {
  require phrase.size > 0
  spec exact = exact_size(bytes, phrase, replacement)
  claim if result is some(size) { size == exact } else { exact > 1 << 56 }

  var size: Size = 0, rest = bytes
  while rest.find_bytes(phrase) is some(start) {
    invariant size + exact_size(rest, phrase, replacement) == exact

    size = try Size.of(size + start + replacement.size)
    rest = rest[start + phrase.size..]
  }

  Size.of(size + rest.size)
}

spec fn exact_size(bytes: [u8], phrase: [u8], replacement: [u8]) -> Int {
  bytes.replace(phrase, replacement).size
}
