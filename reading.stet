// Reading many files in one pass over the disk, for scans, searches and replacements.

part of folderfs

// `files` are in the order that they're on the disk, and `pieces` has all of theirs end to end, so
// that reading one file can fetch those that follow it. `starts` says where each file's begin.
type Reading { files: List<NamedFile>, pieces: List<Piece>, starts: List<Size>, aim: Aim }

fn Reading.new(take files: List<NamedFile>, aim: Aim) -> Reading {
  claim every file in result.files { (old files).has(file) }

  files.sort_by_int(file => file.contents.position())
  var pieces = List<Piece>(), starts = List<Size>()
  for file in files {
    starts.push(pieces.size)
    pieces.extend(file.contents.pieces)
  }

  Reading { files, pieces, starts, aim }
}

// Visits the pieces of `files[number]` in order, and says which is its last. An empty file gets one
// visit. If a linked file's copy can't be read, its original stands in.
fn Reading.each_piece_of<D: Device, E>(
  self,
  number: Size,
  edit source: Store<D>,
  visit: fn([u8], Bool) fails E,
) fails E | Error {
  file = @files[number]
  pieces = @pieces[@starts[number]..]
  count = file.contents.pieces.size
  if count == 0 { visit([], true) }
  for index in 0..count {
    if @aim == :least_time { source.fetch_piece(pieces, index, @aim) }
    if file.original is some(original) and not source.is_readable(pieces, index) {
      visit(source.read_piece([original], 0), true)
    } else {
      visit(source.read_piece(pieces, index), index == count - 1)
    }
  }
}

// The table of groups says which are a folder's, so its files can come in the same request as the
// listing that names them.
fn Volume.blocks_held_by(self, folder: FolderId) -> BlockSet {
  @store.blocks_with(:folder(folder), @tree.folders[folder].saved_listing)
}

// A retry asks for all that its folders hold, as a call just after a mount would. Going by the
// listings that the failed call did load could split its requests.
fn Volume.is_retry(self, folders: [FolderId]) -> Bool {
  folders.any(folder => @store.cache.is_retry(@store.space.groups_of(:folder(folder))))
}
