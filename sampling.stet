// Gathering a sample of the folders that are being regrouped, to train a codebook on, and
// keeping that safe.

part of folderfs

// A sample of 4 MiB gives a codebook that's about 4% better than one of half that size would.
const sample_windows = 32
const window_size = 128 << 10

// This share of each window is kept out of the training, to try the codebook on.
const trial_share = 32

// Regrouping needs `spoken_for` groups besides.
fn Volume.train_if_due(edit self, folders: [FolderId], spoken_for: Size) {
  claim @keeps_handles(old self)

  groups = folders.sum(folder => Int(@store.space.groups_for_files(:folder(folder)).size))
  room = piece_count(max_codebook_size)
  if not @store.wants_codebook(groups) { return }
  @make_room(2 * room + spoken_for) catch :no_space { return }

  // The sample and the training take the cache's memory.
  @store.write_back()
  var sample = List<u8>(), trial = List<u8>(), passed = 0, window = 0
  sample.reserve_exact(min(sample_windows * window_size, groups * group_size))
  for folder in folders {
    if not @tree.listings.has(folder) { continue }

    // The windows are spread evenly over the groups.
    passed += @store.space.groups_for_files(:folder(folder)).size
    count = passed * sample_windows / groups - window
    if count == 0 { continue }
    window += count
    pieces = pieces_of(@tree.parts_of(folder).filter(each => each.role is :own(_)))
    for share in pieces.chunks(max(pieces.size.ceil_div(count), 1)) {
      bytes = @read_window(share)
      trial.extend(bytes[..bytes.size / trial_share])
      sample.extend(bytes[bytes.size / trial_share..])
    }
  }

  if @store.try_training(sample, trial, groups) is some(codebook) {
    @store.adopt_codebook(codebook)
  }
}

// An older volume's codebook has no spare, and a damaged one's needs another.
fn Volume.protect_codebook(edit self) {
  claim @keeps_handles(old self)

  if not @store.lacks_spare_codebook() { return }
  @make_room(@store.saved_codebook.pieces.size) catch :no_space { return }
  @store.renew_spare_codebook()
  @commit()
}

// Returns the bytes of the first pieces, leaving out any that can't be read.
fn Volume.read_window(edit self, pieces: [Piece]) -> List<u8> {
  var count = 0, size = 0, bytes = List<u8>()
  while count < pieces.size and size + pieces[count].size <= window_size {
    size += pieces[count].size
    count += 1
  }

  for index in 0..count {
    bytes.extend(@store.read_piece(pieces[..count], index) catch _ { continue })
  }

  @store.uncache(Contents { pieces: pieces[..count] })
  bytes
}
