// A volume gets a codebook once it has enough text, and then regrouping compresses what it moves.

part of store

// A codebook wouldn't pay for itself on fewer groups than this.
const first_training = 32

// Whether to try for a codebook, now that this many groups are being regrouped.
pub fn Store.wants_codebook(self, groups: Size) -> Bool {
  @codebook is none and groups >= @next_training
}

// Returns a codebook if it shrinks `trial`, which it wasn't trained on, by a quarter. Otherwise
// it's only worth trying again with many more than these `groups`.
pub fn Store.try_training(edit self, sample: [u8], trial: [u8], groups: Size) -> Codebook? {
  codebook = train(sample)
  var codes = List<u8>()
  Compressor.new(codebook).compress(trial, edit codes)
  if 4 * codes.size < 3 * trial.size { return codebook }
  @next_training = 4 * groups
  none
}

// The caller has made sure of room for two copies of a codebook of any size.
pub fn Store.adopt_codebook(edit self, take codebook: Codebook) {
  require @codebook is none

  var encoded = List<u8>()
  codebook.encode(edit encoded)
  @saved_codebook = @save(:no_folder, encoded)
  @codebook = codebook
  @renew_spare_codebook()
}

pub fn Store.lacks_spare_codebook(self) -> Bool { @codebook is not none and not @has_whole_spare }

// Every compressed file needs the codebook, so it has a spare, in groups that the first copy isn't
// in. The caller has made sure of room for it.
pub fn Store.renew_spare_codebook(edit self) {
  codebook = @codebook else return
  var encoded = List<u8>()
  codebook.encode(edit encoded)
  @release(replace(edit @spare_codebook, Contents {}))
  @spare_codebook = @save_in_free_groups(:no_folder, encoded)
  @has_whole_spare = true
  @journal = none  // Only a commit says where the codebook is.
}

// Pieces are only compressed in folders' groups. So a volume that's emptied gets all its room back.
fn Store.drop_unused_codebook(edit self) {
  if @space.groups.any((_, group) => group.owner is :folder(_) and group.used != 0) { return }
  @release(replace(edit @saved_codebook, Contents {}))
  @release(replace(edit @spare_codebook, Contents {}))
  (@codebook, @next_training) = (none, first_training)
}

fn Store.encode_codebook(self, edit out: List<u8>) {
  leb128.put(edit out, u64(@next_training))
  @saved_codebook.encode(edit out)
  @spare_codebook.encode(edit out)
}

// Both copies are read, so that regrouping can replace a bad one before the other goes too.
fn Store.load_codebook(edit self, edit input: Cursor, version: Version) {
  @next_training = input.varint_size()
  @saved_codebook = Contents.decode(edit input)
  if version >= 4 { @spare_codebook = Contents.decode(edit input) }
  if @saved_codebook.pieces.is_empty() { return }

  both = @saved_codebook.pieces + @spare_codebook.pieces
  @has_whole_spare = not @spare_codebook.pieces.is_empty()
  for index in 0..both.size {
    if @has_whole_spare and not @is_readable(both, index) {
      @has_whole_spare = false
      if index < @saved_codebook.pieces.size { swap(edit @saved_codebook, edit @spare_codebook) }
    }
  }

  encoded = @read_all(@saved_codebook)
  @uncache(Contents { pieces: both })
  var codebook_input = cursor.new(encoded)
  @codebook = Codebook.decode(edit codebook_input)
}

// Puts the first `size` bytes of a compressed piece in `expanded`. Returns how many of its stored
// bytes they take.
fn Store.expand(edit self, pieces: [Piece], index: Size, size: PieceSize) -> Size {
  @fetch_piece(pieces, index)
  codebook = @codebook else fail Error.damaged
  @expanded.grow_to(size + expansion_margin, 0)
  codebook.expand(read_checked(edit @cache, pieces[index]), size, edit @expanded)
}

// Adds a piece's stored bytes to `out`, compressed if that makes them fewer. Returns the piece as
// it will be, but for its address.
fn Store.compress(edit self, piece: Piece, edit out: List<u8>) -> Piece {
  start = out.size
  edit bytes = read_checked(edit @cache, piece)
  if piece.form != :compressed and @codebook is some(codebook) {
    if @compressor is none { @compressor = Compressor.new(codebook) }
    (@compressor else panic("it was just made")).compress(bytes, edit out)
    if out.size - start < bytes.size {
      // The checksum is of the codes, so it wouldn't catch a slip in making them.
      @expanded.grow_to(bytes.size + expansion_margin, 0)
      _ = codebook.expand(out[start..], bytes.size, edit @expanded)
      if @expanded[..bytes.size] != bytes { panic("compressing a piece changed it") }
      return Piece { ..Piece.of(0, out[start..], :compressed), size: piece.size }
    }

    out.truncate(start)
  }

  out.extend(bytes)
  Piece { ..piece, form: piece.form.once_packed() }
}
