// Stores strings of bytes in their owners' groups, and checks each piece as it's read back.
//
// It knows nothing of names. Its caller makes sure that each piece has room, either in a hole in
// its owner's groups or in a free group. A write or a truncation does its reads before its changes,
// so a failed read changes nothing.

part commits, compressing, logging, moving

import crc
import cursor { Cursor }
import leb128
import ./cache {
  BlockSet, Cache, Capacity, add_extent, count_blocks, is_near, max_gap, seek_blocks,
}
import ./codebook { Codebook, Compressor, expansion_margin }
import ./contents { Contents, Piece, PieceSize, block_count, extent_at, lies_inside, piece_count }
import ./device { Device, block_size }
import ./errors { Error }
import ./geometry {
  BlockOffset, Extent, Run, extents_of, group_blocks, group_size, stays_clear, whole_group,
}
import ./header { Header, Version, header_slots }
import ./journal {
  Journal, JournalPlace, max_journal_groups, max_record_size, min_journal_groups, read_records,
  salvage_records,
}
import ./layout { Hole }
import ./old_journal
import ./space { Owner, Space }
import ./training { train }

pub type Store<D: Device> {
  pub readonly cache: Cache<D>,
  pub readonly space: Space,

  // These describe the last commit.
  generation: Size = 0,
  pub readonly catalog_levels: List<Contents> = [],
  pub readonly journal_run: Run? = none,

  // The header that was mounted, and a slot that doesn't have it yet.
  missing_header: (Header, Extent)? = none,

  // A journal from an earlier mount may end in a torn record, so nothing is added to it.
  journal: Journal? = none,
  unsynced: BlockSet = Map(),

  // How many bytes the caller has given to the last commit and the records since.
  pub readonly metadata_size: Size = 0,

  codebook: Codebook? = none,
  pub readonly saved_codebook: Contents = Contents {},
  pub readonly spare_codebook: Contents = Contents {},
  has_whole_spare: Bool = false,
  next_training: Size = first_training,
  compressor: Compressor? = none,

  // The bytes of the compressed piece that was read last.
  expanded: List<u8> = [],
}

pub fn Store.new(take device: D, capacity: Capacity) -> Store<D> {
  space = Space.new(device.block_count() / group_blocks)
  Store { cache: Cache.new(device, capacity), space }
}

pub fn Store.into_device(take self) -> D { (take @cache).into_device() }

// Returns the bytes of `pieces[index]`. If that takes a request, the later pieces are fetched too.
pub fn Store.read_piece(edit self, pieces: [Piece], index: Size) -> edit [u8] fails Error {
  if pieces[index].form == :compressed {
    _ = @expand(pieces, index, pieces[index].size)
    return @expanded[..pieces[index].size]
  }

  @fetch_piece(pieces, index)
  read_checked(edit @cache, pieces[index])
}

pub fn Store.is_readable(edit self, pieces: [Piece], index: Size) -> Bool {
  @fetch_piece(pieces, index)
  _ = read_checked(edit @cache, pieces[index]) catch _ { return false }
  true
}

// A piece that the device won't read may yet be whole, but one that's garbled never will be.
pub table Health | rank: Int {
  garbled        | 0
  unreadable     | 1
  sound          | 2
}

// Checks a piece on the disk itself, and leaves the cache as it is.
pub fn Store.health_of(edit self, piece: Piece) -> Health {
  blocks = @cache.read_afresh(piece.extent()) catch _ { return :unreadable }
  _ = checked_bytes(blocks, piece) catch _ { return :garbled }
  :sound
}

// Calls on one folder pass through any gap of up to `max_gap` whole groups, for `few_requests`. For
// `least_time`, a gap that takes longer than a seek is skipped, unless it's inside one folder.
pub type Aim = least_time | few_requests

pub fn Store.fetch_piece(edit self, pieces: [Piece], index: Size, aim: Aim = :few_requests) {
  if @cache.would_fetch(pieces[index].extent()) { @read_ahead(pieces[index..], aim) }
}

// Returns a piece's stored bytes.
fn read_checked<D: Device>(edit cache: Cache<D>, piece: Piece) -> edit [u8] fails Error {
  checked_bytes(edit cache.read(piece.extent()), piece)
}

fn checked_bytes(blocks: [u8], piece: Piece) -> edit [u8] fails Error {
  edit bytes = blocks[piece.address % block_size..][..piece.stored]
  if crc.crc32c(0, bytes) != piece.checksum { fail Error.damaged }
  bytes
}

// Frees the cache of the groups of some contents that won't be read again soon.
pub fn Store.uncache(edit self, contents: Contents) {
  for piece in contents.pieces { @cache.forget_clean(piece.group()) }
}

// Fetches the groups of the first pieces, as many as the cache can hold.
fn Store.read_ahead(edit self, pieces: [Piece], aim: Aim) {
  var needed = BlockSet(), count = 0
  for piece in pieces {
    if not needed.has(piece.group()) {
      count += @space.used_blocks(piece.group()).count_ones()
      if count > @cache.max_blocks { break }
    }

    add_extent(edit needed, piece.extent())
  }

  @fetch_groups(needed, aim)
}

// If a group lacks any of the needed blocks, all of its blocks that are in use are read.
fn Store.fetch_groups(edit self, take needed: BlockSet, aim: Aim) {
  for index in 0..needed.size {
    group = needed.key_at(index)
    fetched = @cache.fetched_blocks(group)
    edit mask = needed.value_at(index)
    mask = @space.used_blocks(group) & if mask & ~fetched == 0 { fetched } else { u64.max_value() }
  }

  // A cacheful with some gaps in it is still one request.
  max_span = 2 * @cache.max_blocks / group_blocks
  @cache.fetch_passing(needed, max_span, gap => {
    aim == :few_requests
      or gap.blocks <= seek_blocks
      or @space.are_of_one_folder(gap.group_before, gap.group_after)
  })
}

// The blocks in use in an owner's groups, and in those of some contents.
pub fn Store.blocks_with(self, owner: Owner, contents: Contents) -> BlockSet {
  groups = @space.groups_of(owner) + contents.pieces.map(piece => piece.group())
  Map.of(groups, group => (group, @space.used_blocks(group)))
}

pub fn Store.fetch_groups_if_they_fit(edit self, needed: BlockSet, aim: Aim = :few_requests) {
  if count_blocks(needed) <= @cache.max_blocks { @fetch_groups(needed, aim) }
}

pub fn Store.lacks_some_of(self, group: Size) -> Bool {
  @space.used_blocks(group) & ~@cache.fetched_blocks(group) != 0
}

pub fn Store.retry_failed(edit self) { @cache.retry_failed() }

pub fn blocks_in(pieces: [Piece]) -> BlockSet {
  var blocks = BlockSet()
  for piece in pieces { add_extent(edit blocks, piece.extent()) }
  blocks
}

// Fetches just these blocks, if the cache can hold them all.
pub fn Store.prefetch(edit self, blocks: BlockSet) {
  if count_blocks(blocks) <= @cache.max_blocks { @cache.fetch(blocks) }
}

// Returns `size` bytes from `offset` on, or fewer if the contents end first.
pub fn Store.read(edit self, contents: Contents, offset: Size, size: Size) -> List<u8> {
  end = min(offset + size, contents.size())
  var bytes = List<u8>()
  if offset >= end { return bytes }

  bytes.reserve(end - offset)
  pieces = contents.pieces[..piece_count(end)]
  for index in offset / group_size..pieces.size {
    start = index * group_size
    bytes.extend(@read_piece(pieces, index)[max(offset - start, 0)..min(end - start, group_size)])
  }

  bytes
}

pub fn Store.read_all(edit self, contents: Contents) -> List<u8> {
  @read(contents, 0, contents.size())
}

// Writes bytes at an offset. If that's past the end, the gap is filled with zeros, even if there
// are no bytes.
pub fn Store.write(edit self, edit contents: Contents, owner: Owner, offset: Size, bytes: [u8]) {
  claim if fails and (old contents).pieces.is_empty() { @cache.is_stopped }

  start = min(offset, contents.size())
  end = offset + bytes.size
  if start == end { return }

  // These are the old bytes that share a piece with the new ones.
  head = @read(contents, start - start % group_size, start % group_size)
  tail = @read(contents, end, end.round_up(group_size) - end)

  first = start / group_size
  var near = @space.latest_group(owner), buffer = List<u8>()
  if first > 0 { near = contents.pieces[first - 1].group() }
  for index in first..piece_count(end) {
    piece_start = index * group_size
    buffer.clear()
    buffer.grow_to(min(end + tail.size - piece_start, group_size), 0)
    overlay(edit buffer, head, start - head.size - piece_start)
    overlay(edit buffer, bytes, offset - piece_start)
    overlay(edit buffer, tail, end - piece_start)

    if contents.pieces.get(index) is some(replaced) { @release_piece(replaced) }
    piece = @put(owner, buffer, near)
    if index < contents.pieces.size {
      contents.pieces[index] = piece
    } else {
      contents.pieces.push(piece)
    }

    near = piece.group()
  }
}

// Lays `bytes` over `buffer` at an offset that may be outside it, and copies the part that
// overlaps.
fn overlay(edit buffer: [u8], bytes: [u8], offset: Int) {
  start = max(offset, 0)
  end = min(offset + bytes.size, buffer.size)
  if start < end {
    buffer[start..end].copy_from(bytes[start - offset..end - offset])
  }
}

// Stores bytes that are always read whole, so that one request can read them if the disk has room.
pub fn Store.save(edit self, owner: Owner, bytes: [u8]) -> Contents {
  if piece_count(bytes.size) != 1 { return @save_in_free_groups(owner, bytes) }
  Contents { pieces: [@put(owner, bytes, @space.latest_group(owner))] }
}

fn Store.save_in_free_groups(edit self, owner: Owner, bytes: [u8]) -> Contents {
  near = @space.latest_group(owner)
  count = piece_count(bytes.size)
  run = if owner is :folder(_) { @space.find_run(count, near) } else { @space.find_spot(count) }
  var contents = Contents {}, group = run else near
  for chunk in bytes.chunks(group_size) {
    group = @free_group(group)
    contents.pieces.push(@put_in(group, owner, chunk))
  }

  contents
}

// Cuts contents short. This stores nothing, so it works on a full disk.
pub fn Store.truncate(edit self, edit contents: Contents, size: Size) {
  require size <= contents.size()
  claim if size == 0 { succeeds and contents.pieces.is_empty() }

  if size % group_size != 0 {
    index = size / group_size
    kept = size % group_size
    piece = @start_of(contents.pieces[index], kept)
    @space.shrink(contents.pieces[index].extent(), piece.extent())
    contents.pieces[index] = piece
    @note_release(piece.group())
  }

  @release(Contents { pieces: contents.pieces.split_off(piece_count(size)) })
}

// The part of a piece that holds its first `size` bytes.
fn Store.start_of(edit self, piece: Piece, size: PieceSize) -> Piece {
  @fetch_piece([piece], 0)
  stored = if piece.form == :compressed { @expand([piece], 0, size) } else { size }
  Piece { ..Piece.of(piece.address, read_checked(edit @cache, piece)[..stored], piece.form), size }
}

pub fn Store.release(edit self, contents: Contents) {
  claim @space.is_within(old @space)

  for piece in contents.pieces { @release_piece(piece) }
}

// Releases all that's stored, apart from some pieces, the store's own, and whatever is in the
// groups of `spared` owners. Returns the owners of the groups that held anything else.
pub fn Store.release_all_but(edit self, pieces: [Piece], spared: Set<Owner>) -> Set<Owner> {
  own = @catalog_levels + [@saved_codebook, @spare_codebook]
  var kept = masks_by_group(own.flat_map(contents => contents.pieces) + pieces)
  var owners = Set<Owner>()
  if @journal_run is some(run) {
    for group in run.first..run.first + run.count { kept[group] = [whole_group(group).mask()] }
  }

  for group in @space.groups.keys() {
    owner = @space.groups[group].owner
    if not spared.has(owner) and @space.release_all_but(group, kept.get(group) else []) {
      @note_release(group)
      owners.add(owner)
    }
  }

  owners
}

// For each group, the blocks of each of the pieces that are in it.
fn masks_by_group(pieces: [Piece]) -> Map<Size, List<u64>> {
  var masks = Map<Size, List<u64>>()
  for piece in pieces {
    masks.get_or_insert(piece.group(), []).push(piece.extent().mask())
  }

  masks
}

// Keeps files and listings out of each group that holds nothing but some of these copies.
pub fn Store.keep_apart(edit self, copies: [Piece]) {
  for group, masks in masks_by_group(copies) {
    if @space.groups[group].holds_only(masks) { @space.set_for_copies(group, true) }
  }
}

pub fn Store.open_to_files(edit self, group: Size) { @space.set_for_copies(group, false) }

fn Store.release_piece(edit self, piece: Piece) {
  claim @space.is_within(old @space)
  claim every other: Int {
    other == piece.group() or @space.taken(other) == (old @space).taken(other)
  }

  @release_extent(piece.extent())
}

fn Store.release_extent(edit self, extent: Extent) {
  @space.release(extent)
  @note_release(extent.group)
}

fn Store.note_release(edit self, group: Size) {
  @cache.retain(group, @space.used_blocks(group))
  @note_change(group)
}

// Stores a piece in one of its owner's groups, or else in the first free group from `near` on.
fn Store.put(edit self, owner: Owner, bytes: [u8], near: Size) -> Piece {
  claim if fails { @cache.is_stopped }

  group = @space.find_room(owner, block_count(bytes.size)) else @free_group(near)
  @put_in(group, owner, bytes)
}

fn Store.free_group(self, near: Size) -> Size {
  @space.find_run(1, near) else panic("the caller made sure of a free group")
}

fn Store.put_in(edit self, group: Size, owner: Owner, bytes: [u8]) -> Piece {
  // A new piece is in a group of its owner's, or has one to itself.
  claim if succeeds {
    @space.owner_of(result.group()) == if result.has_own_group() { Owner.one_piece } else { owner }
  }

  claim if succeeds {
    result.group() == group
      and result.stored == bytes.size
      and (old @space).is_clear(result.extent())
  }

  extent = @space.allocate(owner, group, block_count(bytes.size))
  @write_extent(extent, bytes)
  Piece.of(extent.first_block() * block_size, bytes, :loose)
}

fn Store.write_extent(edit self, extent: Extent, bytes: [u8]) {
  @make_room_in_cache(extent.count)
  @cache.write(extent, bytes)
  @note_change(extent.group, extent.mask())
}

// Writes the dirty blocks now, to free their memory.
pub fn Store.write_back(edit self) { @make_room_in_cache(@cache.max_blocks) }

fn Store.make_room_in_cache(edit self, count: Size) {
  @mend_headers()
  @cache.make_room(count, group => @space.free_blocks(group))
}

fn Store.flush(edit self) { @cache.flush(group => @space.free_blocks(group)) }
