// Hands out blocks. Each group in use has one owner, and its blocks only go to that owner.
//
// The blocks of the last commit are *pinned*. They aren't handed out again before the next commit,
// even if they're released, so a power cut always finds that commit whole.

import bitset { BitSet }
import cursor { Cursor }
import leb128
import ./cache { max_gap }
import ./device { block_size }
import ./errors { Error }
import ./geometry {
  BlockCount, BlockOffset, Extent, Run, blocks_from, blocks_of, find_hole, group_blocks, has_block,
}
import ./header { Version, current_version }

pub type FolderId = distinct Int

// `no_folder` has the catalog, and what's written to files that have lost their names. A group that
// was filled by one piece is that piece's alone, so it needn't move when its file does.
pub type Owner = folder(FolderId) | no_folder | one_piece

// Who owns the group that holds a piece of this many blocks.
pub fn Owner.for_piece(self, count: BlockCount) -> Owner {
  if count == group_blocks { :one_piece } else { self }
}

fn Owner.code(self) -> u64 {
  match self {
    :no_folder => 0
    :one_piece => 1
    :folder(id) => u64(Int(id)) + 2
  }
}

fn Owner.of_code(code: Size) -> Owner {
  match code {
    0 => :no_folder
    1 => :one_piece
    else => :folder(FolderId(code - 2))
  }
}

// `shared` has the blocks that several pieces are in. For each, `sharers` says how many besides
// one. A group that `is_for_copies` of linked files is given nothing else, so that it comes free
// when they give way. That isn't saved, since a mount can work it out.
pub data Group {
  owner: Owner,
  used: u64 = 0,
  pinned: u64 = 0,
  shared: u64 = 0,
  sharers: List<u16> = [],
  is_for_copies: Bool = false,
}

// The group as it would be if it held just some pieces, given as their blocks.
fn Group.with_only(self, pieces: [u64]) -> Group {
  var group = Group { owner: @owner, pinned: @pinned, is_for_copies: @is_for_copies }
  for blocks in pieces { group.add_user(blocks) }
  group
}

pub fn Group.holds_only(self, pieces: [u64]) -> Bool { @with_only(pieces) == self }

// Where a shared block's count is, or would be.
fn Group.sharers_index(self, block: BlockOffset) -> Size {
  (@shared & ((u64(1) << block) - 1)).count_ones()
}

fn Group.add_user(edit self, blocks: u64) {
  claim @used == old @used | blocks

  for block in blocks_of(blocks & @used) {
    if not has_block(@shared, block) { @sharers.insert(@sharers_index(block), 0) }
    @shared |= u64(1) << block
    @sharers[@sharers_index(block)] += 1
  }

  @used |= blocks
}

fn Group.remove_user(edit self, blocks: u64) {
  claim @used == old @used & (~blocks | old @shared)

  @used &= ~blocks | @shared
  for block in blocks_of(blocks & @shared) {
    index = @sharers_index(block)
    @sharers[index] -= 1
    if @sharers[index] == 0 {
      @sharers.remove(index)
      @shared ^= u64(1) << block
    }
  }
}

// One owner's groups. The search for room starts at position `latest`, where it last succeeded.
type Holding { groups: Set<Size> = Set(), latest: Size = 0 }

pub type Space {
  pub readonly group_count: Size,
  pub readonly groups: Map<Size, Group> = Map(),
  holdings: Map<Owner, Holding> = Map(),
  free: BitSet,
}
  claim every number, _ in @groups { not @free.has(number) }
  // A group never passes from one owner to another, without first being free. The two exceptions
  // only read what was saved.
  claim every pub method except [decode, replay_row] {
    every number, group in old @groups {
      @owner_of(number) is none or @owner_of(number) == group.owner
    }
  }
  // Once it's mounted, only a commit lets go of what the last one needs.
  claim every pub method except [commit, set_aside, decode, restore] {
    every number: Int { @pinned(number) == (old self).pinned(number) }
  }

spec fn Space.pinned(self, number: Int) -> u64 { @groups.get(number)?.pinned else 0 }

pub spec fn Space.owner_of(self, number: Int) -> Owner? { @groups.get(number)?.owner }

// The blocks of a group that are in use, or that the last commit needs.
pub spec fn Space.taken(self, number: Int) -> u64 {
  if @groups.get(number) is some(group) { group.used | group.pinned } else { 0 }
}

// Whether nothing is taken that wasn't `earlier`.
pub spec fn Space.is_within(self, earlier: Space) -> Bool {
  every number: Int { @taken(number) & ~earlier.taken(number) == 0 }
}

pub spec fn Space.is_clear(self, extent: Extent) -> Bool {
  @taken(extent.group) & extent.mask() == 0
}

// Whether nothing is taken that wasn't `earlier`, apart from blocks of one extent.
pub spec fn Space.only_took(self, extent: Extent, earlier: Space) -> Bool {
  every number: Int {
    allowed = if number == extent.group { extent.mask() } else { 0 }
    @taken(number) & ~(earlier.taken(number) | allowed) == 0
  }
}

pub spec fn Space.is_clear_from(self, number: Int, block: Int) -> Bool {
  @taken(number) & blocks_from(block) == 0
}

// Group 0 holds the volume's headers, and is never handed out.
pub const first_usable_group = 1

pub fn Space.new(group_count: Size) -> Space {
  require group_count >= 1

  var free = BitSet.new()
  _ = free.add_range(first_usable_group, group_count)
  Space { group_count, free }
}

pub fn Space.free_count(self) -> Int { @group_count - 1 - @groups.size }

// How many more groups will be free after the next commit.
pub fn Space.reclaimable_count(self) -> Int { @groups.count((_, group) => group.used == 0) }

pub fn Space.used_blocks(self, number: Size) -> u64 { @groups.get(number)?.used else 0 }

// The blocks of a group that hold nothing, and wouldn't after a power cut either.
pub fn Space.free_blocks(self, number: Size) -> u64 {
  claim result & @taken(number) == 0

  if @free.has(number) { return u64.max_value() }
  group = @groups.get(number) else return 0
  ~(group.used | group.pinned)
}

pub fn Space.is_free(self, run: Run) -> Bool {
  @free.count_in(run.first, run.first + run.count) == run.count
}

pub fn Space.holding_size(self, owner: Owner) -> Size { @holdings.get(owner)?.groups.size else 0 }

// Whether all of a folder takes no more time to transfer than about one seek. Keeping its copies
// apart can take another group, which isn't counted.
pub fn Space.is_small(self, folder: FolderId) -> Bool {
  size = @holding_size(:folder(folder))
  size <= max_gap or (size == max_gap + 1 and @groups_for_files(:folder(folder)).size < size)
}

pub fn Space.are_of_one_folder(self, number: Size, other: Size) -> Bool {
  owner = @groups.get(number)?.owner
  owner is some(:folder(_)) and owner == @groups.get(other)?.owner
}

pub fn Space.groups_of(self, owner: Owner) -> List<Size> {
  holding = @holdings.get(owner) else return []
  holding.groups.keys()
}

pub fn Space.is_for_copies(self, number: Size) -> Bool {
  @groups.get(number)?.is_for_copies == true
}

pub fn Space.set_for_copies(edit self, number: Size, is_for_copies: Bool) {
  @groups[number].is_for_copies = is_for_copies
}

// Those of an owner's groups that aren't for copies.
pub fn Space.groups_for_files(self, owner: Owner) -> List<Size> {
  @groups_of(owner).filter(number => not @is_for_copies(number))
}

// Finds `count` free groups in a row, at or after `near` if possible.
pub fn Space.find_run(self, count: Size, near: Size) -> Size? {
  claim if count == 1 and result is some(first) { not @groups.has(first) }

  @find_run_from(count, near) else @find_run_from(count, 0)
}

fn Space.find_run_from(self, count: Size, from: Size) -> Size? {
  var start = from, end = from
  for group in @free.iter_from(from) {
    if group != end { start = group }
    end = group + 1
    if end - start >= count { return start }
  }

  none
}

// Finds the first `count` free groups in a row that leave large folders room to grow, if it can.
pub fn Space.find_spot(self, count: Size) -> Size? {
  var start = 0, end = 0
  for group in @free.iter() {
    if group != end { start = group + @slack_after(group - 1) }
    end = group + 1
    if end - start >= count + slack_for(count) { return start }
  }

  @find_run(count, 0)
}

// Returns the `count` groups that lie closest together, among the free ones and some others.
pub fn Space.closest_groups(self, count: Size, others: [Size]) -> List<Size> {
  require count >= 1

  var usable = BitSet.of(others)
  usable.add_all(@free)
  groups = usable.list()
  spans = List.filled_by(groups.size - count + 1, at => groups[at + count - 1] - groups[at])
  first = spans.find_min_by(span => span) else panic("the caller made sure of enough groups")
  groups[first..first + count]
}

fn Space.slack_after(self, number: Size) -> Size {
  owner = @groups.get(number)?.owner else return 0
  if owner is :folder(_) { slack_for(@holding_size(owner)) } else { 0 }
}

// A folder is rewritten once an eighth of it has changed, and a small one whenever any of it has.
fn slack_for(groups: Size) -> Size {
  if groups > max_gap { groups / 8 + 2 } else { 0 }
}

// The group where the owner last got blocks, or the start of the disk if it has none.
pub fn Space.latest_group(self, owner: Owner) -> Size {
  holding = @holdings.get(owner) else return 0
  holding.groups.key_at(holding.latest % holding.groups.size)
}

// Finds one of the owner's groups that has room for `count` blocks in a row.
pub fn Space.find_room(self, owner: Owner, count: BlockCount) -> Size? {
  if count == group_blocks { return none }
  holding = try @holdings.get(owner)
  for step in 0..holding.groups.size {
    number = holding.groups.key_at((holding.latest + step) % holding.groups.size)
    if @has_hole(number, count) and not @is_for_copies(number) { return number }
  }

  none
}

// How many free groups it takes to write files of some sizes in this order, if nothing is released
// meanwhile. It hands out their blocks in a copy of itself, with new groups beyond the disk's end.
pub fn Space.groups_to_write(self, files: [(Owner, Size)]) -> Int {
  var trial = Space { ..self, free: BitSet.new() }, whole = 0, begun = 0
  for (owner, size) in files {
    blocks = size.ceil_div(block_size)
    whole += blocks / group_blocks
    count = BlockCount.of(blocks % group_blocks) else continue
    number = trial.find_room(owner, count) else (@group_count + begun)
    if not trial.groups.has(number) {
      trial.free.add(number)
      begun += 1
    }

    _ = trial.allocate(owner, number, count)
  }

  whole + begun
}

pub fn Space.has_hole(self, number: Size, count: BlockCount) -> Bool {
  @groups[number].hole(count) is not none
}

// Whether a commit would free any blocks in an owner's groups.
pub fn Space.has_pinned_holes(self, owner: Owner) -> Bool {
  @groups_of(owner).any(number => @groups[number].pinned & ~@groups[number].used != 0)
}

fn Group.hole(self, count: BlockCount) -> Int? { find_hole(@used | @pinned, count) }

// Takes `count` blocks of a group that's free, or that the owner has and that has room.
pub fn Space.allocate(edit self, owner: Owner, number: Size, count: BlockCount) -> Extent {
  claim result.group == number and result.count == count
  claim @owner_of(number) == owner.for_piece(count)
  claim result.mask() & (old self).taken(number) == 0

  @assign(owner.for_piece(count), number)
  edit group = @groups[number]
  offset = group.hole(count) else panic("the caller found room in this group")
  extent = Extent { group: number, offset, count }
  group.used |= extent.mask()
  extent
}

// Takes blocks for a packed piece. They're free, but for a first one that has the end of another.
pub fn Space.take_blocks(edit self, owner: Owner, extent: Extent) {
  require extent.mask() & (@groups.get(extent.group)?.pinned else 0) == 0
  claim @owner_of(extent.group) == owner
  claim @taken(extent.group) == (old self).taken(extent.group) | extent.mask()
  claim every other: Int {
    other == extent.group or @taken(other) == (old self).taken(other)
  }

  @assign(owner, extent.group)
  @groups[extent.group].add_user(extent.mask())
}

// Where the free blocks at the end of a group begin, if it's the owner's and has any.
pub fn Space.free_end(self, owner: Owner, number: Size) -> BlockOffset? {
  claim if result is some(block) { @is_clear_from(number, block) }

  group = try @groups.get(number)
  if group.owner == owner { BlockOffset.of((group.used | group.pinned).bit_width()) } else { none }
}

fn Space.is_open_to(self, owner: Owner, number: Size) -> Bool {
  @free.has(number) or @groups.get(number)?.owner == owner
}

fn Space.assign(edit self, owner: Owner, number: Size) {
  require @is_open_to(owner, number)
  claim every other: Int { @pinned(other) == (old self).pinned(other) }

  if @free.remove(number) { @groups[number] = Group { owner } }
  edit holding = @holdings.get_or_insert(owner, Holding {})
  holding.latest = holding.groups.position(number) else holding.groups.size
  holding.groups.add(number)
}

pub fn Space.release(edit self, extent: Extent) {
  claim @is_within(old self)
  claim every other: Int {
    other == extent.group or @taken(other) == (old self).taken(other)
  }

  @groups[extent.group].remove_user(extent.mask())
  @free_if_empty(extent.group)
}

// Releases whatever a group holds besides some pieces, given as their blocks. Returns whether there
// was anything.
pub fn Space.release_all_but(edit self, number: Size, pieces: [u64]) -> Bool {
  kept = @groups[number].with_only(pieces)
  if kept == @groups[number] { return false }
  @groups[number] = kept
  @free_if_empty(number)
  true
}

// Releases all of an extent but its first blocks.
pub fn Space.shrink(edit self, extent: Extent, kept: Extent) {
  require kept.group == extent.group, kept.mask() & ~extent.mask() == 0

  @groups[extent.group].remove_user(extent.mask() & ~kept.mask())
}

fn Space.free_if_empty(edit self, number: Size) {
  claim every other: Int { @pinned(other) == (old self).pinned(other) }

  if @groups[number].used | @groups[number].pinned != 0 { return }
  owner = @groups[number].owner
  @groups.swap_remove(number)
  @free.add(number)
  @holdings[owner].groups.swap_remove(number)
  if @holdings[owner].groups.is_empty() { @holdings.swap_remove(owner) }
}

// Keeps a group's blocks from being handed out before the next commit.
pub fn Space.set_aside(edit self, number: Size) {
  claim every other: Int {
    @pinned(other) == if other == number { u64.max_value() } else { (old self).pinned(other) }
  }

  if @free.has(number) { @assign(:no_folder, number) }
  @groups[number].pinned = u64.max_value()
}

// Pins the blocks that are in use, and lets go of the rest.
pub fn Space.commit(edit self) {
  claim every number: Size { @pinned(number) == (old self).used_blocks(number) }

  numbers = @groups.keys()
  for done, number in numbers {
    invariant every other: Size {
      @used_blocks(other) == (old self).used_blocks(other)
        and (numbers[done..].has(other) or @pinned(other) == @used_blocks(other))
    }

    edit group = @groups[number]
    group.pinned = group.used
    @free_if_empty(number)
  }
}

// Writes how many groups there are and how many are in use, and then each used one's number, owner
// and blocks.
pub fn Space.encode(self, edit out: List<u8>) {
  leb128.put(edit out, u64(@group_count))
  leb128.put(edit out, u64(@groups.size - @reclaimable_count()))
  for number, group in @groups {
    if group.used != 0 { @encode_row(number, edit out) }
  }
}

pub fn Space.encode_row(self, number: Size, edit out: List<u8>) {
  group = @groups.get(number) else Group { owner: :no_folder }
  leb128.put(edit out, u64(number))
  leb128.put(edit out, group.owner.code())
  out.put_le64(group.used)
  out.push(u8(group.sharers.size))
  if group.shared != 0 { out.put_le64(group.shared) }
  for count in group.sharers { leb128.put(edit out, count) }
}

fn decode_row(edit input: Cursor, version: Version) -> (Size, Group) {
  number = input.varint_size()
  var group = Group { owner: Owner.of_code(input.varint_size()), used: input.le64() }
  shared_count = if version == 1 { 0 } else { Int(input.u8()) }
  if shared_count > 0 { group.shared = input.le64() }
  if group.shared.count_ones() != shared_count { fail Error.damaged }
  group.sharers =
    List.filled_by(shared_count, _ => { u16.of(input.varint_size()) else fail Error.damaged })

  (number, group)
}

// Replaces a group's row with a later one than the last commit's, and returns the group's number.
pub fn Space.replay_row(edit self, edit input: Cursor) -> Size {
  (number, row) = decode_row(edit input, current_version)
  if edit @groups.get(number) is some(group) {
    group = Group { owner: group.owner, pinned: group.pinned }
    @free_if_empty(number)
  }

  if row.used != 0 {
    if not @is_open_to(row.owner, number) { fail Error.damaged }
    @assign(row.owner, number)
    @groups[number] = Group { ..row, pinned: @groups[number].pinned }
  }

  number
}

pub fn Space.decode(edit self, edit input: Cursor, version: Version) {
  // A disk that has lost even its free end may have lost the room that the next commit needs.
  if input.varint_size() > @group_count { fail Error.damaged }
  for _ in 0..input.varint_size() {
    (number, row) = decode_row(edit input, version)
    @restore(row.owner, number, row.used)
    edit group = @groups[number]
    (group.shared, group.sharers) = (row.shared, row.sharers)
  }
}

// Marks blocks as used by the commit that's being mounted.
pub fn Space.restore(edit self, owner: Owner, number: Size, blocks: u64) {
  if not @is_open_to(owner, number) { fail Error.damaged }
  @assign(owner, number)
  edit group = @groups[number]
  if group.used & blocks != 0 { fail Error.damaged }
  group.used |= blocks
  group.pinned |= blocks
}
