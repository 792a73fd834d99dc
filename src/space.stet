// Hands out blocks. Each group in use has one owner, and its blocks only go to that owner.
//
// The blocks of the last commit are *pinned*. They aren't handed out again before the next commit,
// even if they're released, so a power cut always finds that commit whole.

import bitset { BitSet }
import cursor { Cursor }
import leb128
import ./errors { Error }
import ./geometry { BlockCount, Extent, find_hole, group_blocks, whole_group }

pub type FolderId = distinct Int

// `no_folder` has the catalog, and what's written to files that have lost their names. A group that
// was filled by one piece is that piece's alone, so it needn't move when its file does.
pub type Owner = folder(FolderId) | no_folder | one_piece

// Who owns the group that holds a piece of this many blocks.
pub fn Owner.for_piece(self, count: BlockCount) -> Owner {
  if count == group_blocks { :one_piece } else { self }
}

fn Owner.code(self) -> u64 {
  match self {
    :no_folder => 0
    :one_piece => 1
    :folder(id) => u64(Int(id)) + 2
  }
}

fn Owner.of_code(code: Size) -> Owner {
  match code {
    0 => :no_folder
    1 => :one_piece
    else => :folder(FolderId(code - 2))
  }
}

pub data Group { owner: Owner, used: u64 = 0, pinned: u64 = 0 }

// One owner's groups. The search for room starts at position `latest`, where it last succeeded.
type Holding { groups: Set<Size> = Set(), latest: Size = 0 }

pub type Space {
  pub readonly group_count: Size,
  pub readonly groups: Map<Size, Group> = Map(),
  holdings: Map<Owner, Holding> = Map(),
  free: BitSet,
}

// Group 0 holds the volume's headers, and is never handed out.
pub fn Space.new(group_count: Size) -> Space {
  require group_count >= 1

  var free = BitSet.new()
  _ = free.add_range(1, group_count)
  Space { group_count, free }
}

pub fn Space.free_count(self) -> Int { @group_count - 1 - @groups.size }

// How many more groups will be free after the next commit.
pub fn Space.reclaimable_count(self) -> Int { @groups.count((_, group) => group.used == 0) }

pub fn Space.used_blocks(self, number: Size) -> u64 { @groups.get(number)?.used else 0 }

// The blocks of a group that hold nothing, and wouldn't after a power cut either.
pub fn Space.free_blocks(self, number: Size) -> u64 {
  if @free.has(number) { return u64.max_value() }
  group = @groups.get(number) else return 0
  ~(group.used | group.pinned)
}

pub fn Space.groups_of(self, owner: Owner) -> List<Size> {
  holding = @holdings.get(owner) else return []
  holding.groups.keys()
}

// Finds `count` free groups in a row, at or after `near` if possible.
pub fn Space.find_run(self, count: Size, near: Size) -> Size? {
  @find_run_from(count, near) else @find_run_from(count, 0)
}

fn Space.find_run_from(self, count: Size, from: Size) -> Size? {
  var start = from, end = from
  for group in @free.iter_from(from) {
    if group != end { start = group }
    end = group + 1
    if end - start >= count { return start }
  }

  none
}

// The group where the owner last got blocks, or the start of the disk if it has none.
pub fn Space.latest_group(self, owner: Owner) -> Size {
  holding = @holdings.get(owner) else return 0
  holding.groups.key_at(holding.latest % holding.groups.size)
}

// Finds one of the owner's groups that has room for `count` blocks in a row.
pub fn Space.find_room(self, owner: Owner, count: BlockCount) -> Size? {
  if count == group_blocks { return none }
  holding = try @holdings.get(owner)
  for step in 0..holding.groups.size {
    number = holding.groups.key_at((holding.latest + step) % holding.groups.size)
    if @has_hole(number, count) { return number }
  }

  none
}

pub fn Space.has_hole(self, number: Size, count: BlockCount) -> Bool {
  group = @groups.get(number) else return true
  group.hole(count) is not none
}

fn Group.hole(self, count: BlockCount) -> Int? { find_hole(@used | @pinned, count) }

// Takes `count` blocks of a group that's free, or that the owner has and that has room.
pub fn Space.allocate(edit self, owner: Owner, number: Size, count: BlockCount) -> Extent {
  @assign(owner.for_piece(count), number)
  edit group = @groups[number]
  offset = group.hole(count) else panic("the caller found room in this group")
  extent = Extent { group: number, offset, count }
  group.used |= extent.mask()
  extent
}

fn Space.is_open_to(self, owner: Owner, number: Size) -> Bool {
  @free.has(number) or @groups.get(number)?.owner == owner
}

fn Space.assign(edit self, owner: Owner, number: Size) {
  require @is_open_to(owner, number)

  if @free.remove(number) { @groups[number] = Group { owner } }
  edit holding = @holdings.get_or_insert(owner, Holding {})
  holding.latest = holding.groups.position(number) else holding.groups.size
  holding.groups.add(number)
}

pub fn Space.release(edit self, extent: Extent) {
  @groups[extent.group].used &= ~extent.mask()
  @free_if_empty(extent.group)
}

// Releases all but the first `count` blocks of an extent, and returns those.
pub fn Space.shrink(edit self, extent: Extent, count: BlockCount) -> Extent {
  require count <= extent.count

  kept = Extent { ..extent, count }
  @groups[extent.group].used &= ~extent.mask() | kept.mask()
  kept
}

fn Space.free_if_empty(edit self, number: Size) {
  Group { owner, used, pinned } = @groups[number]
  if used | pinned != 0 { return }
  @groups.swap_remove(number)
  @free.add(number)
  @holdings[owner].groups.swap_remove(number)
  if @holdings[owner].groups.is_empty() { @holdings.swap_remove(owner) }
}

// Pins the blocks that are in use, and lets go of the rest.
pub fn Space.commit(edit self) {
  for number in @groups.keys() {
    edit group = @groups[number]
    group.pinned = group.used
    @free_if_empty(number)
  }
}

// Writes how many groups there are and how many are in use, and then each used one's number, owner
// and blocks.
pub fn Space.encode(self, edit out: List<u8>) {
  leb128.put(edit out, u64(@group_count))
  leb128.put(edit out, u64(@groups.size - @reclaimable_count()))
  for number, group in @groups {
    if group.used != 0 { @encode_row(number, edit out) }
  }
}

pub fn Space.encode_row(self, number: Size, edit out: List<u8>) {
  group = @groups.get(number) else Group { owner: :no_folder }
  leb128.put(edit out, u64(number))
  leb128.put(edit out, group.owner.code())
  out.put_le64(group.used)
}

// Replaces a group's row with a later one than the last commit's, and returns the group's number.
pub fn Space.replay_row(edit self, edit input: Cursor) -> Size {
  number = input.varint_size()
  owner = Owner.of_code(input.varint_size())
  used = input.le64()
  if @groups.has(number) { @release(whole_group(number)) }
  if used != 0 {
    if not @is_open_to(owner, number) { fail Error.damaged }
    @assign(owner, number)
    @groups[number].used = used
  }

  number
}

pub fn Space.decode(edit self, edit input: Cursor) {
  // A disk that has lost even its free end may have lost the room that the next commit needs.
  if input.varint_size() > @group_count { fail Error.damaged }
  for _ in 0..input.varint_size() {
    number = input.varint_size()
    owner = Owner.of_code(input.varint_size())
    @restore(owner, number, input.le64())
  }
}

// Marks blocks as used by the commit that's being mounted.
pub fn Space.restore(edit self, owner: Owner, number: Size, blocks: u64) {
  if not @is_open_to(owner, number) { fail Error.damaged }
  @assign(owner, number)
  edit group = @groups[number]
  if group.used & blocks != 0 { fail Error.damaged }
  group.used |= blocks
  group.pinned |= blocks
}
