// Work on many folders takes them a cacheful at a time, so that one pass over the disk can read all
// that a batch needs.

part of folderfs

// Some folders, and the `count` blocks that are read for them.
type Batch { folders: List<FolderId> = [], blocks: BlockSet = Map(), count: Size = 0 }

fn Batch.has_room(self, more: BlockSet, max_count: Size) -> Bool {
  @folders.is_empty() or @count + count_blocks(more) <= max_count
}

fn Batch.add(edit self, folder: FolderId, blocks: BlockSet) {
  @folders.push(folder)
  for group, mask in blocks {
    edit held = @blocks.get_or_insert(group, 0)
    @count += (mask & ~held).count_ones()
    held |= mask
  }
}

// Hands out some folders in order, in batches of up to `max_blocks`. A larger folder comes alone.
type Batches {
  folders: List<FolderId>,
  max_blocks: Size,
  taken: Size = 0,
  filling: Batch = Batch {},
}

fn Volume.batches_of(self, take folders: List<FolderId>) -> Batches {
  Batches { folders, max_blocks: @store.cache.max_blocks }
}

// `blocks_of` is asked once for each folder, and leaves it out by returning none.
fn Batches.next(edit self, blocks_of: fn(FolderId) -> BlockSet?) -> Batch? {
  while @folders.get(@taken) is some(folder) {
    @taken += 1
    blocks = blocks_of(folder) else continue
    full = if @filling.has_room(blocks, @max_blocks) { none } else { @take_filling() }
    @filling.add(folder, blocks)
    if full is not none { return full }
  }

  @take_filling()
}

fn Batches.take_filling(edit self) -> Batch? {
  if @has_more() { replace(edit @filling, Batch {}) } else { none }
}

// Whether another batch follows the one that `next` has just returned.
fn Batches.has_more(self) -> Bool { not @filling.folders.is_empty() }
