// Finding the matching lines in a whole tree.

part of folderfs

pub type Hit = findings.Hit
pub type Findings = findings.Findings

// `any_case` compares characters by Unicode's simple case folding. Only files whose names end in
// `name_ending` are searched, and only the first `limit` hits are returned.
pub data SearchOptions { any_case: Bool = false, name_ending: Text = "", limit: Size? = none }

// Finds the lines that contain a phrase, in a folder and all below it. It goes on past whatever
// can't be read, and lists that as skipped. The phrase can't be empty, or hold CR or LF.
pub fn Volume.search_tree(
  edit self,
  path: Str,
  phrase: [u8],
  options: SearchOptions = SearchOptions {},
) -> Findings fails Error {
  // It gives up nothing, however much is damaged.
  claim identical(@store.space, old @store.space)
  claim identical(@tree.folders, old @tree.folders) and identical(@tree.shared, old @tree.shared)
  claim identical(@tree.unsaved, old @tree.unsaved)
  claim @tree.is_synced() == (old @tree).is_synced()

  // Only the limit keeps a hit that was counted from being returned.
  claim if succeeds {
    result.hits.size == min(result.total, options.limit else Size.max_items())
  }

  top = @find_folder(path)
  query = Query { phrase: Phrase.new(phrase, options.any_case), name_ending: options.name_ending }
  var collector = Collector.new(options.limit else Size.max_items())

  // The folders are taken in the order that they're on the disk.
  var folders = @tree.subtree(top)
  folders.sort_by_int(folder => @store.space.latest_group(:folder(folder)))
  is_retry = @is_retry(folders)
  var batches = @batches_of(folders)
  while batches.next(folder => @blocks_to_search(folder, query, is_retry)) is some(batch) {
    @search_batch(batch, query, edit collector)
  }

  collector.finish()
}

data Query { phrase: Phrase, name_ending: Text }

fn Query.wants(self, file: NamedFile) -> Bool { file.name.ends_with(@name_ending) }

// Until its listing is loaded, only the table of groups says where a folder's files are.
fn Volume.blocks_to_search(self, folder: FolderId, query: Query, is_retry: Bool) -> BlockSet {
  if is_retry or not @tree.listings.has(folder) { return @blocks_held_by(folder) }
  var blocks = BlockSet()
  for file in @tree.files_in(folder) {
    // Leaving out small files could split the folder's one request.
    if file.contents.is_large() and not query.wants(file) { continue }
    for piece in file.contents.pieces {
      blocks[piece.group()] = @store.space.used_blocks(piece.group())
    }
  }

  blocks
}

fn Volume.search_batch(edit self, batch: Batch, query: Query, edit collector: Collector) {
  claim @keeps_handles(old self)

  // Folders lie in the order that they were made, so other trees' may be between these.
  @store.fetch_groups_if_they_fit(batch.blocks, :least_time)
  for folder in batch.folders {
    @load_listing(folder) catch _ { collector.skip(@tree.path_of(folder)) }
  }

  var files = List<NamedFile>()
  for folder in batch.folders.filter(id => @tree.listings.has(id)) {
    for file in take @tree.files_in(folder) {
      if query.wants(file) { files.push(file) }
    }
  }

  reading = Reading.new(files, :least_time)
  for number, file in reading.files {
    var finder = LineFinder.new(collector.limit)
    reading.each_piece_of(number, edit @store, (bytes, is_last) => {
      finder.add_piece(query.phrase, bytes, is_last)
    }) catch _ {
      collector.skip(@tree.path_in(file.folder, file.name))
      continue
    }

    if finder.count > 0 {
      collector.add_file(@tree.path_in(file.folder, file.name), finder)
    }
  }
}
