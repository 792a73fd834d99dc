// Finding the matching lines in a whole tree.

part of folderfs

pub type Hit = findings.Hit
pub type Findings = findings.Findings

// `any_case` compares characters by Unicode's simple case folding. Only files whose names end in
// `name_ending` are searched, and only the first `limit` hits are returned.
pub data SearchOptions { any_case: Bool = false, name_ending: Text = "", limit: Size? = none }

// Finds the lines that contain a phrase, in a folder and all below it. It goes on past whatever
// can't be read, and lists that as skipped. The phrase can't be empty, or hold CR or LF.
pub fn Volume.search_tree(
  edit self,
  path: Str,
  phrase: [u8],
  options: SearchOptions = SearchOptions {},
) -> Findings fails Error {
  top = @find_folder(path)
  query = Query {
    phrase: Phrase.new(phrase, options.any_case),
    name_ending: options.name_ending,
    limit: options.limit else Size.max_items(),
  }

  var collector = Collector.new(query.limit)
  for folder in @tree.subtree(top) { @search_folders([folder], query, edit collector) }
  collector.finish()
}

data Query { phrase: Phrase, name_ending: Text, limit: Size }

fn Volume.search_folders(edit self, folders: [FolderId], query: Query, edit collector: Collector) {
  for folder in folders {
    @load_listing(folder) catch _ { collector.skip(@tree.path_of(folder)) }
  }

  var files = List<(FolderId, NamedFile)>()
  for folder in folders.filter(id => @tree.listings.has(id)) {
    for file in take @tree.files_in(folder) {
      if file.name.ends_with(query.name_ending) { files.push((folder, file)) }
    }
  }

  files.sort_by_int(((_, file)) => file.contents.position())
  var pieces = List<Piece>(), next = 0
  for (_, file) in files { pieces.extend(file.contents.pieces) }

  for (folder, file) in files {
    match find_lines(edit @store, file, pieces[next..], query) {
      none => collector.skip(@tree.path_in(folder, file.name))
      some(finder) => if finder.count > 0 {
        collector.add_file(@tree.path_in(folder, file.name), finder)
      }
    }

    next += file.contents.pieces.size
  }
}

// Returns none if the file can't be read whole.
fn find_lines<D: Device>(
  edit source: Store<D>,
  file: NamedFile,
  pieces: [Piece],
  query: Query,
) -> LineFinder? {
  var finder = LineFinder.new(query.limit)
  each_piece_of(edit source, file, pieces, (bytes, is_last) => {
    finder.add_piece(query.phrase, bytes, is_last)
  }) catch _ {
    return none
  }

  finder
}
