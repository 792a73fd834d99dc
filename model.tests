// A plain file system to compare a volume with. It's a map from whole paths to numbered files.

import random { Rng }
import ./folderfs { Error, Findings, Hit, SearchOptions }
import ./helpers { pattern }
import ./src/plain_search { matching_lines }

pub type Step =
  | make_folder(Text)
  | remove_folder(Text)
  | write_file(Text, Size, u8)
  | replace_in_folder(Text, List<u8>, List<u8>)
  | remove(Text)
  | rename(Text, Text)
  | link(Text, Text)
  | open(Text)
  | close(Size)
  | write_at(Size, Size, Size, u8)
  | resize(Size, Size)
  | sync
  | regroup

pub type Node = folder | file(Size)

// The root's path is "". A handle is a position in `handles`, which has none once it's closed.
pub data Model {
  paths: Map<Text, Node> = Map.of_pairs([("", Node.folder)]),
  files: List<List<u8>> = [],
  handles: List<Size?> = [],
}

pub fn parent_of(path: Str) -> Str { path.cut_last('/').0 }

fn Model.find(self, path: Str) -> Node? fails Error {
  if path != "" {
    parent = @find(parent_of(path)) else fail Error.not_found
    if parent != :folder { fail Error.not_a_folder }
  }

  @paths.get(path)
}

fn Model.file_at(self, path: Str) -> Size {
  node = @find(path) else fail Error.not_found
  :file(file) = node else fail Error.is_a_folder
  file
}

fn Model.file_of(self, handle: Size) -> Size { @handles[handle] else fail Error.closed_handle }

pub fn Model.apply(edit self, step: Step) fails Error {
  match step {
    :make_folder(path) => @add(path, :folder)
    :remove_folder(path) => {
      node = @find(path) else fail Error.not_found
      if node != :folder { fail Error.not_a_folder }
      if @paths.any((other, _) => other.starts_with("{path}/")) { fail Error.not_empty }
      @paths.swap_remove(path)
    }
    :write_file(path, size, seed) => {
      if @find(path) is none {
        @paths[path] = :file(@files.size)
        @files.push([])
      }

      @files[@file_at(path)] = pattern(size, seed)
    }
    :replace_in_folder(path, phrase, replacement) =>
      _ = @replace_in_folder(path, phrase, replacement)
    :remove(path) => {
      _ = @file_at(path)
      @paths.swap_remove(path)
    }
    :rename(from, to) => @rename(from, to)
    :link(existing, new) => @add(new, :file(@file_at(existing)))
    :open(path) => @handles.push(@file_at(path))
    :close(handle) => {
      _ = @file_of(handle)
      @handles[handle] = none
    }
    :write_at(handle, offset, size, seed) => {
      edit bytes = @files[@file_of(handle)]
      if size == 0 { return }
      bytes.grow_to(offset + size, 0)
      bytes[offset..offset + size].copy_from(pattern(size, seed))
    }
    :resize(handle, size) => {
      edit bytes = @files[@file_of(handle)]
      bytes.truncate(size)
      bytes.grow_to(size, 0)
    }
    :sync | :regroup => {}
  }
}

pub fn Model.replace_in_folder(
  edit self,
  folder: Str,
  phrase: [u8],
  replacement: [u8],
) -> List<Text> fails Error {
  node = @find(folder) else fail Error.not_found
  if node != :folder { fail Error.not_a_folder }
  if phrase.is_empty() or phrase.has('\r') or phrase.has('\n') { fail Error.invalid_phrase }

  var names = List<Text>(), changed = Map<Size, List<u8>>()
  for path, each in @paths {
    if each is :file(file) and parent_of(path) == folder and @files[file].contains(phrase) {
      names.push(path[folder.size + 1..])
      changed[file] = replace_each(@files[file], phrase, replacement)
    }
  }

  for file, bytes in changed { @files[file] = bytes }
  names.sorted_by(name => name.bytes)
}

fn replace_each(bytes: [u8], phrase: [u8], replacement: [u8]) -> List<u8> {
  var out = List<u8>(), at = 0
  while at < bytes.size {
    if bytes[at] == phrase[0] and bytes[at..].starts_with(phrase) {
      out.extend(replacement)
      at += phrase.size
    } else {
      out.push(bytes[at])
      at += 1
    }
  }

  out
}

// Removes the names of the files that are directly in a folder.
pub fn Model.discard_listing(edit self, folder: Str) {
  @paths.retain((path, node) => node == :folder or parent_of(path) != folder)
}

fn Model.add(edit self, path: Str, node: Node) {
  if @find(path) is not none { fail Error.already_exists }
  @paths[path] = node
}

fn Model.rename(edit self, from: Str, to: Str) {
  moved = @find(from) else fail Error.not_found
  replaced = @find(to)
  if from == to { return }
  if moved == :folder and to.starts_with("{from}/") { fail Error.inside_itself }
  if moved == :folder and replaced is not none { fail Error.already_exists }
  if replaced == :folder { fail Error.is_a_folder }
  for path, node in copy @paths {
    if path == from or path.starts_with("{from}/") {
      @paths.swap_remove(path)
      @paths[to + path.trim_prefix(from)] = node
    }
  }
}

// Every path but the root's, with its bytes if it's a file's.
pub type Snapshot = Map<Text, List<u8>?>

pub fn Model.snapshot(self) -> Snapshot {
  var snapshot = Snapshot()
  for path, node in @paths {
    if path != "" {
      snapshot[path] = if node is :file(file) { @files[file] } else { none }
    }
  }

  snapshot
}

// What a search finds, if it has to skip some files and folders.
pub fn Model.search_tree(
  self,
  folder: Str,
  phrase: [u8],
  options: SearchOptions,
  unreadable: [Text] = [],
) -> Findings {
  var found = Findings {}
  for path in @paths.keys().sorted_by(each => each.bytes) {
    if not "{path}/".starts_with("{folder}/") { continue }
    :file(file) = @paths[path] else {
      if unreadable.has(path) {
        found.skipped.push(if path == "" { "/" } else { path })
      }

      continue
    }

    name = path[parent_of(path).size + 1..]
    if unreadable.has(parent_of(path)) or not name.ends_with(options.name_ending) { continue }
    if unreadable.has(path) {
      found.skipped.push(path)
      continue
    }

    for (line_number, line, start, end) in matching_lines(@files[file], phrase, options.any_case) {
      found.hits.push(Hit { path, line_number, line, start, end })
    }
  }

  found.total = found.hits.size
  if options.limit is some(limit) { found.hits.truncate(limit) }
  found
}

// Chooses a step that's likely to succeed, so that a run reaches deep states.
pub fn Model.choose_step(self, edit rng: Rng) -> Step {
  known = @choose_path(edit rng, 9)
  new = @choose_path(edit rng, 2)
  seed = u8(rng.below(251))
  handle = max(@handles.size - 1 - rng.below(3), 0)
  match rng.below(if @handles.is_empty() { 21 } else { 26 }) {
    0..=1 => :make_folder(new)
    2 => :remove_folder(known)
    3..=7 => :write_file(new, choose_size(edit rng), seed)
    8..=10 => :remove(known)
    11..=13 => :rename(known, new)
    14..=16 => :link(known, new)
    17 => :open(known)
    18 => :sync
    19 => :regroup
    20 => {
      folder = if rng.below(5) == 0 { new[..] } else { parent_of(known) }
      :replace_in_folder(folder, pattern(2, seed), rng.bytes(rng.below(6)))
    }
    21 => :close(handle)
    22..=23 => :resize(handle, choose_size(edit rng))
    else => :write_at(handle, choose_size(edit rng), choose_size(edit rng), seed)
  }
}

// The long name makes listings and catalogs that take several groups.
const name_sizes = [1, 2, 3, 4, 5, 40_000]

fn Model.choose_path(self, edit rng: Rng, known_in_ten: Int) -> Text {
  known = @paths.key_at(rng.below(@paths.size))
  if known != "" and rng.below(10) < known_in_ten { return known }
  folders = @paths.filter((_, node) => node == :folder)
  parent = if rng.below(10) == 0 { known } else { folders.key_at(rng.below(folders.size)) }
  "{parent}/{"n".repeat(name_sizes[rng.below(name_sizes.size)])}"
}

fn choose_size(edit rng: Rng) -> Size {
  match rng.below(8) {
    0 => rng.below(3) * 32_768
    1 => 32_768 - rng.below(1000)
    2..=3 => rng.below(80_000)
    else => rng.below(1200)
  }
}
