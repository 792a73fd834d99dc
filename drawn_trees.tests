// Searches drawn trees of text and replaces phrases in them, for rules 11 to 13 of NOTES.md.

import random { Rng }
import ./accounts { expect_exact_accounts }
import ./folderfs { Options, SearchOptions, block_size, mount }
import ./helpers { TestVolume, mount_failing, new_volume, remount }
import ./inspecting { add_codebook, file_address, has_saved_listing, listing_address }
import ./model { Model }
import ./src/faults { FaultyDisk, zeroed }
import ./src/plain_search { draw_line, draw_lines }

// Some of these sort before a slash, and some after it.
const names: [Str; 8] = ["a", "a.po", "a-b", "a0", "a.PO", ".po", "ñ.po", "B"]

type DrawnTree { volume: TestVolume, model: Model = Model {}, rng: Rng }

fn DrawnTree.new(seed: u64, groups: Size = 160) -> DrawnTree {
  var drawn = DrawnTree { volume: new_volume(groups), rng: random.new(seed) }
  for _ in 0..40 { drawn.grow() }
  if drawn.rng.below(2) == 0 {
    add_codebook(edit drawn.volume, draw_lines(edit drawn.rng, 500))
  }

  drawn
}

fn DrawnTree.any_folder(edit self) -> Text {
  folders = @model.paths.filter((_, node) => node == :folder)
  folders.key_at(@rng.below(folders.size))
}

fn DrawnTree.grow(edit self) {
  path = "{@any_folder()}/{names[@rng.below(names.size)]}"
  if @model.paths.has(path) { return }
  known = copy @model.paths.key_at(@rng.below(@model.paths.size))
  is_file = @model.paths[known] != :folder
  match @rng.below(8) {
    0..=1 => {
      @volume.make_folder(path)
      @model.apply(:make_folder(path))
    }
    2..=3 if is_file => {
      @volume.link(known, path)
      @model.apply(:link(known, path))
    }
    4 if is_file => {
      @volume.rename(known, path)
      @model.apply(:rename(known, path))
    }
    else => @write(path)
  }
}

fn DrawnTree.write(edit self, path: Str) {
  bytes = draw_lines(edit @rng, @rng.below(if @rng.below(40) == 0 { 14_000 } else { 60 }))
  @volume.write_file(path, bytes)
  @model.paths[path] = :file(@model.files.size)
  @model.files.push(bytes)
}

fn DrawnTree.any_search(edit self) -> (Text, List<u8>, SearchOptions) {
  folder = if @rng.below(2) == 0 { "" } else { @any_folder() }
  options = SearchOptions {
    any_case: @rng.below(2) == 0,
    name_ending: ["", "", ".po", "a.po", "/a"][@rng.below(5)],
    limit: if @rng.below(2) == 0 { none } else { @rng.below(1 << @rng.below(8)) },
  }

  (folder, draw_line(edit @rng, 1 + @rng.below(2)), options)
}

test "a search agrees with the model, whatever was regrouped, cached or remounted" (seed: u64) {
  var drawn = DrawnTree.new(seed)
  for _ in 0..3 {
    (folder, phrase, options) = drawn.any_search()
    expected = drawn.model.search_tree(folder, phrase, options)
    expect drawn.volume.search_tree(folder, phrase, options) == expected
    drawn.volume.regroup()
    expect drawn.volume.search_tree(folder, phrase, options) == expected
    remount(edit drawn.volume, Options { cache_groups: 1 << drawn.rng.below(9) })
    expect drawn.volume.search_tree(folder, phrase, options) == expected
    for _ in 0..5 { drawn.grow() }
  }
}

// Returns its disk, with some blocks in use zeroed or unreadable.
fn DrawnTree.worn_disk(edit self) -> FaultyDisk {
  @volume = mount(mount(copy @volume.device()).unmount())
  var worn = FaultyDisk { disk: @volume.device() }
  for path, node in copy @model.paths {
    if @rng.below(10) != 0 { continue }
    address = match node {
      :folder if has_saved_listing(edit @volume, path) => listing_address(edit @volume, path)
      :file(file) if not @model.files[file].is_empty() => file_address(edit @volume, path)
      else => continue
    }

    if @rng.below(2) == 0 {
      worn.disk = zeroed(worn.disk, address)
    } else {
      worn.bad_blocks.push(address / block_size)
    }
  }

  worn
}

test "whatever is damaged, a search skips just what can't be read, and writes nothing" (seed: u64) {
  var drawn = DrawnTree.new(seed)
  if drawn.rng.below(2) == 0 { drawn.volume.regroup() } else { drawn.volume.sync() }
  disk = drawn.worn_disk()
  var reader = mount(disk), worn = mount(disk, Options { cache_groups: 1 << drawn.rng.below(9) })
  for _ in 0..3 {
    (folder, phrase, options) = drawn.any_search()
    found = worn.search_tree(folder, phrase, options)
    unreadable = drawn.model.paths.filter((path, node) => {
      if node == :folder { return reader.list(path) fails _ }

      // A linked file may have a sound copy.
      is_linked = drawn.model.paths.count((_, other) => other == node) > 1
      (reader.read_file(path) fails _) and (not is_linked or found.skipped.has(path))
    })

    expect found == drawn.model.search_tree(folder, phrase, options, unreadable.keys())
  }

  expect worn.unmount().disk.traffic.since(disk.disk.traffic).writes == 0
}

test "reads that fail now and then lose no hit silently, and a later search finds them all" (
  seed: u64,
) {
  var drawn = DrawnTree.new(seed)
  drawn.volume.regroup()
  failures = List.filled_by(30, _ => drawn.rng.below(4) != 0)
  var flaky = mount_failing(drawn.volume.device(), failures)
  (folder, phrase, options) = drawn.any_search()
  found = flaky.search_tree(folder, phrase, options)
  unreadable = found.skipped.map(path => copy path.trim_suffix("/"))
  expect found == drawn.model.search_tree(folder, phrase, options, unreadable)

  for _ in 0..30 { _ = flaky.search_tree(folder, phrase, options) }
  expect flaky.search_tree(folder, phrase, options)
    == drawn.model.search_tree(folder, phrase, options)
}

// Where the last piece of each file is, by the model's number for it.
fn DrawnTree.addresses(edit self) -> Map<Size, Size> {
  var addresses = Map<Size, Size>()
  for path, node in @model.paths {
    if node is :file(file) { addresses[file] = file_address(edit @volume, path) }
  }

  addresses
}

test "a replacement agrees with the model, and rewrites no other file" (seed: u64) {
  var drawn = DrawnTree.new(seed, groups: 400)  // The files may grow.
  for _ in 0..3 {
    if drawn.rng.below(2) == 0 { drawn.volume.regroup() }
    var untouched = drawn.addresses()
    if drawn.rng.below(2) == 0 {
      remount(edit drawn.volume, Options { cache_groups: 1 << drawn.rng.below(9) })
    }

    (folder, phrase, _) = drawn.any_search()
    replacement = draw_line(edit drawn.rng, drawn.rng.below(3))
    changed = drawn.volume.replace_in_folder(folder, phrase, replacement)
    expect changed == drawn.model.replace_in_folder(folder, phrase, replacement)
    for path, node in drawn.model.paths {
      :file(file) = node else continue
      expect drawn.volume.read_file(path) == drawn.model.files[file]
      if changed.any(name => path == "{folder}/{name}") { untouched.swap_remove(file) }
    }

    expect drawn.addresses().filter((file, _) => untouched.has(file)) == untouched
    expect_exact_accounts(edit drawn.volume)
  }
}
