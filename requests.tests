// Counts the requests that listing and searching take after drawn histories, for rule 5 of
// NOTES.md.

import random { Rng }
import ./accounts { expect_exact_accounts }
import ./folderfs { SearchOptions, group_size }
import ./helpers { TestVolume, cold_reads, fill_briefly, new_volume, pattern, reads_of, remount }
import ./inspecting { add_codebook, forgo_codebook, used_group_count }

// The first folder is too large to be rewritten at each regrouping, unless its files compress.
const file_counts = [120, 20, 8, 3, 0]

data Name { folder: Size, number: Size }

fn Name.path(self) -> Text { "{@folder}/{@number}" }

type History {
  volume: TestVolume,
  rng: Rng,
  compresses: Bool,
  names: List<Name> = [],
  next_number: Size = 0,
}

fn History.new_name(edit self, folder: Size) -> Name {
  @next_number += 1
  Name { folder, number: @next_number }
}

// Any size up to a piece is drawn, but most are small.
fn History.save(edit self, name: Name) {
  size = @rng.below(if @rng.below(8) == 0 { 32_769 } else { 3000 })
  @volume.write_file(name.path(), pattern(size, name.number))
}

fn History.take_step(edit self) {
  index = @rng.below(@names.size)
  name = copy @names[index]
  new = @new_name(@rng.below(file_counts.size))
  match @rng.below(12) {
    0..=2 => @save(name)
    3..=4 => {
      @save(new)
      @names.push(new)
    }
    5..=6 => {
      @volume.rename(name.path(), new.path())
      @names[index] = new
    }
    7..=8 => {
      @volume.link(name.path(), new.path())
      @names.push(new)
    }
    9 => @volume.remove(@names.swap_remove(index).path())
    10 => if @rng.below(4) == 0 { @volume.regroup_folder("{new.folder}") } else { @volume.sync() }
    else => remount(edit @volume)
  }
}

fn History.expect_few_requests(edit self) {
  for folder in 0..file_counts.size {
    count = @names.count(name => name.folder == folder)
    listing =
      cold_reads(edit @volume, (edit cold) => { expect cold.list("{folder}").size == count })
    search =
      cold_reads(edit @volume, (edit cold) => { expect cold.search("{folder}", "").size == count })
    expect listing <= 1 and search <= 1
    for name_ending in ["", "7"] {
      options = SearchOptions { name_ending }
      expect cold_reads(edit @volume, (edit cold) => {
        _ = cold.search_tree("{folder}", "ez dago", options)
      }) <= 1
    }
  }

  // It takes no more than its folders would by themselves.
  whole = cold_reads(edit @volume, (edit cold) => { _ = cold.search_tree("/", "ez dago") })
  expect whole <= file_counts.size
}

test "after any history and a regrouping, a folder is listed or searched in one request" (
  seed: u64,
) {
  var history = History {
    volume: new_volume(200),
    rng: random.new(seed),
    compresses: seed % 4 == 0,
  }

  for folder, count in file_counts {
    history.volume.make_folder("{folder}")
    for _ in 0..count { history.names.push(history.new_name(folder)) }
  }

  history.rng.shuffle(edit history.names)
  for name in copy history.names { history.save(name) }
  if history.compresses { add_codebook(edit history.volume) }
  for _ in 0..8 {
    for _ in 0..1 << history.rng.below(6) { history.take_step() }
    if history.rng.below(2) == 0 {
      if history.rng.below(3) == 0 {
        expect fill_briefly(edit history.volume, group_size << history.rng.below(9))
      }

      history.volume.regroup()
    } else {
      for path in history.volume.folders_to_regroup() { history.volume.regroup_folder(path) }
    }

    history.expect_few_requests()
  }

  folder = history.rng.below(file_counts.size)
  expect cold_reads(edit history.volume, (edit cold) => {
    _ = cold.replace_in_folder("{folder}", "abc", "d")
  }) <= 1
}

// Fills a share of a disk with folders that grow in turns. They're given their files by `choose`.
fn grown_in_turns(folders: Size, percent: Size, choose: fn(Size) -> (Size, Size)) -> TestVolume {
  var volume = new_volume(800), number = 0
  for folder in 0..folders { volume.make_folder("{folder}") }
  while used_group_count(volume) < 8 * percent {
    (folder, size) = choose(number)
    volume.write_file("{folder}/{number}", pattern(size, number))
    number += 1
  }

  forgo_codebook(edit volume)
  volume
}

test "folders that grew in turns are each brought together on a disk that's three fifths full" {
  var volume = grown_in_turns(20, 60, number => (number % 20, 2000))
  volume.regroup()
  for folder in 0..20 {
    expect cold_reads(edit volume, (edit cold) => { _ = cold.search("{folder}", "") }) == 1
  }
}

test "on a disk up to 70% full, folders that grew in any order take a few requests each" (
  seed: u64,
) {
  var rng = random.new(seed)
  folders = 8 + rng.below(20)
  var volume = grown_in_turns(folders, 40 + rng.below(31), _ => {
    (rng.below(folders), rng.below(if rng.below(200) == 0 { 90_000 } else { 16_000 }))
  })

  for _ in 0..rng.below(20) {
    from = rng.below(folders)
    name = volume.list("{from}")[0].name
    volume.rename("{from}/{name}", "{rng.below(folders)}/{name}")
  }

  if rng.below(2) == 0 { remount(edit volume) }
  if rng.below(2) == 0 {
    volume.regroup()
  } else {
    for path in volume.folders_to_regroup() { volume.regroup_folder(path) }
  }

  expect_exact_accounts(edit volume)
  for folder in 0..folders {
    volume = folderfs.mount(volume.unmount())
    expect reads_of(edit volume, (edit cold) => { _ = cold.search("{folder}", "") }) <= 3
  }
}
