// Compares random calls on a healthy disk with the model, for rules 1 to 4, 7, 11 and 12 of
// NOTES.md.

import random
import ./accounts { expect_exact_accounts }
import ./folderfs { Handle, SearchOptions, SimulatedDisk, format, group_size, mount }
import ./helpers { pattern }
import ./model { Model, Step }
import ./runs { Run, small_cache, snapshot_of, used_disk }

test "a volume agrees with the model, and keeps its rules" (seed: u64) {
  var rng = random.new(seed)
  var run = Run { volume: format(SimulatedDisk.new(160 * group_size), small_cache) }
  for number in 1..=120 {
    step = run.model.choose_step(edit rng)
    run.take_step(step)
    if step == :regroup { run.expect_one_folder_in_each_group() }

    // Looking loads every listing, so it waits until some calls have found them unloaded.
    if number % 20 >= 10 { run.expect_records_and_handles() }
    if number % 20 == 0 {
      expect snapshot_of(edit run.volume) == run.model.snapshot()
      expect_exact_accounts(edit run.volume)
      run.volume.sync()
      volume = mount(copy run.volume.device(), small_cache)
      run = Run { volume, model: Model { ..run.model, handles: [] } }
    }
  }
}

test "compressed files agree with the model too, on a disk that may be full" (seed: u64) {
  var rng = random.new(seed)
  volume = format(SimulatedDisk.new((24 + rng.below(60)) * group_size), small_cache)
  var run = Run { volume, compresses: true }
  for number in 1..=60 {
    step = if number % 6 == 0 { Step.regroup } else { run.model.choose_step(edit rng) }
    run.take_step(step) catch :no_space { continue }
    if step == :regroup { run.expect_one_folder_in_each_group() }
  }

  run.expect_records_and_handles()
  var again = mount(run.volume.unmount())
  expect snapshot_of(edit again) == run.model.snapshot()
  expect_exact_accounts(edit again)
}

test "a full disk refuses only what needs room, and a refusal changes nothing" (seed: u64) {
  var rng = random.new(seed)
  var run = Run { volume: format(SimulatedDisk.new((18 + rng.below(14)) * group_size)) }
  for _ in 0..150 {
    step = run.model.choose_step(edit rng)
    run.take_step(step) catch :no_space {
      expect step is not :remove(_) | :remove_folder(_) | :open(_) | :close(_) | :sync
      expect snapshot_of(edit run.volume) == run.model.snapshot()
      continue
    }

    if step == :regroup { run.expect_one_folder_in_each_group() }
  }

  run.expect_records_and_handles()
  expect_exact_accounts(edit run.volume)
}

// Volumes with the same history give out the same ids, so they're the hardest to tell apart.
test "no call takes a handle from another mount or volume, even one with the same history" (
  seed: u64,
) {
  var rng = random.new(seed), foreign = List<Handle>()
  (disk, state) = used_disk(edit rng, 120, compresses: false)
  is_formatted = each(false, true)
  for _ in 0..3 {
    var run = if is_formatted {
      Run { volume: format(disk) }
    } else {
      Run { volume: mount(disk), model: state }
    }

    rng = random.new(seed)
    for _ in 0..12 {
      step = run.model.choose_step(edit rng)
      run.take_step(step)
      if step is :write_file(path, _, _) { run.take_step(:open(path)) }
    }

    for handle in foreign {
      expect run.volume.write_at(handle, 0, pattern(rng.below(3))) fails :closed_handle
      expect run.volume.read_at(handle, 0, rng.below(3)) fails :closed_handle
      expect run.volume.resize(handle, rng.below(3)) fails :closed_handle
      expect run.volume.size_of(handle) fails :closed_handle
      expect run.volume.close(handle) fails :closed_handle
    }

    expect snapshot_of(edit run.volume) == run.model.snapshot()
    run.expect_records_and_handles()
    foreign.extend(run.handles)
  }
}

test "after any calls, a search of the tree agrees with the model and writes nothing" (seed: u64) {
  var rng = random.new(seed)
  volume = format(SimulatedDisk.new(160 * group_size), small_cache)
  var run = Run { volume, compresses: rng.below(2) == 0 }
  for _ in 0..4 {
    for _ in 0..20 { run.take_step(run.model.choose_step(edit rng)) }
    options = SearchOptions { limit: rng.below(300) }
    before = run.volume.device().traffic
    expect run.volume.search_tree("", "!", options) == run.model.search_tree("", "!", options)
    expect run.volume.device().traffic.since(before).writes == 0
  }
}
