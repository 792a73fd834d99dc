// Discards damaged journals and listings after random calls, for rule 10 of NOTES.md.

import random
import ./accounts { expect_exact_accounts }
import ./folderfs { group_size, mount, mount_discarding_damage }
import ./helpers { pattern }
import ./inspecting { journal_middle, listing_address }
import ./model { Model, parent_of }
import ./runs { Run, small_cache, snapshot_of, used_disk, with_damaged_listings }
import ./src/faults { FaultyDisk, flipped, zeroed }

test "after any damage to the journal, a discarding mount and a power cut leave an earlier sync" (
  seed: u64,
) {
  var rng = random.new(seed)
  (disk, start) = used_disk(edit rng, 130, compresses: each(false, true))
  var run = Run { volume: mount(disk), model: start }, synced: List<Model> = [start]
  for _ in 0..3 + rng.below(20) {
    run.take_step(run.model.choose_step(edit rng))
    run.volume.sync()
    synced.push(run.model)
  }

  middle = journal_middle(run.volume) else return
  var damaged = run.volume.abandon()
  for _ in 0..1 + rng.below(3) {
    damaged = zeroed(damaged, middle - 8192 + rng.below(16_384), 512 << rng.below(5))
  }

  var (volume, met_damage) = mount_discarding_damage(damaged)
  expect met_damage == (mount(damaged) fails :damaged)
  found = snapshot_of(edit volume)
  kept = synced.last_where(past => past.snapshot() == found) else panic("no sync left this")
  expect_exact_accounts(edit volume)

  // Whenever the power goes, none of what was dropped comes back.
  var (faulty, _) =
    mount_discarding_damage(FaultyDisk { disk: damaged, steps_left: rng.below(12) }, small_cache)
  var expected = copy found, has_synced = false
  {
    faulty.write_file("berria", pattern(3 * group_size))
    expected["/berria"] = pattern(3 * group_size)
    faulty.sync()
    has_synced = true
  } catch :device_failed(_) {}

  var (recovered, is_still_damaged) =
    mount_discarding_damage(faulty.abandon().after_power_cut(seed))
  after = snapshot_of(edit recovered)
  expect (after == expected and not (has_synced and is_still_damaged))
    or (after == kept.snapshot() and not has_synced)
}

test "discarding damaged listings harms nothing else and frees all their room, on any disk" (
  seed: u64,
) {
  var rng = random.new(seed)
  (whole, state) = used_disk(edit rng, 24 + rng.below(60), compresses: each(false, true))
  (disk, damaged) = with_damaged_listings(edit rng, whole, state)
  var run = Run { volume: mount(disk, small_cache), model: state }
  for path, node in state.paths {
    if damaged.has(path) { continue }
    if node == :folder {
      expect run.volume.discard_listing(path) fails :not_damaged
    } else if not damaged.has(parent_of(path)) and rng.below(2) == 0 {
      run.take_step(:open(path))
      if rng.below(2) == 0 {
        run.volume.remove(path) catch :damaged { continue }
        run.model.apply(:remove(path))
      }
    }
  }

  for folder in damaged {
    run.volume.discard_listing(folder)
    run.model.discard_listing(folder)
    if rng.below(2) == 0 {
      run.volume.regroup() catch :damaged | :no_space {}
    }

    for handle in 0..run.handles.size {
      run.take_step(:write_at(handle, rng.below(600), rng.below(600), 1)) catch :no_space {}
    }
  }

  run.expect_records_and_handles()
  expect snapshot_of(edit run.volume) == run.model.snapshot()
  expect_exact_accounts(edit run.volume)
  run.take_step(:regroup) catch :no_space { return }
  run.expect_one_folder_in_each_group()
}

test "a power cut leaves a listing discarded or as it was, and harms no other" (seed: u64) {
  var rng = random.new(seed)
  var (whole, state) = used_disk(edit rng, 60 + rng.below(40), compresses: each(false, true))
  (disk, damaged) = with_damaged_listings(edit rng, whole, state)
  first = damaged.first() else return
  var cut = mount(FaultyDisk { disk, steps_left: rng.below(24) }, small_cache)
  cut.discard_listing(first)
  cut.regroup() catch :damaged | :no_space | :device_failed(_) {}

  // Each listing that's still the damaged one is mended, so that any harm to its files shows.
  torn = cut.abandon().after_power_cut(seed)
  var recovered = mount(torn), to_mend = List<Size>()
  for folder in damaged {
    if recovered.list(folder) fails :damaged {
      to_mend.push(listing_address(edit recovered, folder))
    } else {
      expect folder == first
      state.discard_listing(folder)
    }
  }

  var run = Run { volume: mount(flipped(torn, to_mend)), model: state }
  run.take_step(:regroup) catch :no_space {}
  expect snapshot_of(edit run.volume) == state.snapshot()
  run.expect_records_and_handles()
  expect_exact_accounts(edit run.volume)
}
