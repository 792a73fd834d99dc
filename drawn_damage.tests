// Damages the disk or fails its reads after random calls, for rules 1, 7 and 9 of NOTES.md.

import random
import ./accounts { expect_exact_accounts }
import ./folderfs { SimulatedDisk, format, group_size, mount }
import ./helpers { mount_failing, pattern }
import ./inspecting { add_codebook, any_used_address, journal_middle, sector_size, spare_sectors }
import ./model { Model }
import ./runs { Run, small_cache, snapshot_of, used_disk }
import ./src/faults { FaultyDisk, flipped, zeroed }

test "a mount after any sync finds what the model has, even with a bit flipped in the journal" (
  seed: u64,
) {
  var rng = random.new(seed)
  compresses = each(false, true)
  var (disk, state) = used_disk(edit rng, 200, compresses)
  var run = Run { volume: mount(disk), model: state, compresses }
  for number in 1..=40 {
    run.take_step(run.model.choose_step(edit rng))
    run.volume.sync()
    if number % 5 != 0 { continue }

    var damaged = List<Size>()
    if journal_middle(run.volume) is some(middle) { damaged.push(middle - 4096 + rng.below(8192)) }
    var again = Run {
      volume: mount(flipped(run.volume.device(), damaged)),
      model: Model { ..run.model, handles: [] },
    }

    expect snapshot_of(edit again.volume) == run.model.snapshot()
    expect again.volume.folders_to_regroup() == run.volume.folders_to_regroup()
    again.expect_records_and_handles()
    expect_exact_accounts(edit again.volume)
  }
}

test "a call whose read fails changes nothing" (seed: u64) {
  var rng = random.new(seed)
  compresses = each(false, true)
  var (disk, state) = used_disk(edit rng, 120, compresses)
  for _ in 0..4 {
    failures = List.filled_by(38, _ => rng.below(4) != 0)
    var run = Run { volume: mount_failing(disk, failures, small_cache), model: state, compresses }
    for _ in 0..20 {
      run.take_step(run.model.choose_step(edit rng)) catch :device_failed(_) {}
    }

    state = Model { ..run.model, handles: [] }
    disk = run.volume.unmount().disk
  }

  var run = Run { volume: mount(disk), model: state }
  expect snapshot_of(edit run.volume) == state.snapshot()
  run.expect_records_and_handles()
  run.volume.regroup()
  run.expect_one_folder_in_each_group()
  expect_exact_accounts(edit run.volume)
}

test "a flipped bit is reported, unless nothing was stored there" (seed: u64) {
  var rng = random.new(seed)
  (disk, state) = used_disk(edit rng, 40, compresses: each(false, true))
  for _ in 0..8 {
    address = rng.below(10) * group_size + rng.below(4) * 512 + rng.below(64)
    {
      var volume = mount(flipped(disk, [address], bit: rng.below(8)))
      found = snapshot_of(edit volume)
      expect found == state.snapshot()
    } catch :damaged {}
  }
}

test "a lost sector or group is harmless or reported, even if the volume wasn't unmounted" (
  seed: u64,
) {
  var rng = random.new(seed)
  compresses = each(false, true)
  (disk, state) = used_disk(edit rng, 130, compresses)
  var run = Run { volume: mount(disk), model: state, compresses }
  for _ in 0..3 + rng.below(12) {
    run.take_step(run.model.choose_step(edit rng))
    run.volume.sync()
  }

  var image = copy run.volume.device().image
  expected = run.model.snapshot()
  for _ in 0..8 {
    // Half of the damage is near the journal's records, and the rest is where some data is.
    var near = any_used_address(run.volume, edit rng)
    if rng.below(2) == 0 and journal_middle(run.volume) is some(middle) {
      near = middle - 16_384 + rng.below(32_768)
    }

    size = 1024 << rng.below(6)
    start = near - near % size
    kept = copy image[start..start + size]
    image[start..start + size].copy_from(
      if rng.below(2) == 0 { rng.bytes(size) } else { List.filled(size, u8(0)) }
    )
    {
      var volume = mount(SimulatedDisk.of_image(image))
      found = snapshot_of(edit volume)
      expect found == expected
    } catch :damaged {}

    image[start..start + size].copy_from(kept)
  }
}

test "a lost sector that holds no catalog, listing or file loses nothing, time after time" (
  seed: u64,
) {
  var rng = random.new(seed), volume = format(SimulatedDisk.new(160 * group_size))
  add_codebook(edit volume, concat([pattern(4096), rng.bytes(rng.below(4000)).repeat(8)]))
  var run = Run { volume, compresses: true }
  run.take_step(:write_file("/0", 1000, 0))
  for _ in 0..4 {
    for _ in 0..10 { run.take_step(run.model.choose_step(edit rng)) }
    run.take_step(:regroup)
    var whole = mount(run.volume.unmount())
    address = rng.choice(spare_sectors(edit whole)) else return
    disk = zeroed(whole.abandon(), address, sector_size)
    bad_blocks: List<Int> = [address / folderfs.block_size]
    var worn = mount(FaultyDisk { disk, bad_blocks })
    expect snapshot_of(edit worn) == run.model.snapshot()

    run = Run { volume: mount(disk), model: Model { ..run.model, handles: [] }, compresses: true }
    expect snapshot_of(edit run.volume) == run.model.snapshot()
    expect_exact_accounts(edit run.volume)
  }
}
