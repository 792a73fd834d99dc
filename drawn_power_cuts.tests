// Cuts the power during random calls, for rule 6 of NOTES.md.

import random
import ./accounts { expect_exact_accounts }
import ./folderfs { SimulatedDisk, format, group_size, mount }
import ./helpers { mount_failing }
import ./model { Model, Step }
import ./runs { Run, small_cache, snapshot_of, used_disk }
import ./src/faults { FaultyDisk }
import ./src/header { header_slots }

// Whether syncs come at random, or after each step, so that most of them are logged.
type Pace = random | syncing

// Works until the power goes, and returns the model of the state that the disk is then found in.
fn work_until_power_cut(
  edit rng: random.Rng,
  edit disk: SimulatedDisk,
  start: Model,
  pace: Pace,
  compresses: Bool,
) -> Model {
  faulty = FaultyDisk { disk, steps_left: rng.below(50) }
  volume = mount(faulty, small_cache) catch :device_failed(_) { return start }
  var run = Run { volume, model: start, compresses }, since_sync: List<Model> = [start]
  loop {
    step = if pace == :syncing and since_sync.size > 1 {
      Step.sync
    } else {
      run.model.choose_step(edit rng)
    }

    run.take_step(step) catch e {
      if e is :no_space { continue }
      break
    }

    if step is :sync | :regroup { since_sync.clear() }
    since_sync.push(run.model)
  }

  expect run.volume.list("/") fails :stopped
  expect run.volume.sync() fails :stopped
  disk = run.volume.abandon().after_power_cut(u64(rng.below(1 << 32)))
  var recovered = mount(disk)
  found = snapshot_of(edit recovered)
  expect_exact_accounts(edit recovered)
  state = since_sync.first_where(past => past.snapshot() == found) else panic("no call left this")
  Model { ..state, handles: [] }
}

test "a power cut keeps all that was synced, and leaves no call half done" (seed: u64) {
  var rng = random.new(seed)
  groups = 30 + rng.below(50)
  compresses = each(false, true)
  var (disk, state) = used_disk(edit rng, groups, compresses)
  for _ in 0..4 {
    state = work_until_power_cut(edit rng, edit disk, state, :random, compresses)
  }
}

test "a power cut keeps all that was logged" (seed: u64) {
  var rng = random.new(seed)
  groups = 64 + rng.below(150)
  compresses = each(false, true)
  var (disk, state) = used_disk(edit rng, groups, compresses)
  for _ in 0..4 {
    state = work_until_power_cut(edit rng, edit disk, state, :syncing, compresses)
  }
}

// A volume gets its codebook only once, so the drawn power cuts seldom meet that.
test "a power cut while a volume is first compressed loses nothing" (seed: u64) {
  var rng = random.new(seed)
  (disk, state) = used_disk(edit rng, 80, compresses: false)
  faulty = FaultyDisk { disk, steps_left: rng.below(16) }
  var run = Run { volume: mount(faulty, small_cache), model: state, compresses: true }
  run.take_step(:regroup) catch :device_failed(_) {}
  var recovered = mount(run.volume.abandon().after_power_cut(seed))
  expect snapshot_of(edit recovered) == state.snapshot()
  expect_exact_accounts(edit recovered)
}

test "after a commit is cut short, a fault in a header brings back no old or broken state" (
  seed: u64,
) {
  var rng = random.new(seed)
  (disk, start) = used_disk(edit rng, 120, compresses: false)
  headers = header_slots.map(slot => slot.first_block())
  for steps_left in 0..8 {
    var cut = Run { volume: mount(FaultyDisk { disk, steps_left }), model: start }
    cut.take_step(:make_folder("/berria"))
    cut.take_step(:sync) catch :device_failed(_) {}
    var states: List<Model> = [start, cut.model]
    torn = cut.volume.abandon().after_power_cut(seed)

    // One header can't be read, unless the other is the one that was garbled.
    worn = FaultyDisk { disk: torn, bad_blocks: [headers[rng.below(2)]] }
    var volume = mount(worn, small_cache) catch :device_failed(_) {
      mount(FaultyDisk { disk: torn }, small_cache)
    }

    model = states[Int(volume.kind_of("berria") is not none)]
    var run = Run { volume, model }
    for _ in 0..rng.below(2) * 10 {
      run.take_step(run.model.choose_step(edit rng))
      states.push(run.model)
    }

    var unsynced = mount(run.volume.device().disk)
    found = snapshot_of(edit unsynced)
    expect states.any(state => state.snapshot() == found)

    run.volume.sync()
    var synced =
      mount(FaultyDisk { disk: run.volume.abandon().disk, bad_blocks: [headers[rng.below(2)]] })
    expect snapshot_of(edit synced) == run.model.snapshot()
  }
}

test "a power cut or failed reads while a crowded disk is regrouped lose nothing" (seed: u64) {
  var rng = random.new(seed)
  var run = Run { volume: format(SimulatedDisk.new(160 * group_size)) }
  for folder in 0..12 { run.take_step(:make_folder("/{folder}")) }
  for number in 0..300 + rng.below(200) {
    run.take_step(
      :write_file("/{number % 12}/{number}", rng.below(16_000), u8(number % 251))
    ) catch :no_space {}
  }

  run.volume.sync()
  removed_in_ten = rng.below(5)
  for path, node in copy run.model.paths {
    if node != :folder and rng.below(10) < removed_in_ten { run.take_step(:remove(path)) }
  }

  failures = List.filled_by(rng.below(2) * 200, _ => rng.below(2) == 0)
  var volume =
    mount_failing(run.volume.unmount(), failures, small_cache, steps_left: rng.below(300))
  volume.regroup() catch :device_failed(_) {}
  var recovered = mount(volume.abandon().after_power_cut(seed))
  expect snapshot_of(edit recovered) == run.model.snapshot()
  expect_exact_accounts(edit recovered)
}
