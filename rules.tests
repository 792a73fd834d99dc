// Runs random calls on a volume and on the model, and checks the rules in NOTES.md.

import random
import ./accounts { expect_exact_accounts }
import ./folderfs {
  Device, Error, Handle, Options, SearchOptions, SimulatedDisk, Volume, format, group_size, mount,
  mount_discarding_damage,
}
import ./helpers { fill_briefly, mount_failing, pattern }
import ./inspecting {
  add_codebook, any_used_address, compressed_piece_count, has_saved_listing, journal_middle,
  linked_addresses, listing_address, sector_size, spare_sectors,
}
import ./model { Model, Snapshot, Step, parent_of }
import ./src/faults { FaultyDisk, flipped, zeroed }
import ./src/header { header_slots }

const small_cache = Options { cache_groups: 2 }

type Run<D: Device> {
  volume: Volume<D>,
  handles: List<Handle> = [],
  model: Model = Model {},
  compresses: Bool = false,
}

fn Run.call(edit self, step: Step) {
  match step {
    :make_folder(path) => @volume.make_folder(path)
    :remove_folder(path) => @volume.remove_folder(path)
    :write_file(path, size, seed) => @volume.write_file(path, pattern(size, seed))
    :replace_in_folder(path, phrase, replacement) =>
      _ = @volume.replace_in_folder(path, phrase, replacement)
    :remove(path) => @volume.remove(path)
    :rename(from, to) => @volume.rename(from, to)
    :link(existing, new) => @volume.link(existing, new)
    :open(path) => @handles.push(@volume.open(path))
    :close(handle) => @volume.close(@handles[handle])
    :write_at(handle, offset, size, seed) =>
      @volume.write_at(@handles[handle], offset, pattern(size, seed))
    :resize(handle, size) => @volume.resize(@handles[handle], size)
    :sync => @volume.sync()
    :regroup => {
      if @compresses { add_codebook(edit @volume) }
      @volume.regroup()
    }
  }
}

// Takes a step on both sides, and expects the same outcome. The model has no disk, so if the disk
// is full or fails, the model is left as it was and the failure is passed on.
fn Run.take_step(edit self, step: Step) {
  var refusal: Error? = none, expected: Error? = none
  @call(step) catch e {
    if e is :no_space | :device_failed(_) { fail e }
    refusal = e
  }

  @model.apply(step) catch e { expected = e }
  expect refusal == expected
}

fn snapshot_of<D: Device>(edit volume: Volume<D>) -> Snapshot {
  var snapshot = Snapshot(), waiting: List<Text> = [""]
  while waiting.pop() is some(folder) {
    volume.scan(folder, (name, bytes) => { snapshot["{folder}/{name}"] = bytes })
    for item in volume.list(folder) {
      path = "{folder}/{item.name}"
      if item.kind == :file {
        bytes = volume.read_file(path)  // This may find damage that a scan of a copy didn't.
        expect snapshot[path] == bytes and snapshot[path]?.size == item.size
      } else {
        snapshot[path] = none
        waiting.push(path)
      }
    }
  }

  snapshot
}

fn Run.expect_records_and_handles(edit self) {
  for path, node in @model.paths {
    if node == :folder { continue }
    name_count = @model.paths.count((_, other) => other == node)
    details = @volume.details(path)
    expect details.name_count == name_count and details.is_embedded == (name_count == 1)
  }

  for number, open in @model.handles {
    file = open else continue
    expect @volume.read_at(@handles[number], 0, 1 << 30) == @model.files[file]
  }
}

// For each group, some one folder has a name for every file with data there.
fn Run.expect_one_folder_in_each_group(edit self) {
  var candidates = Map<Size, Set<Text>>()
  for path, node in @model.paths {
    if node == :folder { continue }
    var folders = Set<Text>()
    for name, other in @model.paths {
      if other == node { folders.add(parent_of(name)) }
    }

    for group in @volume.details(path).groups {
      candidates.get_or_insert(group, folders).retain_all(folders)
      expect not candidates[group].is_empty()
    }
  }
}

test "a volume agrees with the model, and keeps its rules" (seed: u64) {
  var rng = random.new(seed)
  var run = Run { volume: format(SimulatedDisk.new(160 * group_size), small_cache) }
  for number in 1..=120 {
    step = run.model.choose_step(edit rng)
    run.take_step(step)
    if step == :regroup { run.expect_one_folder_in_each_group() }

    // Looking loads every listing, so it waits until some calls have found them unloaded.
    if number % 20 >= 10 { run.expect_records_and_handles() }
    if number % 20 == 0 {
      expect snapshot_of(edit run.volume) == run.model.snapshot()
      expect_exact_accounts(edit run.volume)
      run.volume.sync()
      volume = mount(copy run.volume.device(), small_cache)
      run = Run { volume, model: Model { ..run.model, handles: [] } }
    }
  }
}

test "compressed files agree with the model too, on a disk that may be full" (seed: u64) {
  var rng = random.new(seed)
  volume = format(SimulatedDisk.new((24 + rng.below(60)) * group_size), small_cache)
  var run = Run { volume, compresses: true }
  for number in 1..=60 {
    step = if number % 6 == 0 { Step.regroup } else { run.model.choose_step(edit rng) }
    run.take_step(step) catch :no_space { continue }
    if step == :regroup { run.expect_one_folder_in_each_group() }
  }

  run.expect_records_and_handles()
  var again = mount(run.volume.unmount())
  expect snapshot_of(edit again) == run.model.snapshot()
  expect_exact_accounts(edit again)
}

test "a full disk refuses only what needs room, and a refusal changes nothing" (seed: u64) {
  var rng = random.new(seed)
  var run = Run { volume: format(SimulatedDisk.new((18 + rng.below(14)) * group_size)) }
  for _ in 0..150 {
    step = run.model.choose_step(edit rng)
    run.take_step(step) catch :no_space {
      expect step is not :remove(_) | :remove_folder(_) | :open(_) | :close(_) | :sync
      expect snapshot_of(edit run.volume) == run.model.snapshot()
      continue
    }

    if step == :regroup { run.expect_one_folder_in_each_group() }
  }

  run.expect_records_and_handles()
  expect_exact_accounts(edit run.volume)
}

// Returns a disk that has seen some use, and what it holds.
fn used_disk(edit rng: random.Rng, groups: Size, compresses: Bool) -> (SimulatedDisk, Model) {
  var run = Run { volume: format(SimulatedDisk.new(groups * group_size)), compresses }

  // Only a crowded folder has its latest changes carried in the catalog.
  for number in 0..if rng.below(3) == 0 { 48 } else { 0 } {
    run.take_step(:write_file("/{number}", rng.below(1200), u8(number)))
  }

  for _ in 0..50 {
    run.take_step(run.model.choose_step(edit rng)) catch :no_space {}
  }

  if compresses {
    run.take_step(:regroup) catch :no_space {}
  }

  (run.volume.unmount(), Model { ..run.model, handles: [] })
}

test "a disk that's meant to be compressed is" {
  var rng = random.new(each(2, 3, 4))
  var volume = mount(used_disk(edit rng, 80, compresses: true).0)
  expect compressed_piece_count(edit volume) > 0
}

// Whether syncs come at random, or after each step, so that most of them are logged.
type Pace = random | syncing

// Works until the power goes, and returns the model of the state that the disk is then found in.
fn work_until_power_cut(
  edit rng: random.Rng,
  edit disk: SimulatedDisk,
  start: Model,
  pace: Pace,
  compresses: Bool,
) -> Model {
  faulty = FaultyDisk { disk, steps_left: rng.below(50) }
  volume = mount(faulty, small_cache) catch :device_failed(_) { return start }
  var run = Run { volume, model: start, compresses }, since_sync: List<Model> = [start]
  loop {
    step = if pace == :syncing and since_sync.size > 1 {
      Step.sync
    } else {
      run.model.choose_step(edit rng)
    }

    run.take_step(step) catch e {
      if e is :no_space { continue }
      break
    }

    if step is :sync | :regroup { since_sync.clear() }
    since_sync.push(run.model)
  }

  expect run.volume.list("/") fails :stopped
  expect run.volume.sync() fails :stopped
  disk = run.volume.abandon().after_power_cut(u64(rng.below(1 << 32)))
  var recovered = mount(disk)
  found = snapshot_of(edit recovered)
  expect_exact_accounts(edit recovered)
  state = since_sync.first_where(past => past.snapshot() == found) else panic("no call left this")
  Model { ..state, handles: [] }
}

test "a power cut keeps all that was synced, and leaves no call half done" (seed: u64) {
  var rng = random.new(seed)
  groups = 30 + rng.below(50)
  compresses = each(false, true)
  var (disk, state) = used_disk(edit rng, groups, compresses)
  for _ in 0..4 {
    state = work_until_power_cut(edit rng, edit disk, state, :random, compresses)
  }
}

test "a power cut keeps all that was logged" (seed: u64) {
  var rng = random.new(seed)
  groups = 64 + rng.below(150)
  compresses = each(false, true)
  var (disk, state) = used_disk(edit rng, groups, compresses)
  for _ in 0..4 {
    state = work_until_power_cut(edit rng, edit disk, state, :syncing, compresses)
  }
}

test "a mount after any sync finds what the model has, even with a bit flipped in the journal" (
  seed: u64,
) {
  var rng = random.new(seed)
  compresses = each(false, true)
  var (disk, state) = used_disk(edit rng, 200, compresses)
  var run = Run { volume: mount(disk), model: state, compresses }
  for number in 1..=40 {
    run.take_step(run.model.choose_step(edit rng))
    run.volume.sync()
    if number % 5 != 0 { continue }

    var damaged = List<Size>()
    if journal_middle(run.volume) is some(middle) { damaged.push(middle - 4096 + rng.below(8192)) }
    var again = Run {
      volume: mount(flipped(run.volume.device(), damaged)),
      model: Model { ..run.model, handles: [] },
    }

    expect snapshot_of(edit again.volume) == run.model.snapshot()
    expect again.volume.folders_to_regroup() == run.volume.folders_to_regroup()
    again.expect_records_and_handles()
    expect_exact_accounts(edit again.volume)
  }
}

test "a call whose read fails changes nothing" (seed: u64) {
  var rng = random.new(seed)
  compresses = each(false, true)
  var (disk, state) = used_disk(edit rng, 120, compresses)
  for _ in 0..4 {
    failures = List.filled_by(38, _ => rng.below(4) != 0)
    var run = Run { volume: mount_failing(disk, failures, small_cache), model: state, compresses }
    for _ in 0..20 {
      run.take_step(run.model.choose_step(edit rng)) catch :device_failed(_) {}
    }

    state = Model { ..run.model, handles: [] }
    disk = run.volume.unmount().disk
  }

  var run = Run { volume: mount(disk), model: state }
  expect snapshot_of(edit run.volume) == state.snapshot()
  run.expect_records_and_handles()
  run.volume.regroup()
  run.expect_one_folder_in_each_group()
  expect_exact_accounts(edit run.volume)
}

test "a flipped bit is reported, unless nothing was stored there" (seed: u64) {
  var rng = random.new(seed)
  (disk, state) = used_disk(edit rng, 40, compresses: each(false, true))
  for _ in 0..8 {
    address = rng.below(10) * group_size + rng.below(4) * 512 + rng.below(64)
    {
      var volume = mount(flipped(disk, [address], bit: rng.below(8)))
      found = snapshot_of(edit volume)
      expect found == state.snapshot()
    } catch :damaged {}
  }
}

// A volume gets its codebook only once, so the drawn power cuts seldom meet that.
test "a power cut while a volume is first compressed loses nothing" (seed: u64) {
  var rng = random.new(seed)
  (disk, state) = used_disk(edit rng, 80, compresses: false)
  faulty = FaultyDisk { disk, steps_left: rng.below(16) }
  var run = Run { volume: mount(faulty, small_cache), model: state, compresses: true }
  run.take_step(:regroup) catch :device_failed(_) {}
  var recovered = mount(run.volume.abandon().after_power_cut(seed))
  expect snapshot_of(edit recovered) == state.snapshot()
  expect_exact_accounts(edit recovered)
}

test "a lost sector or group is harmless or reported, even if the volume wasn't unmounted" (
  seed: u64,
) {
  var rng = random.new(seed)
  compresses = each(false, true)
  (disk, state) = used_disk(edit rng, 130, compresses)
  var run = Run { volume: mount(disk), model: state, compresses }
  for _ in 0..3 + rng.below(12) {
    run.take_step(run.model.choose_step(edit rng))
    run.volume.sync()
  }

  var image = copy run.volume.device().image
  expected = run.model.snapshot()
  for _ in 0..8 {
    // Half of the damage is near the journal's records, and the rest is where some data is.
    var near = any_used_address(run.volume, edit rng)
    if rng.below(2) == 0 and journal_middle(run.volume) is some(middle) {
      near = middle - 16_384 + rng.below(32_768)
    }

    size = 1024 << rng.below(6)
    start = near - near % size
    kept = copy image[start..start + size]
    image[start..start + size].copy_from(
      if rng.below(2) == 0 { rng.bytes(size) } else { List.filled(size, u8(0)) }
    )
    {
      var volume = mount(SimulatedDisk.of_image(image))
      found = snapshot_of(edit volume)
      expect found == expected
    } catch :damaged {}

    image[start..start + size].copy_from(kept)
  }
}

test "after a commit is cut short, a fault in a header brings back no old or broken state" (
  seed: u64,
) {
  var rng = random.new(seed)
  (disk, start) = used_disk(edit rng, 120, compresses: false)
  headers = header_slots.map(slot => slot.first_block())
  for steps_left in 0..8 {
    var cut = Run { volume: mount(FaultyDisk { disk, steps_left }), model: start }
    cut.take_step(:make_folder("/berria"))
    cut.take_step(:sync) catch :device_failed(_) {}
    var states: List<Model> = [start, cut.model]
    torn = cut.volume.abandon().after_power_cut(seed)

    // One header can't be read, unless the other is the one that was garbled.
    worn = FaultyDisk { disk: torn, bad_blocks: [headers[rng.below(2)]] }
    var volume = mount(worn, small_cache) catch :device_failed(_) {
      mount(FaultyDisk { disk: torn }, small_cache)
    }

    model = states[Int(volume.kind_of("berria") is not none)]
    var run = Run { volume, model }
    for _ in 0..rng.below(2) * 10 {
      run.take_step(run.model.choose_step(edit rng))
      states.push(run.model)
    }

    var unsynced = mount(run.volume.device().disk)
    found = snapshot_of(edit unsynced)
    expect states.any(state => state.snapshot() == found)

    run.volume.sync()
    var synced =
      mount(FaultyDisk { disk: run.volume.abandon().disk, bad_blocks: [headers[rng.below(2)]] })
    expect snapshot_of(edit synced) == run.model.snapshot()
  }
}

test "a power cut or failed reads while a crowded disk is regrouped lose nothing" (seed: u64) {
  var rng = random.new(seed)
  var run = Run { volume: format(SimulatedDisk.new(160 * group_size)) }
  for folder in 0..12 { run.take_step(:make_folder("/{folder}")) }
  for number in 0..300 + rng.below(200) {
    run.take_step(
      :write_file("/{number % 12}/{number}", rng.below(16_000), u8(number % 251))
    ) catch :no_space {}
  }

  run.volume.sync()
  removed_in_ten = rng.below(5)
  for path, node in copy run.model.paths {
    if node != :folder and rng.below(10) < removed_in_ten { run.take_step(:remove(path)) }
  }

  failures = List.filled_by(rng.below(2) * 200, _ => rng.below(2) == 0)
  var volume =
    mount_failing(run.volume.unmount(), failures, small_cache, steps_left: rng.below(300))
  volume.regroup() catch :device_failed(_) {}
  var recovered = mount(volume.abandon().after_power_cut(seed))
  expect snapshot_of(edit recovered) == run.model.snapshot()
  expect_exact_accounts(edit recovered)
}

// Volumes with the same history give out the same ids, so they're the hardest to tell apart.
test "no call takes a handle from another mount or volume, even one with the same history" (
  seed: u64,
) {
  var rng = random.new(seed), foreign = List<Handle>()
  (disk, state) = used_disk(edit rng, 120, compresses: false)
  is_formatted = each(false, true)
  for _ in 0..3 {
    var run = if is_formatted {
      Run { volume: format(disk) }
    } else {
      Run { volume: mount(disk), model: state }
    }

    rng = random.new(seed)
    for _ in 0..12 {
      step = run.model.choose_step(edit rng)
      run.take_step(step)
      if step is :write_file(path, _, _) { run.take_step(:open(path)) }
    }

    for handle in foreign {
      expect run.volume.write_at(handle, 0, pattern(rng.below(3))) fails :closed_handle
      expect run.volume.read_at(handle, 0, rng.below(3)) fails :closed_handle
      expect run.volume.resize(handle, rng.below(3)) fails :closed_handle
      expect run.volume.size_of(handle) fails :closed_handle
      expect run.volume.close(handle) fails :closed_handle
    }

    expect snapshot_of(edit run.volume) == run.model.snapshot()
    run.expect_records_and_handles()
    foreign.extend(run.handles)
  }
}

test "a lost sector that holds no catalog, listing or file loses nothing, time after time" (
  seed: u64,
) {
  var rng = random.new(seed), volume = format(SimulatedDisk.new(160 * group_size))
  add_codebook(edit volume, concat([pattern(4096), rng.bytes(rng.below(4000)).repeat(8)]))
  var run = Run { volume, compresses: true }
  run.take_step(:write_file("/0", 1000, 0))
  for _ in 0..4 {
    for _ in 0..10 { run.take_step(run.model.choose_step(edit rng)) }
    run.take_step(:regroup)
    var whole = mount(run.volume.unmount())
    address = rng.choice(spare_sectors(edit whole)) else return
    disk = zeroed(whole.abandon(), address, sector_size)
    bad_blocks: List<Int> = [address / folderfs.block_size]
    var worn = mount(FaultyDisk { disk, bad_blocks })
    expect snapshot_of(edit worn) == run.model.snapshot()

    run = Run { volume: mount(disk), model: Model { ..run.model, handles: [] }, compresses: true }
    expect snapshot_of(edit run.volume) == run.model.snapshot()
    expect_exact_accounts(edit run.volume)
  }
}

test "after any damage to the journal, a discarding mount and a power cut leave an earlier sync" (
  seed: u64,
) {
  var rng = random.new(seed)
  (disk, start) = used_disk(edit rng, 130, compresses: each(false, true))
  var run = Run { volume: mount(disk), model: start }, synced: List<Model> = [start]
  for _ in 0..3 + rng.below(20) {
    run.take_step(run.model.choose_step(edit rng))
    run.volume.sync()
    synced.push(run.model)
  }

  middle = journal_middle(run.volume) else return
  var damaged = run.volume.abandon()
  for _ in 0..1 + rng.below(3) {
    damaged = zeroed(damaged, middle - 8192 + rng.below(16_384), 512 << rng.below(5))
  }

  var (volume, met_damage) = mount_discarding_damage(damaged)
  expect met_damage == (mount(damaged) fails :damaged)
  found = snapshot_of(edit volume)
  kept = synced.last_where(past => past.snapshot() == found) else panic("no sync left this")
  expect_exact_accounts(edit volume)

  // Whenever the power goes, none of what was dropped comes back.
  var (faulty, _) =
    mount_discarding_damage(FaultyDisk { disk: damaged, steps_left: rng.below(12) }, small_cache)
  var expected = copy found, has_synced = false
  {
    faulty.write_file("berria", pattern(3 * group_size))
    expected["/berria"] = pattern(3 * group_size)
    faulty.sync()
    has_synced = true
  } catch :device_failed(_) {}

  var (recovered, is_still_damaged) =
    mount_discarding_damage(faulty.abandon().after_power_cut(seed))
  after = snapshot_of(edit recovered)
  expect (after == expected and not (has_synced and is_still_damaged))
    or (after == kept.snapshot() and not has_synced)
}

// Flips a bit in some folders' listings, and returns the disk and those folders.
fn with_damaged_listings(
  edit rng: random.Rng,
  disk: SimulatedDisk,
  state: Model,
) -> (SimulatedDisk, List<Text>) {
  var volume = mount(disk), addresses = List<Size>(), damaged = List<Text>()
  for path, node in state.paths {
    if node == :folder and has_saved_listing(edit volume, path) and rng.below(2) == 0 {
      addresses.push(listing_address(edit volume, path))
      damaged.push(path)
    }
  }

  rng.shuffle(edit damaged)
  (flipped(disk, addresses), damaged)
}

test "discarding damaged listings harms nothing else and frees all their room, on any disk" (
  seed: u64,
) {
  var rng = random.new(seed)
  (whole, state) = used_disk(edit rng, 24 + rng.below(60), compresses: each(false, true))
  (disk, damaged) = with_damaged_listings(edit rng, whole, state)
  var run = Run { volume: mount(disk, small_cache), model: state }
  for path, node in state.paths {
    if damaged.has(path) { continue }
    if node == :folder {
      expect run.volume.discard_listing(path) fails :not_damaged
    } else if not damaged.has(parent_of(path)) and rng.below(2) == 0 {
      run.take_step(:open(path))
      if rng.below(2) == 0 {
        run.volume.remove(path) catch :damaged { continue }
        run.model.apply(:remove(path))
      }
    }
  }

  for folder in damaged {
    run.volume.discard_listing(folder)
    run.model.discard_listing(folder)
    if rng.below(2) == 0 {
      run.volume.regroup() catch :damaged | :no_space {}
    }

    for handle in 0..run.handles.size {
      run.take_step(:write_at(handle, rng.below(600), rng.below(600), 1)) catch :no_space {}
    }
  }

  run.expect_records_and_handles()
  expect snapshot_of(edit run.volume) == run.model.snapshot()
  expect_exact_accounts(edit run.volume)
  run.take_step(:regroup) catch :no_space { return }
  run.expect_one_folder_in_each_group()
}

test "a power cut leaves a listing discarded or as it was, and harms no other" (seed: u64) {
  var rng = random.new(seed)
  var (whole, state) = used_disk(edit rng, 60 + rng.below(40), compresses: each(false, true))
  (disk, damaged) = with_damaged_listings(edit rng, whole, state)
  first = damaged.first() else return
  var cut = mount(FaultyDisk { disk, steps_left: rng.below(24) }, small_cache)
  cut.discard_listing(first)
  cut.regroup() catch :damaged | :no_space | :device_failed(_) {}

  // Each listing that's still the damaged one is mended, so that any harm to its files shows.
  torn = cut.abandon().after_power_cut(seed)
  var recovered = mount(torn), to_mend = List<Size>()
  for folder in damaged {
    if recovered.list(folder) fails :damaged {
      to_mend.push(listing_address(edit recovered, folder))
    } else {
      expect folder == first
      state.discard_listing(folder)
    }
  }

  var run = Run { volume: mount(flipped(torn, to_mend)), model: state }
  run.take_step(:regroup) catch :no_space {}
  expect snapshot_of(edit run.volume) == state.snapshot()
  run.expect_records_and_handles()
  expect_exact_accounts(edit run.volume)
}

test "after any calls, a search of the tree agrees with the model and writes nothing" (seed: u64) {
  var rng = random.new(seed)
  volume = format(SimulatedDisk.new(160 * group_size), small_cache)
  var run = Run { volume, compresses: rng.below(2) == 0 }
  for _ in 0..4 {
    for _ in 0..20 { run.take_step(run.model.choose_step(edit rng)) }
    options = SearchOptions { limit: rng.below(300) }
    before = run.volume.device().traffic
    expect run.volume.search_tree("", "!", options) == run.model.search_tree("", "!", options)
    expect run.volume.device().traffic.since(before).writes == 0
  }
}

// Returns a disk of linked files, on which any of each file's copies are damaged, but never all.
fn with_damaged_copies(edit rng: random.Rng) -> (SimulatedDisk, Model) {
  volume = format(SimulatedDisk.new(120 * group_size))
  var run = Run { volume, compresses: rng.below(2) == 0 }
  for folder in 0..4 { run.take_step(:make_folder("/{folder}")) }
  paths = List.filled_by(8, number => "/{number % 4}/{number}")
  for number, path in paths {
    size = if rng.below(4) == 0 { group_size } else { 1 + rng.below(9000) }
    run.take_step(:write_file(path, size, u8(number)))
    for link in 0..1 + rng.below(3) {
      run.take_step(:link(path, "/{rng.below(4)}/{number}-{link}"))
    }
  }

  run.take_step(:regroup)
  var damaged = List<Size>()
  for path in paths {
    var addresses = linked_addresses(edit run.volume, path)
    addresses.remove(rng.below(addresses.size))
    damaged.extend(addresses.filter(_ => rng.below(4) != 0))
  }

  (flipped(run.volume.unmount(), damaged), run.model)
}

test "no calls lose the text of a file that has a sound copy" (seed: u64) {
  var rng = random.new(seed)
  (worn, state) = with_damaged_copies(edit rng)
  (disk, lost) = if rng.below(3) == 0 {
    with_damaged_listings(edit rng, worn, state)
  } else {
    (worn, [])
  }

  var run = Run { volume: mount(disk, small_cache), model: state }
  for path, node in state.paths {
    if node != :folder and not lost.has(parent_of(path)) and rng.below(3) == 0 {
      run.take_step(:open(path))
    }
  }

  for folder in lost {
    run.volume.discard_listing(folder)
    run.model.discard_listing(folder)
  }

  for _ in 0..rng.below(40) {
    if rng.below(20) == 0 { _ = fill_briefly(edit run.volume) }
    step = run.model.choose_step(edit rng)
    run.call(step) catch _ { continue }
    run.model.apply(step)
  }

  // Each file is left with just one of its names.
  var paths = run.model.paths.keys(), kept = Set<Size>()
  rng.shuffle(edit paths)
  for path in paths {
    if run.model.paths[path] is :file(file) and not kept.add(file) { run.take_step(:remove(path)) }
  }

  run.expect_records_and_handles()
  run.take_step(:regroup)
  run.expect_one_folder_in_each_group()
  var again = mount(run.volume.unmount())
  expect snapshot_of(edit again) == run.model.snapshot()
  expect_exact_accounts(edit again)
}
