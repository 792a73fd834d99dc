// Makes random calls on linked files whose copies are damaged, for rule 14 of NOTES.md.

import random
import ./accounts { expect_exact_accounts }
import ./folderfs { SimulatedDisk, format, group_size, mount }
import ./helpers { fill_briefly }
import ./inspecting { linked_addresses }
import ./model { Model, parent_of }
import ./runs { Run, small_cache, snapshot_of, with_damaged_listings }
import ./src/faults { flipped }

// Returns a disk of linked files, on which any of each file's copies are damaged, but never all.
fn with_damaged_copies(edit rng: random.Rng) -> (SimulatedDisk, Model) {
  volume = format(SimulatedDisk.new(120 * group_size))
  var run = Run { volume, compresses: rng.below(2) == 0 }
  for folder in 0..4 { run.take_step(:make_folder("/{folder}")) }
  paths = List.filled_by(8, number => "/{number % 4}/{number}")
  for number, path in paths {
    size = if rng.below(4) == 0 { group_size } else { 1 + rng.below(9000) }
    run.take_step(:write_file(path, size, u8(number)))
    for link in 0..1 + rng.below(3) {
      run.take_step(:link(path, "/{rng.below(4)}/{number}-{link}"))
    }
  }

  run.take_step(:regroup)
  var damaged = List<Size>()
  for path in paths {
    var addresses = linked_addresses(edit run.volume, path)
    addresses.remove(rng.below(addresses.size))
    damaged.extend(addresses.filter(_ => rng.below(4) != 0))
  }

  (flipped(run.volume.unmount(), damaged), run.model)
}

test "no calls lose the text of a file that has a sound copy" (seed: u64) {
  var rng = random.new(seed)
  (worn, state) = with_damaged_copies(edit rng)
  (disk, lost) = if rng.below(3) == 0 {
    with_damaged_listings(edit rng, worn, state)
  } else {
    (worn, [])
  }

  var run = Run { volume: mount(disk, small_cache), model: state }
  for path, node in state.paths {
    if node != :folder and not lost.has(parent_of(path)) and rng.below(3) == 0 {
      run.take_step(:open(path))
    }
  }

  for folder in lost {
    run.volume.discard_listing(folder)
    run.model.discard_listing(folder)
  }

  for _ in 0..rng.below(40) {
    if rng.below(20) == 0 { _ = fill_briefly(edit run.volume) }
    step = run.model.choose_step(edit rng)
    run.call(step) catch _ { continue }
    run.model.apply(step)
  }

  // Each file is left with just one of its names.
  var paths = run.model.paths.keys(), kept = Set<Size>()
  rng.shuffle(edit paths)
  for path in paths {
    if run.model.paths[path] is :file(file) and not kept.add(file) { run.take_step(:remove(path)) }
  }

  run.expect_records_and_handles()
  run.take_step(:regroup)
  run.expect_one_folder_in_each_group()
  var again = mount(run.volume.unmount())
  expect snapshot_of(edit again) == run.model.snapshot()
  expect_exact_accounts(edit again)
}
