// A read failure that has passed doesn't slow later calls.

import random { Rng }
import ./folderfs { Error, SimulatedDisk, Volume, mount }
import ./helpers { mount_failing, new_volume, pattern, reads_of, text }
import ./inspecting { forgo_codebook }
import ./src/faults { FaultyDisk }

type Flaky = Volume<FaultyDisk>

// Mounts a disk whose reads fail as `failures` says during some work, and that then works again.
fn after_failures(
  disk: SimulatedDisk,
  failures: [Bool],
  work: fn(edit Flaky) fails Error,
) -> Flaky {
  var probe = mount_failing(disk, failures)
  work(edit probe)
  var volume = mount_failing(disk, failures[..failures.size - probe.device().failing_reads.size])
  work(edit volume)
  volume
}

test "once the device works again, a search takes as few requests as ever" {
  set_time_limit(120s)
  var volume = new_volume(8192)
  for folder in 0..10 {
    volume.make_folder("p{folder}")
    for number in 0..5000 {
      volume.write_file("p{folder}/{number}.po", text(550, number, "artxiboa"))
    }
  }

  volume.regroup()
  disk = volume.unmount()
  outage = List.filled(100_000, true)
  var flaky = after_failures(disk, outage, (edit down) => {
    expect down.search_tree("/", "artxibo").skipped.size == 10
  })

  expect 2 >= reads_of(edit flaky, (edit up) => {
    found = up.search_tree("/", "artxibo")
    expect found.total == 601_100 and found.skipped.is_empty()
  })

  flaky = after_failures(disk, outage, (edit down) => {
    expect down.search("p0", "artxibo") fails :device_failed(_)
  })

  expect 1 == reads_of(edit flaky, (edit up) => { expect up.search("p0", "artxibo").size == 5000 })
}

const folder_count = 4

// Some of its folders are large, some have listings of many groups, and some were added to.
fn drawn_disk(edit rng: Rng) -> SimulatedDisk {
  var volume = new_volume(600)
  forgo_codebook(edit volume)
  for folder in 0..folder_count {
    volume.make_folder("{folder}")
    name = "n".repeat(if rng.below(3) == 0 { 9000 } else { 1 })
    for number in 0..1 + rng.below(50) {
      volume.write_file("{folder}/{name}{number}", pattern(rng.below(30_000)))
    }
  }

  volume.regroup()
  for folder in 0..folder_count {
    volume.write_file("{folder}/added", pattern(30_000))
    volume.link("{folder}/added", "{rng.below(folder_count)}/link{folder}")
  }

  if rng.below(4) != 0 { volume.regroup() }
  volume.unmount()
}

type Call = list | search | search_folder_tree | search_whole_tree | read_file

fn make(edit volume: Flaky, call: Call, folder: Size) {
  match call {
    :list => _ = volume.list("{folder}")
    :search => _ = volume.search("{folder}", "ez dago")
    :search_folder_tree => _ = volume.search_tree("{folder}", "ez dago")
    :search_whole_tree => _ = volume.search_tree("/", "ez dago")
    :read_file => _ = volume.read_file("{folder}/added")
  }
}

test "whichever reads failed, a call then takes no more requests than just after a mount" (
  seed: u64,
) {
  var rng = random.new(seed)
  disk = drawn_disk(edit rng)
  (folder, first) = (rng.below(folder_count), Call.all[rng.below(5)])
  one_in = 1 << rng.below(4)
  failures = [true] + List.filled_by(1000, _ => rng.below(one_in) == 0)
  var fresh = mount(FaultyDisk { disk })
  var flaky = after_failures(disk, failures, (edit down) => {
    make(edit down, first, folder) catch :device_failed(_) {}
  })

  next = Call.all[rng.below(4)]
  expect reads_of(edit flaky, (edit up) => make(edit up, next, folder))
    <= reads_of(edit fresh, (edit up) => make(edit up, next, folder))
}
