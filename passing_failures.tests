// A read failure that has passed doesn't slow later calls.

import ./folderfs { Error, SimulatedDisk, Volume, mount }
import ./helpers { new_volume, old_term_text }
import ./src/faults { FaultyDisk }

type Flaky = Volume<FaultyDisk>

// Mounts a disk that fails every read during some work, and then works again.
fn after_outage(disk: SimulatedDisk, work: fn(edit Flaky) fails Error) -> Flaky {
  mount_reads = List.filled(mount(disk).device().traffic.since(disk.traffic).reads, false)
  endless = List.filled(100_000, true)
  var probe = mount(FaultyDisk { disk, failing_reads: endless + mount_reads })
  work(edit probe)
  outage = endless[probe.device().failing_reads.size..]
  var volume = mount(FaultyDisk { disk, failing_reads: outage + mount_reads })
  work(edit volume)
  volume
}

fn reads_of(edit volume: Flaky, work: fn(edit Flaky) fails Error) -> Int {
  before = volume.device().disk.traffic
  work(edit volume)
  volume.device().disk.traffic.since(before).reads
}

test "once the device works again, a search takes as few requests as ever" {
  set_time_limit(120s)
  var volume = new_volume(8192)
  for folder in 0..10 {
    volume.make_folder("p{folder}")
    for number in 0..5000 {
      volume.write_file("p{folder}/{number}.po", old_term_text(550, number))
    }
  }

  volume.regroup()
  disk = volume.unmount()
  var flaky = after_outage(disk, (edit down) => {
    expect down.search_tree("/", "artxibo").skipped.size == 10
  })

  expect 2 >= reads_of(edit flaky, (edit up) => {
    found = up.search_tree("/", "artxibo")
    expect found.total == 601_100 and found.skipped.is_empty()
  })

  flaky = after_outage(disk, (edit down) => {
    expect down.search("p0", "artxibo") fails :device_failed(_)
  })

  expect 1 == reads_of(edit flaky, (edit up) => { expect up.search("p0", "artxibo").size == 5000 })
}
