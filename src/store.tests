import random { Rng }
import ./device { SimulatedDisk, Traffic }
import ./faults { FaultyDisk, flipped }
import ./space { FolderId }

const owner = Owner.folder(FolderId(0))

// A size at or beside the edge of a block or a group.
data Edge { groups: u8, blocks: u8, bytes: u8 }

fn Edge.size(self) -> Size {
  (Int(@groups) % 3 * group_size + (Int(@blocks) % 3 - 1) * 512 + Int(@bytes) % 3 - 1).abs()
}

type Step = write(Edge, Edge) | truncate(Edge) | read(Edge, Edge)
type Steps = List<Step> where it.size <= 12

test "contents act as a plain list of bytes, and give back all their blocks" (steps: Steps) {
  var store = Store.new(SimulatedDisk.new(10 * group_size), 2)
  var contents = Contents {}, plain = List<u8>()
  for number, step in steps {
    match step {
      :write(offset, size) => {
        bytes = List.filled_by(size.size(), i => u8((i + number) % 251))
        store.write(edit contents, owner, offset.size(), bytes)
        plain.grow_to(offset.size() + bytes.size, 0)
        plain[offset.size()..][..bytes.size].copy_from(bytes)
      }
      :truncate(size) => {
        plain.truncate(size.size())
        store.truncate(edit contents, plain.size)
      }
      :read(offset, size) => {
        expected = plain[min(offset.size(), plain.size)..].first_items(size.size())
        expect store.read(contents, offset.size(), size.size()) == expected
      }
    }

    expect store.read_all(contents) == plain
  }

  store.release(contents)
  expect store.space.free_count() == 9
}

test "contents that are larger than the cache take a request for each cacheful" {
  var store = Store.new(SimulatedDisk.new(20 * group_size), 4), contents = Contents {}
  store.write(edit contents, owner, 16 * group_size, [])
  store.flush()
  expect store.read_all(contents).size == 16 * group_size
  expect store.cache.device.traffic.writes == 4 and store.cache.device.traffic.reads == 4
}

test "reading one piece brings in its whole group" {
  var store = Store.new(SimulatedDisk.new(4 * group_size), 4)
  files = List.filled_by(64, number => store.save(owner, "{number}"))
  store.commit("")
  var loaded = Store.new(store.cache.device, 4)
  _ = loaded.load()
  before = loaded.cache.device.traffic
  for number in [5, 0, 63] { expect loaded.read_all(files[number]) == "{number}" }
  expect loaded.cache.device.traffic.since(before) == Traffic { reads: 1, blocks_read: 64 }
}

test "a piece that has changed on the disk is reported as damaged" {
  var store = Store.new(SimulatedDisk.new(4 * group_size), 4), contents = Contents {}
  store.write(edit contents, owner, 0, "kaixo")
  store.cache.write(contents.pieces[0].extent(), "kaixO")
  expect store.read_all(contents) fails :damaged
}

fn reload(take disk: SimulatedDisk) -> List<u8> {
  var store = Store.new(disk, 4)
  store.load().committed
}

test "a commit of any size is loaded with the same groups in use" {
  var store = Store.new(SimulatedDisk.new(20 * group_size), 4), contents = Contents {}
  store.write(edit contents, owner, group_size, "kaixo")
  bytes = List.filled(each(0, 100, group_size - 100, 3 * group_size), u8(7))
  for _ in 0..10 { store.commit(bytes) }

  var loaded = Store.new(store.cache.device, 4)
  expect loaded.load().committed == bytes
  expect loaded.space.groups == store.space.groups
  expect loaded.read(contents, group_size, 5) == "kaixo"
}

// Commits new bytes until the power is cut, and returns the disk.
fn cut_commit(take disk: SimulatedDisk, bytes: [u8], steps: Int, seed: u64) -> SimulatedDisk {
  var store = Store.new(FaultyDisk { disk, steps_left: steps }, 4)
  var allowed: List<List<u8>> = [bytes]
  {
    _ = store.load()  // After an earlier cut this flushes, so the power can go here too.
    store.commit(bytes)
  } catch :device_failed(_) {
    allowed.push(reload(disk))
  }

  after = store.cache.device.after_power_cut(seed)
  expect allowed.has(reload(after))
  after
}

test "two power cuts in a row each leave the old commit or the new one" {
  var store = Store.new(SimulatedDisk.new(3 * group_size), 4)
  store.commit("bat")
  seed = u64(each(0..8))
  disk = cut_commit(store.cache.device, "bi", each(0..7), seed)
  _ = cut_commit(disk, "hiru", each(0..7), seed + 8)
}

test "either header is enough, and losing both is reported" {
  var store = Store.new(SimulatedDisk.new(3 * group_size), 4)
  expect reload(store.cache.device) fails :not_formatted
  store.commit("bat")
  store.commit("bi")

  addresses = header_slots.map(slot => Size(slot.first_block() * 512 + 20))
  expect reload(flipped(store.cache.device, [addresses[each(0, 1)]])) == "bi"
  expect reload(flipped(store.cache.device, addresses)) fails :damaged
}

test "aiming for time, a gap that takes longer than a seek is only read inside one folder" {
  var store = Store.new(SimulatedDisk.new(12 * group_size), 8)
  gap = each(500, 501)
  later_owner = each(owner, Owner.folder(FolderId(1)))
  first = store.space.allocate(owner, 1, 8 * group_blocks - gap)
  second = store.space.allocate(later_owner, 9, 1)
  aim = each(Aim.all)
  store.fetch_groups_if_they_fit(Map.of_pairs([(1, first.mask()), (9, second.mask())]), aim)
  is_skipped = aim == :least_time and gap == 501 and later_owner != owner
  expect store.cache.device.traffic.reads == 1 + Int(is_skipped)
}

fn groups_for(sizes: [Size], folders: Size) -> Int {
  files = List.filled_by(sizes.size, at => (Owner.folder(FolderId(at % folders)), sizes[at]))
  Space.new(2).groups_to_write(files)
}

test groups_for {
  [], 1               => 0
  [0, 0], 1           => 0
  [512; 64], 1        => 1
  [1; 65], 1          => 2
  [1; 64], 3          => 3
  [1, 32_257, 1], 1   => 2
  [32_769, 65_537], 1 => 4
  [16_385, 16_384], 1 => 2
}

fn draw_bytes(edit rng: Rng) -> List<u8> { List.filled(rng.below(600 << rng.below(8)), u8(0)) }

test "rewriting files takes just the groups that were counted, whatever holes there are" (
  seed: u64,
) {
  var rng = random.new(seed), store = Store.new(SimulatedDisk.new(200 * group_size), 200)
  owners = List.filled_by(30, _ => Owner.folder(FolderId(rng.below(2))))
  var files = List.filled(owners.size, Contents {})
  for _ in 0..4 {
    writes = List
      .filled_by(owners.size, number => (number, draw_bytes(edit rng)))
      .filter(_ => rng.below(4) != 0)
    var sizes = List<(Owner, Size)>(), replaced = Contents {}
    for (number, bytes) in writes { sizes.push((owners[number], bytes.size)) }
    left = store.space.free_count() - store.space.groups_to_write(sizes)
    for (number, bytes) in writes {
      replaced.pieces.append(files[number].pieces.take())
      store.write(edit files[number], owners[number], 0, bytes)
    }

    expect store.space.free_count() == left
    store.release(replaced)
    if rng.below(2) == 0 { store.commit("") }
  }
}
