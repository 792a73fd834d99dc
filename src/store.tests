import ./device { SimulatedDisk }
import ./space { FolderId }

const owner = Owner.folder(FolderId(0))

// A size at or beside the edge of a block or a group.
data Edge { groups: u8, blocks: u8, bytes: u8 }

fn Edge.size(self) -> Size {
  (Int(@groups) % 3 * group_size + (Int(@blocks) % 3 - 1) * 512 + Int(@bytes) % 3 - 1).abs()
}

type Step = write(Edge, Edge) | truncate(Edge) | read(Edge, Edge)
type Steps = List<Step> where it.size <= 12

test "contents act as a plain list of bytes, and give back all their blocks" (steps: Steps) {
  var store = Store.new(SimulatedDisk.new(10 * group_size), 2)
  var contents = Contents {}, plain = List<u8>()
  for number, step in steps {
    match step {
      :write(offset, size) => {
        bytes = List.filled_by(size.size(), i => u8((i + number) % 251))
        store.write(edit contents, owner, offset.size(), bytes)
        plain.grow_to(offset.size() + bytes.size, 0)
        plain[offset.size()..][..bytes.size].copy_from(bytes)
      }
      :truncate(size) => {
        plain.truncate(size.size())
        store.truncate(edit contents, plain.size)
      }
      :read(offset, size) => {
        expected = plain[min(offset.size(), plain.size)..].first_items(size.size())
        expect store.read(contents, offset.size(), size.size()) == expected
      }
    }

    expect store.read_all(contents) == plain
  }

  store.release(contents)
  expect store.space.free_count() == 9
}

test "contents that are larger than the cache take a request for each cacheful" {
  var store = Store.new(SimulatedDisk.new(20 * group_size), 4), contents = Contents {}
  store.write(edit contents, owner, 16 * group_size, [])
  store.cache.flush()
  expect store.read_all(contents).size == 16 * group_size
  expect store.cache.device.traffic.writes == 4 and store.cache.device.traffic.reads == 4
}

test "a piece that has changed on the disk is reported as damaged" {
  var store = Store.new(SimulatedDisk.new(4 * group_size), 4), contents = Contents {}
  store.write(edit contents, owner, 0, "kaixo")
  store.cache.write(contents.pieces[0].extent, "kaixO")
  expect store.read_all(contents) fails :damaged
}
