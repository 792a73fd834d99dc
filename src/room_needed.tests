import random { Rng }
import ./contents { Contents }
import ./device { SimulatedDisk }
import ./geometry { group_size }
import ./space { FolderId }
import ./store { Store }

fn groups_for(sizes: [Size], folders: Size) -> Size {
  var needed = RoomNeeded.new()
  for number, size in sizes { needed.add_file(:folder(FolderId(number % folders)), size) }
  needed.groups
}

test groups_for {
  [], 1               => 0
  [0, 0], 1           => 0
  [512; 64], 1        => 1
  [1; 65], 1          => 2
  [1; 64], 3          => 3
  [1, 32_257, 1], 1   => 2
  [32_769, 65_537], 1 => 4
  [16_385, 16_384], 1 => 2
}

fn draw_bytes(edit rng: Rng) -> List<u8> { List.filled(rng.below(600 << rng.below(8)), u8(0)) }

test "rewriting files takes no more groups than were counted, whatever holes there are" (
  seed: u64,
) {
  var rng = random.new(seed), store = Store.new(SimulatedDisk.new(200 * group_size), 200)
  owners = List.filled_by(30, _ => Owner.folder(FolderId(rng.below(2))))
  var files = List.filled(owners.size, Contents {})
  for _ in 0..4 {
    writes = List
      .filled_by(owners.size, number => (number, draw_bytes(edit rng)))
      .filter(_ => rng.below(4) != 0)
    var needed = RoomNeeded.new()
    free = store.space.free_count()
    for (number, bytes) in writes {
      needed.add_file(owners[number], bytes.size)
      store.truncate(edit files[number], 0)
      store.write(edit files[number], owners[number], 0, bytes)
      expect free - store.space.free_count() <= needed.groups
    }

    if rng.below(2) == 0 { store.commit("") }
  }
}
