// The header says where the last commit is. It's the only thing that's written in place, so group 0
// has two copies of it, and one is always whole.

import crc
import cursor
import leb128
import ./contents { Contents }
import ./device { block_size }
import ./errors { Error }
import ./geometry { Extent, Run }

pub type Version = Int where 1 <= it <= 4

// Volumes of any version are mounted, and this one is written.
pub const current_version = 4

fn magic(version: Version) -> Text { "folderfs {version}\n" }

const checksum_offset = block_size - 4

// The copies are far enough apart not to share a physical sector.
pub const header_slots = [
  Extent { group: 0, offset: 0, count: 1 },
  Extent { group: 0, offset: 32, count: 1 },
]

// `root` is one piece. It holds the catalog if `depth` is 0, and otherwise the encoded Contents of
// the next level down.
pub data Header {
  version: Version = current_version,
  generation: Size,
  depth: u8,
  root: Contents,
  journal: Run?,
} where root.pieces.size == 1

pub fn Header.encode(self) -> List<u8> {
  var out = magic(@version).into_bytes()
  leb128.put(edit out, u64(@generation))
  out.push(@depth)
  @root.encode(edit out)
  if @journal is some(run) {
    leb128.put(edit out, u64(run.count))
    leb128.put(edit out, u64(run.first))
  }

  out.grow_to(checksum_offset, 0)
  out.put_le32(crc.crc32c(0, out))
  out
}

pub fn Header.decode(block: [u8]) -> Header {
  var version: Version = current_version
  while not block.starts_with(magic(version)) {
    version = Version.of(version - 1) else fail Error.not_formatted
  }

  checksum = block.le32(checksum_offset) else fail Error.damaged
  if checksum != crc.crc32c(0, block[..checksum_offset]) { fail Error.damaged }

  var input = cursor.new(block[magic(version).size..checksum_offset])
  {
    generation = input.varint_size()
    depth = input.u8()
    root = Contents.decode(edit input)
    if root.pieces.size != 1 { fail Error.damaged }
    run = Run { count: input.varint_size(), first: input.varint_size() }
    Header { version, generation, depth, root, journal: if run.count > 0 { run } else { none } }
  } catch cursor.Error(_) {
    fail Error.damaged
  }
}
