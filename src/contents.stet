// Says where a string of bytes is stored: a file's data, a folder's listing or the catalog.

import cursor { Cursor }
import leb128
import ./device { block_size }
import ./errors { Error }
import ./geometry { BlockCount, Extent, group_blocks, group_size }

pub type PieceSize = Int where 1 <= it <= group_size

// Bytes that are stored in one extent. A piece is never written over, only replaced by another.
pub data Piece { extent: Extent, size: PieceSize, checksum: u32 }

// Each piece but the last fills a group, so a small file has one piece and an empty file has none.
pub data Contents { pieces: List<Piece> = [] }

pub fn Contents.size(self) -> Size {
  last = @pieces.last() else return 0
  (@pieces.size - 1) * group_size + last.size
}

pub fn Contents.is_large(self) -> Bool { @size() >= 3 * group_size }

// Orders files by where their last pieces are, since those are the ones that share groups.
pub fn Contents.position(self) -> Size {
  last = @pieces.last() else return 0
  last.extent.first_block()
}

pub fn piece_count(size: Int) -> Int { size.ceil_div(group_size) }

pub fn block_count(size: PieceSize) -> BlockCount { size.ceil_div(block_size) }

// Writes the size, and then each piece's first block and checksum.
pub fn Contents.encode(self, edit out: List<u8>) {
  leb128.put(edit out, u64(@size()))
  for piece in @pieces {
    leb128.put(edit out, u64(piece.extent.first_block()))
    out.put_le32(piece.checksum)
  }
}

pub fn Contents.decode(edit input: Cursor) -> Contents {
  var contents = Contents {}
  total = input.varint_size()
  for start in 0..total by group_size {
    size = min(total - start, group_size)
    first_block = input.varint_size()
    offset = first_block % group_blocks
    count = block_count(size)
    if offset + count > group_blocks { fail Error.damaged }
    extent = Extent { group: first_block / group_blocks, offset, count }
    contents.pieces.push(Piece { extent, size, checksum: input.le32() })
  }

  contents
}
