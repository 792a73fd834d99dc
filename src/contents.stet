// Says where a string of bytes is stored: a file's data, a folder's listing or the catalog.

import ./device { block_size }
import ./geometry { BlockCount, Extent, group_size }

pub type PieceSize = Int where 1 <= it <= group_size

// Bytes that are stored in one extent. A piece is never written over, only replaced by another.
pub data Piece { extent: Extent, size: PieceSize, checksum: u32 }

// Each piece but the last fills a group, so a small file has one piece and an empty file has none.
pub data Contents { pieces: List<Piece> = [] }

pub fn Contents.size(self) -> Size {
  last = @pieces.last() else return 0
  (@pieces.size - 1) * group_size + last.size
}

pub fn piece_count(size: Int) -> Int { size.ceil_div(group_size) }

pub fn block_count(size: PieceSize) -> BlockCount { size.ceil_div(block_size) }
