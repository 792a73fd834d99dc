// Says where a string of bytes is stored: a file's data, a folder's listing or the catalog.

import crc
import cursor { Cursor }
import leb128
import ./device { block_size }
import ./errors { Error }
import ./geometry { BlockCount, Extent, group_blocks, group_size }

pub type PieceSize = Int where 1 <= it <= group_size

// A piece is first written loose, in whole blocks. Regrouping packs it, and then it may share its
// first and last blocks with its neighbors. A compressed piece is packed too.
pub type Form = loose | packed | compressed

pub fn Form.once_packed(self) -> Form {
  if self == :loose { :packed } else { self }
}

// Bytes that are stored in one group. A piece is never written over, only replaced by another. It
// takes `stored` bytes of the disk from `address` on, and the checksum is of those.
pub data Piece { address: Size, stored: PieceSize, size: PieceSize, checksum: u32, form: Form }

pub fn Piece.of(address: Size, bytes: [u8], form: Form) -> Piece {
  require 1 <= bytes.size <= group_size

  Piece { address, stored: bytes.size, size: bytes.size, checksum: crc.crc32c(0, bytes), form }
}

pub fn Piece.group(self) -> Size { @address / group_size }

pub fn Piece.extent(self) -> Extent { extent_at(@address, @stored) }

// The blocks that some bytes are in.
pub fn extent_at(address: Size, size: PieceSize) -> Extent {
  offset = address % group_size / block_size
  count = (address % block_size + size).ceil_div(block_size)
  Extent { group: address / group_size, offset, count }
}

// Bytes that fit in an extent are in its blocks.
pub proof fn lies_inside(outer: Extent, address: Size, size: PieceSize) {
  require outer.has_bytes(address, size)
  claim extent_at(address, size).is_inside(outer)
}

// Whether it was given a group that belongs to no folder.
pub fn Piece.has_own_group(self) -> Bool {
  @form == :loose and block_count(@stored) == group_blocks
}

// Each piece but the last fills a group, so a small file has one piece and an empty file has none.
pub data Contents { pieces: List<Piece> = [] }

pub fn Contents.size(self) -> Size {
  last = @pieces.last() else return 0
  (@pieces.size - 1) * group_size + last.size
}

pub fn Contents.is_large(self) -> Bool { @size() >= 3 * group_size }

// Orders files by where their last pieces are, since those are the ones that share groups.
pub fn Contents.position(self) -> Size {
  last = @pieces.last() else return 0
  last.address
}

pub fn piece_count(size: Int) -> Int { size.ceil_div(group_size) }

pub fn block_count(size: PieceSize) -> BlockCount { size.ceil_div(block_size) }

// No piece is in group 0, so a block's number can't be mistaken for these.
const packed_mark = 0
const compressed_mark = 1

// The most bytes that saying where a piece is can take.
pub const max_address_size = 1 + 2 * leb128.max_size

// Writes the size, and then where each piece is and its checksum.
pub fn Contents.encode(self, edit out: List<u8>) {
  leb128.put(edit out, u64(@size()))
  for piece in @pieces { piece.encode(edit out) }
}

pub fn Piece.encode(self, edit out: List<u8>) {
  match @form {
    :loose => leb128.put(edit out, u64(@address / block_size))
    :packed => {
      out.push(packed_mark)
      leb128.put(edit out, u64(@address))
    }
    :compressed => {
      out.push(compressed_mark)
      leb128.put(edit out, u64(@address))
      leb128.put(edit out, u64(@stored))
    }
  }

  out.put_le32(@checksum)
}

pub fn Contents.decode(edit input: Cursor) -> Contents {
  var contents = Contents {}
  total = input.varint_size()
  for start in 0..total by group_size {
    contents.pieces.push(Piece.decode(edit input, min(total - start, group_size)))
  }

  contents
}

pub fn Piece.decode(edit input: Cursor, size: PieceSize) -> Piece {
  first = input.varint_size()
  var form = Form.loose, stored = size
  if first == packed_mark { form = :packed }
  if first == compressed_mark { form = :compressed }
  address = match form {
    :loose => Size.of(i128(first) * block_size) else fail Error.damaged
    :packed | :compressed => input.varint_size()
  }

  if form == :compressed {
    stored = PieceSize.of(input.varint_size()) else fail Error.damaged
  }

  if address % group_size + stored > group_size { fail Error.damaged }
  Piece { address, stored, size, checksum: input.le32(), form }
}
