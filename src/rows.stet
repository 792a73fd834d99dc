// The rows of a listing, end to end as they're saved. Each starts with a name, and they're sorted
// by those.

import cursor

pub type Rows {
  pub readonly bytes: List<u8> = [],
  starts: List<Size> = [],

  // The same rows, one by one.
  pub readonly items: ProofOnly<List<List<u8>>> = proof_only([]),
}
  claim @items.size == @starts.size
  claim every i in 0..@starts.size {
    end = @starts.get(i + 1) else @bytes.size
    @starts[i] <= end <= @bytes.size and @bytes[@starts[i]..end] == @items[i]
  }
  claim every j in 0..@items.size {
    every i in 0..j { key(@items[i]).less(key(@items[j])) }
  }

pub fn name_in(row: [u8]) -> [u8]? {
  var input = cursor.new(row)
  input.length_prefixed() catch _ { none }
}

pub spec fn key(row: [u8]) -> [u8] {
  opaque
  if row.size <= Size.max_items() { name_in(row) else [] } else { [] }
}

pub fn name_of(row: [u8]) -> [u8] {
  claim result == key(row)

  name_in(row) else panic("every row starts with a name")
}

// Where the row with a name is, by a plain search.
pub spec fn Rows.position(self, name: [u8]) -> Int? {
  opaque

  claim if result is some(i) { 0 <= i < @items.size and key(@items[i]) == name }
  claim every i in 0..@items.size {
    if key(@items[i]) == name { result == i }
  }

  @items.find_where(row => key(row) == name)
}

pub spec fn Rows.named(self, name: [u8]) -> [u8]? {
  index = @position(name) else return none
  @items.get(index)
}

pub fn Rows.new() -> Rows {
  claim result.items.is_empty()

  Rows {}
}

// Returns none if the rows are out of order, or a name is there twice.
pub fn Rows.of(items: [[u8]]) -> Rows? {
  var rows = Rows.new()
  rows.reserve(items.size, items.sum(row => Int(row.size)))
  for row in items {
    if not rows.push(row) { return none }
  }

  rows
}

pub fn Rows.size(self) -> Size {
  claim result == @items.size

  @starts.size
}

pub fn Rows.get(self, index: Size) -> [u8] {
  claim index < @items.size and result == @items[index]

  @bytes[@starts[index]..@starts.get(index + 1) else @bytes.size]
}

// How many rows sort before a name.
pub fn Rows.count_before(self, name: [u8]) -> Size {
  claim result <= @items.size
  claim every i in 0..@items.size { key(@items[i]).less(name) == (i < result) }

  var low = 0, high = @size()
  while low < high {
    invariant every i in 0..low { key(@items[i]).less(name) }
    invariant every i in high..@items.size { not key(@items[i]).less(name) }

    middle = (low + high) / 2
    if name_of(@get(middle)).less(name) { low = middle + 1 } else { high = middle }
  }

  low
}

pub fn Rows.find(self, name: [u8]) -> Size? {
  claim result == @position(name)

  index = @count_before(name)
  if index < @size() and name_of(@get(index)) == name { index } else { none }
}

// Adds a row, or returns false if it doesn't sort after the others.
fn Rows.push(edit self, row: [u8]) -> Bool {
  claim @items == if result { old @items + [row] } else { old @items }

  if @size() > 0 and not name_of(@get(@size() - 1)).less(name_of(row)) { return false }
  @starts.push(@bytes.size)
  @bytes.extend(row)
  @items = proof_only(@items + [row])
  true
}

// Adds a row that's known to sort after the others.
pub fn Rows.add(edit self, row: [u8]) {
  claim every name: List<u8> {
    @named(name) == if name == key(row) { some(row) } else { (old self).named(name) }
  }

  if not @push(row) { panic("rows are added in order") }
}

// Adds those of another's rows that are from `first` to `end`.
pub fn Rows.add_range(edit self, other: Rows, first: Size, end: Size) {
  claim every name: List<u8> {
    @named(name)
      == if other.position(name) is some(i) and first <= i < end {
        other.named(name)
      } else {
        (old self).named(name)
      }
  }

  for index in first..end { @add(other.get(index)) }
}

pub fn Rows.reserve(edit self, count: Size, size: Size) {
  claim @items == old @items

  @starts.reserve(count)
  @bytes.reserve(size)
}

pub fn Rows.shrink_to_fit(edit self) {
  claim @items == old @items

  @starts.shrink_to_fit()
  @bytes.shrink_to_fit()
}
