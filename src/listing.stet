// A folder's listing has the name of each of its files, with the file's record beside it.
//
// It's held as it's saved, in sorted rows of bytes. The latest changes are kept apart from those,
// until there are enough of them to be worth merging.

import cursor { Cursor }
import leb128
import ./contents { Contents }
import ./errors { Error }
import ./rows { Rows, key, name_of }

// A file keeps its id for life, wherever its record moves.
pub type FileId = distinct Int

pub data Record { id: FileId, contents: Contents = Contents {} }

// A file's record is embedded exactly when it has one name.
pub type Entry = embedded(Record) | shared(FileId)

// A name that was removed has none.
pub type Changes = Map<Text, Entry?>

pub type Listing {
  pub readonly rows: Rows,
  pub readonly changes: Changes = Map(),

  // The rows of large files, already decoded, so that a small read of one takes little time.
  large: Map<Text, Entry> = Map(),
}

pub fn Listing.new() -> Listing { Listing { rows: Rows.new() } }

// What a name leads to.
pub spec fn Listing.find(self, name: Str) -> Entry? {
  if @changes.get(name) is some(change) { return change }
  row = @rows.named(name) else return none
  if @large.get(name) is some(entry) { entry } else { saved_entry(row) }
}

spec fn saved_entry(row: [u8]) -> Entry? {
  opaque
  if row.size <= Size.max_items() { entry_in(row) } else { none }
}

fn entry_in(row: [u8]) -> Entry? {
  var input = cursor.new(row)
  {
    _ = input.length_prefixed()
    Entry.decode(edit input)
  } catch _ {
    none
  }
}

fn decode_entry(row: [u8]) -> Entry {
  claim saved_entry(row) == result

  entry_in(row) else panic("rows are checked as they're loaded")
}

pub fn Listing.has(self, name: Str) -> Bool {
  claim if @find(name) is not none { result }

  if @changes.get(name) is some(change) { change is not none } else { @rows.find(name) is not none }
}

pub fn Listing.is_empty(self) -> Bool {
  claim if result {
    every name: Text { @find(name) is none }
  }

  if @changes.size < @rows.size() or @changes.any((_, change) => change is not none) {
    return false
  }

  for index in 0..@rows.size() {
    if not @changes.has(@name_at(index)) { return false }
  }

  true
}

// Whether every entry passes a test.
pub fn Listing.all_entries(self, passes: fn(Entry) -> Bool) -> Bool {
  claim if result {
    every name: Text {
      if @find(name) is some(entry) { passes(entry) }
    }
  }

  for index in 0..@rows.size() {
    invariant every name: Text {
      if @rows.position(name) is some(i)
          and i < index
          and not @changes.has(name)
          and @find(name) is some(entry) {
        passes(entry)
      }
    }

    name = @name_at(index)
    if @changes.has(name) { continue }
    if not passes(@large.get(name) else decode_entry(@rows.get(index))) { return false }
  }

  @changes.all((_, change) => if change is some(entry) { passes(entry) } else { true })
}

fn Listing.name_at(self, index: Size) -> Str {
  name_of(@rows.get(index)).utf8() else panic("rows are checked as they're loaded")
}

// Shows `use` the entry of a name that's in the listing.
pub fn Listing.with_entry<R: Owned, E>(self, name: Str, use: fn(Entry) -> R fails E) -> R fails E {
  if @changes.get(name) is some(change) { return use(change else panic("no file is there")) }
  index = @rows.find(name) else panic("no file is there")
  if @large.get(name) is some(entry) { return use(entry) }
  use(decode_entry(@rows.get(index)))
}

fn Listing.edit_entry(edit self, name: Str) -> edit Entry {
  if not @changes.has(name) { @changes[name] = @with_entry(name, entry => entry) }
  @changes[name] else panic("no file is there")
}

// Lets `change` edit the contents of an embedded record.
pub fn Listing.edit_contents<E>(edit self, name: Str, change: fn(edit Contents) fails E) fails E {
  claim (old self).find(name) is some(:embedded(before))
    and @find(name) is some(:embedded(after))
    and after.id == before.id
  claim every other: Text { other == name or @find(other) == (old self).find(other) }

  match edit @edit_entry(name) {
    :embedded(record) => change(edit record.contents)
    :shared(_) => panic("the record has moved since it was located")
  }
}

pub fn Listing.put(edit self, name: Str, take entry: Entry) {
  claim every other: Text {
    @find(other) == if other == name { some(entry) } else { (old self).find(other) }
  }

  @changes[name] = entry
}

pub fn Listing.remove(edit self, name: Str) -> Entry {
  claim (old self).find(name) == result
  claim every other: Text {
    @find(other) == if other == name { none } else { (old self).find(other) }
  }

  entry = replace(edit @edit_entry(name), :shared(FileId(0)))
  if @rows.find(name) is none { @changes.swap_remove(name) } else { @changes[name] = none }
  entry
}

pub data NamedEntry { name: Str, entry: Entry }

// Returns the entries, sorted by name.
pub fn Listing.entries(self) -> List<NamedEntry> {
  var entries = List<NamedEntry>(), next = 0
  entries.reserve(@rows.size() + @changes.size)
  for change in @sorted_changes() {
    name = @changes.key_at(change)
    end = @rows.count_before(name)
    for index in next..end { entries.push(@named_entry(index)) }
    next = @row_after(name, end)
    if @changes.value_at(change) is some(entry) { entries.push(NamedEntry { name, entry }) }
  }

  for index in next..@rows.size() { entries.push(@named_entry(index)) }
  entries
}

fn Listing.named_entry(self, index: Size) -> NamedEntry {
  NamedEntry { name: @name_at(index), entry: decode_entry(@rows.get(index)) }
}

// The positions of the changes, in the order of their names.
fn Listing.sorted_changes(self) -> List<Int> {
  List.filled_by(@changes.size, i => i).sorted_by(i => @changes.key_at(i)[..])
}

// The first row that sorts after a name, given how many sort before it.
fn Listing.row_after(self, name: Str, before: Size) -> Size {
  before + Int(before < @rows.size() and name_of(@rows.get(before)) == name.bytes)
}

// Whether the changes, with some more, are so many that rewriting all the rows costs little for
// each.
pub fn Listing.has_many_changes(self, more: Size = 0) -> Bool {
  @changes.size + more > @rows.size() / 8
}

// Makes the changes part of the rows.
pub fn Listing.merge(edit self) {
  claim every name: Text { @find(name) == (old self).find(name) }

  if @changes.is_empty() { return }
  @rows = @merged_rows()
  changes = replace(edit @changes, Map())
  for name, change in changes {
    invariant every other: Text {
      if not changes.has(other) {
        @large.get(other) == (old @large).get(other)
      } else {
        _rest.has(other) or @large.get(other) is none or @large.get(other) == changes[other]
      }
    }

    @large.swap_remove(name)
    if change is some(entry) and entry.is_large() { @large[name] = entry }
  }
}

// Whether some rows have for a name what the listing's rows will, once its changes are merged.
spec fn Listing.is_merged_in(self, merged: Rows, name: Str) -> Bool {
  match @changes.get(name) {
    none => merged.named(name) == @rows.named(name)
    some(none) => merged.named(name) is none
    some(some(entry)) => merged.named(name) is some(row) and saved_entry(row) == entry
  }
}

fn Listing.merged_rows(self) -> Rows {
  claim every name: Text { @is_merged_in(result, name) }

  var merged = Rows.new(), next = 0, row = List<u8>()
  merged.reserve(@rows.size() + @changes.size, @rows.bytes.size)
  names = @changes.keys().sorted()
  for done, name in names {
    invariant 0 <= next <= @rows.items.size
    invariant every i in 0..@rows.items.size {
      (i < next) == (done > 0 and not names[done - 1].less(key(@rows.items[i])))
    }

    invariant every other: Text {
      if done > 0 and not names[done - 1].less(other) {
        @is_merged_in(merged, other)
      } else {
        merged.named(other) is none
      }
    }

    end = @rows.count_before(name)
    merged.add_range(@rows, next, end)
    next = @row_after(name, end)
    if @changes[name] is some(entry) {
      encode_row(edit row, name, entry)
      merged.add(row)
    }
  }

  merged.add_range(@rows, next, @rows.size())
  merged.shrink_to_fit()
  merged
}

// Replaces `row` with the one for an entry. It's read back, since it will be the only copy.
fn encode_row(edit row: List<u8>, name: Str, entry: Entry) {
  claim key(row) == name.bytes and saved_entry(row) == entry

  row.clear()
  encode_change(edit row, name, entry)
  if name_of(row) != name.bytes or decode_entry(row) != entry { panic("saving a row changed it") }
}

fn Entry.is_large(self) -> Bool { self is :embedded(record) and record.contents.is_large() }

// Checks saved rows, and makes a listing of them. `is_valid` says whether an entry's ids make
// sense, which they needn't in a row that has been changed since.
pub fn Listing.decode(saved: [u8], changes: Changes, is_valid: fn(Entry) -> Bool) -> Listing {
  if changes.any((_, change) => change is some(entry) and not is_valid(entry)) {
    fail Error.damaged
  }

  var found = List<[u8]>(), large = Map<Text, Entry>(), input = cursor.new(saved)
  {
    while not input.is_at_end() {
      start = input.position()
      name = decode_name(edit input)
      entry = Entry.decode(edit input)
      if not is_valid(entry) and not changes.has(name) { fail Error.damaged }
      if entry.is_large() { large[name] = entry }
      found.push(saved[start..input.position()])
    }
  } catch cursor.Error(_) {
    fail Error.damaged
  }

  // Version 1 saved its rows in any order.
  sorted = Rows.of(found) else Rows.of(found.sorted_by(name_of)) else fail Error.damaged
  Listing { rows: sorted, changes, large }
}

pub fn is_name(name: Str) -> Bool { name is not "" | "." | ".." and not name.has('/') }

pub fn decode_name(edit input: Cursor) -> Str {
  name = input.length_prefixed().utf8() else fail Error.damaged
  if not is_name(name) { fail Error.damaged }
  name
}

pub fn put_number(edit out: List<u8>, number: Int) { leb128.put(edit out, u64(number)) }

const embedded_tag: u8 = 0
const shared_tag: u8 = 1
const removed_tag: u8 = 2

pub fn encode_change(edit out: List<u8>, name: Str, change: Entry?) {
  cursor.put_length_prefixed(edit out, name)
  if change is some(entry) { entry.encode(edit out) } else { out.push(removed_tag) }
}

pub fn decode_change(edit input: Cursor, edit changes: Changes) {
  name = decode_name(edit input)
  if input.rest.first() == removed_tag {
    _ = input.u8()
    changes[name] = none
  } else {
    changes[name] = Entry.decode(edit input)
  }
}

fn Entry.encode(self, edit out: List<u8>) {
  match self {
    :embedded(record) => {
      out.push(embedded_tag)
      record.encode(edit out)
    }
    :shared(id) => {
      out.push(shared_tag)
      put_number(edit out, Int(id))
    }
  }
}

fn Entry.decode(edit input: Cursor) -> Entry {
  match input.u8() {
    listing.embedded_tag => :embedded(Record.decode(edit input))
    listing.shared_tag => :shared(FileId(input.varint_size()))
    else => fail Error.damaged
  }
}

pub fn Record.encode(self, edit out: List<u8>) {
  put_number(edit out, Int(@id))
  @contents.encode(edit out)
}

pub fn Record.decode(edit input: Cursor) -> Record {
  id = FileId(input.varint_size())
  Record { id, contents: Contents.decode(edit input) }
}
