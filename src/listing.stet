// A folder's listing has the name of each of its files, with the file's record beside it.
//
// It's held as it's saved, in sorted rows of bytes. The latest changes are kept apart from those,
// until there are enough of them to be worth merging.

import cursor { Cursor }
import leb128
import ./contents { Contents }
import ./errors { Error }

// A file keeps its id for life, wherever its record moves.
pub type FileId = distinct Int

pub data Record { id: FileId, contents: Contents = Contents {} }

// A file's record is embedded exactly when it has one name.
pub type Entry = embedded(Record) | shared(FileId)

// A name that was removed has none.
pub type Changes = Map<Text, Entry?>

pub type Listing {
  pub readonly rows: List<u8> = [],
  starts: List<Size> = [],
  pub readonly changes: Changes = Map(),

  // The rows of large files, already decoded, so that a small read of one takes little time.
  large: Map<Text, Entry> = Map(),
}

pub fn Listing.new() -> Listing { Listing {} }

fn Listing.row(self, index: Size) -> [u8] {
  @rows[@starts[index]..@starts.get(index + 1) else @rows.size]
}

fn Listing.name_at(self, index: Size) -> [u8] { name_of(@rows[@starts[index]..]) }

fn name_of(row: [u8]) -> [u8] {
  var input = cursor.new(row)
  input.length_prefixed() catch _ { panic("rows are checked as they're loaded") }
}

fn Listing.entry_at(self, index: Size) -> Entry {
  var input = cursor.new(@row(index))
  {
    _ = input.length_prefixed()
    Entry.decode(edit input)
  } catch _ {
    panic("rows are checked as they're loaded")
  }
}

// How many rows sort before a name.
fn Listing.rows_before(self, name: Str) -> Size {
  @starts.partition_point(start => name_of(@rows[start..]).less(name))
}

fn Listing.find_row(self, name: Str) -> Size? {
  index = @rows_before(name)
  if index < @starts.size and @name_at(index) == name.bytes { index } else { none }
}

pub fn Listing.has(self, name: Str) -> Bool {
  if @changes.get(name) is some(change) { change is not none } else { @find_row(name) is not none }
}

pub fn Listing.is_empty(self) -> Bool {
  if @changes.size < @starts.size or @changes.any((_, change) => change is not none) {
    return false
  }

  @changes.count((name, _) => @find_row(name) is not none) == @starts.size
}

// Shows `use` the entry of a name that's in the listing.
pub fn Listing.with_entry<R: Owned, E>(self, name: Str, use: fn(Entry) -> R fails E) -> R fails E {
  if @changes.get(name) is some(change) { return use(change else panic("no file is there")) }
  if @large.get(name) is some(entry) { return use(entry) }
  use(@entry_at(@find_row(name) else panic("no file is there")))
}

pub fn Listing.edit_entry(edit self, name: Str) -> edit Entry {
  if not @changes.has(name) { @changes[name] = @with_entry(name, entry => entry) }
  @changes[name] else panic("no file is there")
}

pub fn Listing.put(edit self, name: Str, take entry: Entry) { @changes[name] = entry }

pub fn Listing.remove(edit self, name: Str) -> Entry {
  entry = replace(edit @edit_entry(name), :shared(FileId(0)))
  if @find_row(name) is none { @changes.swap_remove(name) } else { @changes[name] = none }
  entry
}

pub data NamedEntry { name: Str, entry: Entry }

// Returns the entries, sorted by name.
pub fn Listing.entries(self) -> List<NamedEntry> {
  var entries = List<NamedEntry>()
  entries.reserve(@starts.size + @changes.size)
  for step in @merge_steps() {
    for index in step.first_row..step.end_row {
      name = @name_at(index).utf8() else panic("rows are checked as they're loaded")
      entries.push(NamedEntry { name, entry: @entry_at(index) })
    }

    change = step.change else continue
    if @changes.value_at(change) is some(entry) {
      entries.push(NamedEntry { name: @changes.key_at(change), entry })
    }
  }

  entries
}

// Some rows that haven't changed, and then the position of the change that sorts next.
data MergeStep { first_row: Size, end_row: Size, change: Size? }

fn Listing.merge_steps(self) -> List<MergeStep> {
  var steps = List<MergeStep>(), first_row = 0
  for change in List.filled_by(@changes.size, i => i).sorted_by(i => @changes.key_at(i)[..]) {
    name = @changes.key_at(change)
    end_row = @rows_before(name)
    steps.push(MergeStep { first_row, end_row, change })
    first_row = end_row + Int(end_row < @starts.size and @name_at(end_row) == name.bytes)
  }

  steps.push(MergeStep { first_row, end_row: @starts.size, change: none })
  steps
}

// Whether the changes, with some more, are so many that rewriting all the rows costs little for
// each.
pub fn Listing.has_many_changes(self, more: Size = 0) -> Bool {
  @changes.size + more > @starts.size / 8
}

// Makes the changes part of the rows.
pub fn Listing.merge(edit self) {
  if @changes.is_empty() { return }
  var rows = List<u8>(), starts = List<Size>()
  rows.reserve(@rows.size)
  starts.reserve(@starts.size + @changes.size)
  for step in @merge_steps() {
    if step.first_row < step.end_row {
      start = @starts[step.first_row]
      for index in step.first_row..step.end_row { starts.push(rows.size + @starts[index] - start) }
      rows.extend(@rows[start..@starts.get(step.end_row) else @rows.size])
    }

    change = step.change else continue
    if @changes.value_at(change) is some(entry) {
      starts.push(rows.size)
      encode_change(edit rows, @changes.key_at(change), entry)
    }
  }

  rows.shrink_to_fit()
  starts.shrink_to_fit()
  (@rows, @starts) = (rows, starts)
  for (name, change) in take replace(edit @changes, Map()).into_list() {
    @large.swap_remove(name)
    if take change is some(entry) and entry.is_large() { @large[name] = entry }
  }
}

fn Entry.is_large(self) -> Bool { self is :embedded(record) and record.contents.is_large() }

// Checks saved rows, and makes a listing of them. `is_valid` says whether an entry's ids make
// sense, which they needn't in a row that has been changed since.
pub fn Listing.decode(
  take rows: List<u8>,
  changes: Changes,
  is_valid: fn(Entry) -> Bool,
) -> Listing {
  if changes.any((_, change) => change is some(entry) and not is_valid(entry)) {
    fail Error.damaged
  }

  var starts = List<Size>(), large = Map<Text, Entry>(), input = cursor.new(rows)
  {
    while not input.is_at_end() {
      starts.push(input.position())
      name = decode_name(edit input)
      entry = Entry.decode(edit input)
      if not is_valid(entry) and not changes.has(name) { fail Error.damaged }
      if entry.is_large() { large[name] = entry }
    }
  } catch cursor.Error(_) {
    fail Error.damaged
  }

  starts.shrink_to_fit()
  var listing = Listing { rows, starts, changes, large }
  if not listing.is_sorted() { listing.sort() }  // Version 1 saved its rows in any order.
  if not listing.is_sorted() { fail Error.damaged }
  listing
}

// It's false if a name is there twice.
fn Listing.is_sorted(self) -> Bool {
  for index in 1..@starts.size {
    if not @name_at(index - 1).less(@name_at(index)) { return false }
  }

  true
}

fn Listing.sort(edit self) {
  var rows = List<u8>(), starts = List<Size>()
  for index in List.filled_by(@starts.size, i => i).sorted_by(i => @name_at(i)) {
    starts.push(rows.size)
    rows.extend(@row(index))
  }

  (@rows, @starts) = (rows, starts)
}

pub fn is_name(name: Str) -> Bool { name is not "" | "." | ".." and not name.has('/') }

pub fn decode_name(edit input: Cursor) -> Str {
  name = input.length_prefixed().utf8() else fail Error.damaged
  if not is_name(name) { fail Error.damaged }
  name
}

pub fn put_number(edit out: List<u8>, number: Int) { leb128.put(edit out, u64(number)) }

const embedded_tag: u8 = 0
const shared_tag: u8 = 1
const removed_tag: u8 = 2

pub fn encode_change(edit out: List<u8>, name: Str, change: Entry?) {
  cursor.put_length_prefixed(edit out, name)
  if change is some(entry) { entry.encode(edit out) } else { out.push(removed_tag) }
}

pub fn decode_change(edit input: Cursor, edit changes: Changes) {
  name = decode_name(edit input)
  if input.rest.first() == removed_tag {
    _ = input.u8()
    changes[name] = none
  } else {
    changes[name] = Entry.decode(edit input)
  }
}

fn Entry.encode(self, edit out: List<u8>) {
  match self {
    :embedded(record) => {
      out.push(embedded_tag)
      record.encode(edit out)
    }
    :shared(id) => {
      out.push(shared_tag)
      put_number(edit out, Int(id))
    }
  }
}

fn Entry.decode(edit input: Cursor) -> Entry {
  match input.u8() {
    listing.embedded_tag => :embedded(Record.decode(edit input))
    listing.shared_tag => :shared(FileId(input.varint_size()))
    else => fail Error.damaged
  }
}

pub fn Record.encode(self, edit out: List<u8>) {
  put_number(edit out, Int(@id))
  @contents.encode(edit out)
}

pub fn Record.decode(edit input: Cursor) -> Record {
  id = FileId(input.varint_size())
  Record { id, contents: Contents.decode(edit input) }
}
