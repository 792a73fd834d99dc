import ./contents { Piece }
import ./geometry { group_size }

fn entry_of(number: u8) -> Entry {
  if number % 6 == 5 { return :shared(FileId(number)) }
  piece = Piece {
    address: (Int(number) + 1) * group_size,
    stored: group_size,
    size: group_size,
    checksum: 7,
    form: if number < 128 { :loose } else { :packed },
  }

  :embedded(Record {
    id: FileId(number),
    contents: Contents { pieces: List.filled(number % 6, piece) },
  })
}

const names: List<Text> = ["a", "ab", "abc", "b", "ñ", "z", "z".repeat(200)]

type Step = put(u8, u8) | edit_entry(u8, u8) | remove(u8) | merge | reload

test "a listing acts as a plain map" (steps: List<Step>) {
  var listing = Listing.new(), plain = Map<Text, Entry>()
  for step in steps {
    match step {
      :put(choice, number) => {
        listing.put(names[choice % names.size], entry_of(number))
        plain[names[choice % names.size]] = entry_of(number)
      }
      :edit_entry(choice, number) => if plain.size > 0 {
        name = copy plain.key_at(choice % plain.size)
        expect replace(edit listing.edit_entry(name), entry_of(number)) == plain[name]
        plain[name] = entry_of(number)
      }
      :remove(choice) => if plain.size > 0 {
        name = copy plain.key_at(choice % plain.size)
        expect listing.remove(name) == plain.swap_remove(name)
      }
      :merge => listing.merge()
      :reload => {
        var saved = List<u8>(), changes = Changes()
        for name, change in listing.changes { encode_change(edit saved, name, change) }
        var input = cursor.new(saved)
        while not input.is_at_end() { decode_change(edit input, edit changes) }
        listing = Listing.decode(listing.rows.bytes, changes, _ => true)
      }
    }

    expect listing.is_empty() == plain.is_empty()
    expect names.all(name => listing.has(name) == plain.has(name))
    expect listing.entries().map(each => "{each.name}") == plain.keys().sorted()
    for each in listing.entries() {
      expect each.entry == plain[each.name]
      expect listing.with_entry(each.name, entry => entry == each.entry)
    }
  }
}

fn rows_named(row_names: [Str]) -> List<u8> {
  row_names.flat_map(name => concat([[u8(name.size)], name, [shared_tag, 9]]))
}

test "rows in any order are sorted, but a repeated or impossible name is damage" {
  expect Listing.decode(rows_named(["b", "c", "a"]), Map(), _ => true).rows.bytes
    == rows_named(["a", "b", "c"])
  expect Listing.decode(
    rows_named(["a", "b", each("a", "b", "..", "c/")]),
    Map(),
    _ => true,
  ) fails :damaged
  expect Listing.decode(rows_named(["a"])[..3], Map(), _ => true) fails :damaged
  expect Listing.decode(rows_named(["a"]), Map(), _ => false) fails :damaged
}
