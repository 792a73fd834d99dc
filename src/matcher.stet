// Splits bytes into tokens.

// The tokens are in a trie, whose edges are in a hash table. A node's number is its slot's, and the
// first 256 slots are for the single bytes.
pub type Matcher { slots: List<Slot>, hash_bits: Int }

// `edge` is the parent's number and then the byte that leads here.
data Slot { edge: u32 = no_edge, token: u16 = no_token }

const no_edge = u32.max_value()
const no_token = u16.max_value()

// Every single byte has to be among the tokens.
pub fn Matcher.new(tokens: [[u8]]) -> Matcher {
  var hash_bits = u64(3 * tokens.size).bit_width()
  loop {
    var matcher = Matcher { slots: List.filled(256 + (1 << hash_bits), Slot {}), hash_bits }
    if matcher.add_all(tokens) { return matcher }
    hash_bits += 1
  }
}

// Returns false if the table gets too full.
fn Matcher.add_all(edit self, tokens: [[u8]]) -> Bool {
  var edges = 0
  for number, token in tokens {
    if 8 * (edges + token.size) > 5 << @hash_bits { return false }
    var node = Int(token[0])
    for byte in token[1..] {
      edge = edge_of(node, byte)
      node = @find_slot(edge)
      edges += Int(replace(edit @slots[node].edge, edge) == no_edge)
    }

    @slots[node].token = u16(number)
  }

  true
}

fn edge_of(node: Int, byte: u8) -> u32 { u32(node << 8) | u32(byte) }

// Finds the slot that has an edge, or else the empty one that would get it.
inline fn Matcher.find_slot(self, edge: u32) -> Int {
  var slot = 256 + Int((edge *% 0x9e37_79b1) >> (32 - @hash_bits))
  while @slots[slot].edge != edge and @slots[slot].edge != no_edge {
    slot = if slot + 1 == @slots.size { 256 } else { slot + 1 }
  }

  slot
}

data Match { token: u16 = no_token, size: u8 = 0 }

// Visits the tokens that some bytes start with, the shortest first.
inline fn Matcher.each_match(self, bytes: [u8], visit: fn(Match)) {
  var node = Int(bytes[0])
  visit(Match { token: @slots[node].token, size: 1 })
  for at in 1..bytes.size {
    node = @find_slot(edge_of(node, bytes[at]))
    if @slots[node].edge == no_edge { return }
    if @slots[node].token != no_token {
      visit(Match { token: @slots[node].token, size: u8(at + 1) })
    }
  }
}

// Takes the tokens whose `costs` add up to the least. That's a tenth less than taking the longest
// token each time.
pub fn Matcher.split(self, bytes: [u8], costs: [u8], visit: fn(u16)) {
  // These are for the cheapest way from each position to the end.
  var totals = List.filled(bytes.size + 1, 0), firsts = List.filled(bytes.size, Match {})
  for start in reverse 0..bytes.size {
    var least = Int.max_value(), best = Match {}
    @each_match(bytes[start..], found => {
      total = costs[found.token] + totals[start + found.size]
      best = if total <= least { found } else { best }
      least = min(least, total)
    })

    (totals[start], firsts[start]) = (least, best)
  }

  var at = 0
  while at < bytes.size {
    visit(firsts[at].token)
    at += firsts[at].size
  }
}
