// Finds the tokens for a codebook in a sample of a volume's files.

import ./codebook { Codebook, Counted, max_token_size, max_tokens }
import ./matcher { Matcher }

// A rarer token, or one that saves fewer bits in the sample, hardly pays for its place.
const min_count = 3
const min_saving = 30.0

const chunk_size = 4096

// Each round looks at every few chunks of the sample. Starting small finds the most common words
// first, before parts of them can join their neighbors.
const strides = [128, 64, 64, 32, 32, 16, 16, 8, 8, 4, 4, 2, 2, 1, 1, 1]

// Each round splits the sample into the tokens so far, drops those that were hardly used, and joins
// the pairs that belong together. The last two only count and drop.
pub fn train(sample: [u8]) -> Codebook {
  var tokens = List.filled_by(256, byte => Counted { token: [u8(byte)], count: 0 })
  for stride in strides {
    sequence = split(edit tokens, sample, stride)
    pairs = best_pairs(tokens, sequence)
    drop_rare(edit tokens)

    // Two pairs may join into the same token. The matcher then uses one, and the other is dropped.
    for pair in take pairs {
      if tokens.size < max_tokens { tokens.push(take pair.joined) }
    }
  }

  for _ in 0..2 {
    _ = split(edit tokens, sample, 1)
    drop_rare(edit tokens)
  }

  Codebook.new(tokens)
}

fn drop_rare(edit tokens: List<Counted>) {
  tokens.retain(each => each.count >= min_count or each.token.size == 1)
}

// Returns the tokens of every `stride`th chunk of the sample, and counts them afresh. They're
// chosen by the costs that their last counts would give them.
fn split(edit tokens: [Counted], sample: [u8], stride: Size) -> List<u16> {
  matcher = Matcher.new(tokens.map(each => each.token[..]))
  total = tokens.sum(each => Int(each.count))
  costs = tokens.map(each => u8(u64((total + 256) / (each.count + 1)).bit_width()))
  var sequence = List<u16>()
  for start in 0..sample.size by stride * chunk_size {
    matcher.split(sample[start..].first_items(chunk_size), costs, token => sequence.push(token))
  }

  for edit each in tokens { each.count = 0 }
  for token in sequence { tokens[token].count += 1 }
  sequence
}

data Pair { joined: Counted, saving: F64 }

// Returns the pairs that are worth joining, the best first. Each time that a pair occurs, joining
// it saves more bits the more common it is than chance would make it.
fn best_pairs(tokens: [Counted], sequence: [u16]) -> List<Pair> {
  var best = List<Pair>(), counts = List.filled(tokens.size, 0), start = 0
  followers = followers_of(tokens, sequence)
  for first in tokens {
    seconds = followers[start..start + first.count]
    start += first.count
    for number in seconds { counts[number] += 1 }
    for number in seconds {
      (second, count) = (tokens[number], replace(edit counts[number], 0))
      if count < min_count or first.token.size + second.token.size > max_token_size { continue }
      saving = F64(count) * (F64(count * sequence.size) / F64(first.count * second.count)).log2()
      if saving > min_saving {
        best.push(Pair { joined: Counted { token: first.token + second.token, count }, saving })
      }
    }
  }

  best.sort_by(pair => -pair.saving)
  best
}

// Returns what follows each use of the first token, then each use of the second, and so on. The end
// of the sequence counts as followed by its start.
fn followers_of(tokens: [Counted], sequence: [u16]) -> List<u16> {
  var next = List<Int>(), total = 0, followers = List.filled(sequence.size, u16(0))
  for each in tokens {
    next.push(total)
    total += each.count
  }

  for at, token in sequence {
    followers[next[token]] = sequence.get(at + 1) else sequence[0]
    next[token] += 1
  }

  followers
}
