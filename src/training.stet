// Finds the tokens for a codebook in a sample of a volume's files.

import ./codebook { Codebook, Counted, max_token_size, max_tokens }
import ./matcher { Matcher }

// A rarer token, or one that saves fewer bits in the sample, hardly pays for its place.
const min_count = 3
const min_saving = 40.0

const chunk_size = 4096

// The early rounds only need every few chunks of the sample.
const strides = [8, 4, 2, 1, 1, 1, 1]

// Each round splits the sample into the tokens so far, drops those that were hardly used, and joins
// the pairs that belong together. The last two only count the tokens as a compressor would use
// them.
pub fn train(sample: [u8]) -> Codebook {
  var tokens = List.filled_by(256, byte => Counted { token: [u8(byte)], count: 0 })
  for stride in strides {
    sequence = split_quickly(edit tokens, sample, stride)
    joined = best_pairs(tokens, sequence)
    drop_rare(edit tokens)

    // Two pairs may join into the same token. The matcher then uses one, and the other is dropped.
    for Pair { token, .. } in take joined {
      if tokens.size < max_tokens { tokens.push(Counted { token, count: 0 }) }
    }
  }

  _ = split_quickly(edit tokens, sample, 1)
  for _ in 0..2 {
    count_cheapest(edit tokens, sample)
    drop_rare(edit tokens)
  }

  Codebook.new(tokens)
}

fn drop_rare(edit tokens: List<Counted>) {
  tokens.retain(each => each.count >= min_count or each.token.size == 1)
}

fn matcher_of(tokens: [Counted]) -> Matcher { Matcher.new(tokens.map(each => each.token[..])) }

// Returns the tokens of every `stride`th chunk of the sample, and counts them.
fn split_quickly(edit tokens: [Counted], sample: [u8], stride: Size) -> List<u16> {
  matcher = matcher_of(tokens)
  var sequence = List<u16>()
  for start in 0..sample.size by stride * chunk_size {
    matcher.split_quickly(sample[start..].first_items(chunk_size), token => sequence.push(token))
  }

  for edit each in tokens { each.count = 0 }
  for token in sequence { tokens[token].count += 1 }
  sequence
}

// Counts the tokens again, with the costs that their last counts would give them.
fn count_cheapest(edit tokens: [Counted], sample: [u8]) {
  matcher = matcher_of(tokens)
  total = tokens.sum(each => Int(each.count))
  costs = tokens.map(each => u8(u64(total / (each.count + 1)).bit_width()))
  for edit each in tokens { each.count = 0 }
  for chunk in sample.chunks(chunk_size) {
    matcher.split_cheaply(chunk, costs, token => { tokens[token].count += 1 })
  }
}

data Pair { token: List<u8>, saving: F64 }

// Returns the pairs that are worth joining, the best first. Each time that a pair occurs, joining
// it saves more bits the more common it is than chance would make it.
fn best_pairs(tokens: [Counted], sequence: [u16]) -> List<Pair> {
  var best = List<Pair>(), counts = List.filled(tokens.size, 0), start = 0
  followers = followers_of(tokens, sequence)
  for first in tokens {
    seconds = followers[start..start + first.count]
    start += first.count
    for number in seconds { counts[number] += 1 }
    for number in seconds {
      (second, count) = (tokens[number], replace(edit counts[number], 0))
      if count < min_count or first.token.size + second.token.size > max_token_size { continue }
      saving = F64(count) * (F64(count * sequence.size) / F64(first.count * second.count)).log2()
      if saving > min_saving {
        best.push(Pair { token: first.token + second.token, saving })
      }
    }
  }

  best.sort_by(pair => -pair.saving)
  best
}

// Returns what follows each use of the first token, then each use of the second, and so on. The end
// of the sequence counts as followed by its start.
fn followers_of(tokens: [Counted], sequence: [u16]) -> List<u16> {
  var next = List<Int>(), total = 0, followers = List.filled(sequence.size, u16(0))
  for each in tokens {
    next.push(total)
    total += each.count
  }

  for at, token in sequence {
    followers[next[token]] = sequence.get(at + 1) else sequence[0]
    next[token] += 1
  }

  followers
}
