// A set of block numbers that can be walked without looking at the blocks outside it.
import masks
import ./tile { BlockCount }

// There's a bit for each block. Nothing grows, so the hot loops make no calls.
pub type WorkList {
  pub readonly block_count: BlockCount,
  words: List<u64>,
  occupied: List<Word>,
  places: List<u32>,
  pub readonly word_count: u32 = 0,
}
  where words.size == (block_count + 63) / 64,
    occupied.size == words.size,
    places.size == words.size,
    word_count <= words.size
  // The first `word_count` items of `occupied` are the words that have any bits set.
  claim @word_count == @words.count(bits => bits != 0)
  claim every at in 0..@word_count {
    @occupied[at] < @words.size and @words[@occupied[at]] != 0 and @places[@occupied[at]] == at
  }
  // And places[word] is a word's index among those.
  claim every word, bits in @words {
    bits == 0 or (@places[word] < @word_count and @occupied[@places[word]] == word)
  }

// A word has the blocks from 64 * word on.
pub type Word = u32 where it < tile.max_blocks / 64

pub spec fn WorkList.has(self, block: Int) -> Bool {
  opaque
  block >= 0 and has_bit(@words.get(block / 64) else 0, block % 64)
}

// Whether it has kept all that it had earlier, and any others are from `source`.
pub spec fn WorkList.has_only_gained(self, source: WorkList, earlier: WorkList) -> Bool {
  every block: u32 {
    if earlier.has(block) { @has(block) } else { source.has(block) or not @has(block) }
  }
}

// Whether it has a block among its first few words.
pub spec fn WorkList.has_before(self, block: Int, at: Int) -> Bool {
  opaque

  claim if result { @has(block) and at > 0 }
  claim if @has(block) and at >= @word_count { result }

  @has(block) and (@places.get(block / 64) else 0) < at
}

// Whether a block is one of those that some bits of a word stand for.
pub spec fn is_among(block: Int, word: Int, bits: u64) -> Bool {
  opaque

  claim if bits == 0 { not result }

  has_bit(bits, block - 64 * word)
}

pub inline fn union(first: u64, second: u64) -> u64 {
  claim every block: u32, word: Word {
    is_among(block, word, result) == (is_among(block, word, first) or is_among(block, word, second))
  }

  first | second
}

// Removes the first block from a word's bits, and returns it with its bit.
pub inline fn take_first(word: Word, edit bits: u64) -> (u32, u64) {
  require bits != 0
  claim bits < old bits and is_among(result.0, word, old bits)
  claim every block: u32 {
    is_among(block, word, result.1) == (block == result.0)
      and is_among(block, word, bits) == (block != result.0 and is_among(block, word, old bits))
  }

  (first, rest) = (masks.first_set_bit(bits), masks.clear_first_set_bit(bits))
  (u32(64 * word + first), replace(edit bits, rest) ^ rest)
}

pub fn WorkList.new(block_count: BlockCount) -> WorkList {
  claim result.block_count == block_count
  claim every block: u32 { not result.has(block) }

  size = (block_count + 63) / 64
  WorkList {
    block_count,
    words: List.filled(size, u64(0)),
    occupied: List.filled(size, Word(0)),
    places: List.filled(size, u32(0)),
  }
}

pub inline fn WorkList.is_empty(self) -> Bool {
  claim result == every block: u32 { not @has(block) }

  prove if @word_count > 0 {
    @has(64 * @occupied[0] + masks.first_set_bit(@words[@occupied[0]]))
  }

  @word_count == 0
}

pub inline fn WorkList.add(edit self, block: u32) {
  require block < @block_count
  claim every other: u32 { @has(other) == (other == block or (old self).has(other)) }

  bit = u64(1) << (block % 64)
  prove every other: u32 { is_among(other, block / 64, bit) == (other == block) }
  @add_word(block / 64, bit)
}

pub inline fn WorkList.add_word(edit self, word: Word, bits: u64) {
  require 64 * word < @block_count
  claim every block: u32 {
    @has(block) == (is_among(block, word, bits) or (old self).has(block))
  }

  if @words[word] == 0 and bits != 0 {
    @places[word] = @word_count
    @occupied[@word_count] = word
    @word_count += 1
  }

  @words[word] |= bits
}

pub inline fn WorkList.remove(edit self, block: u32) {
  require block < @block_count
  claim every other: u32 { @has(other) == (other != block and (old self).has(other)) }

  bit = u64(1) << (block % 64)
  prove every other: u32 { is_among(other, block / 64, bit) == (other == block) }
  @remove_word(block / 64, bit)
}

// If that empties the word, the last one takes its place. So a walk that removes blocks has to go
// backward.
pub inline fn WorkList.remove_word(edit self, word: Word, bits: u64) {
  require 64 * word < @block_count
  claim @word_count >= old @word_count - 1
  claim every block: u32 {
    @has(block) == ((old self).has(block) and not is_among(block, word, bits))
  }

  claim every at in 0..old @word_count, block: u32 {
    if (old self).word_at(at).0 == word {
      @has_before(block, at) == (old self).has_before(block, at)
    }
  }

  if @words[word] != 0 and @words[word] & ~bits == 0 {
    @word_count -= 1
    last = @occupied[@word_count]
    @occupied[@places[word]] = last
    @places[last] = @places[word]
  }

  @words[word] &= ~bits
}

// Returns one of the words that have any blocks, and its bits.
pub inline fn WorkList.word_at(self, at: u32) -> (Word, u64) {
  require at < @word_count
  claim 64 * result.0 < @block_count
  claim every block: u32 {
    is_among(block, result.0, result.1)
      == (@has_before(block, at + 1) and not @has_before(block, at))
  }

  word = @occupied[at]
  (word, @words[word])
}

// How many blocks it has.
pub spec fn WorkList.size(self) -> Int { range_list(0, @block_count).count(block => @has(block)) }

// Removes a block, and returns it. Those of a word come in the order that they lie in memory.
pub inline fn WorkList.pop(edit self) -> u32? {
  claim if result is some(block) { (old self).has(block) and @size() < (old self).size() }
  claim every block: u32 { @has(block) == (result != block and (old self).has(block)) }
  claim if result is none {
    every block: u32 { not @has(block) }
  }

  if @is_empty() { return none }
  (word, bits) = @word_at(@word_count - 1)
  block = u32(64 * word + masks.first_set_bit(bits))
  prove @has(block)
  @remove(block)
  proof count_differs_at(
    range_list(0, @block_count),
    block,
    it => @has(it),
    it => (old self).has(it),
  )
  block
}
