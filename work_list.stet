// A set of block numbers that can be walked without looking at the blocks outside it.
import masks
import ./tile { BlockCount }

// There's a bit for each block, and a queue of the words that have any set. A walk keeps that in
// order, so a large panel is read in long runs. Nothing grows, so the hot loops make no calls.
pub type WorkList {
  pub readonly block_count: BlockCount,
  words: List<u64>,
  // The queue begins at `front`, and wraps around. places[word] is a word's index here.
  queue: List<Word>,
  places: List<u32>,
  front: u32 = 0,
  pub readonly word_count: u32 = 0,
}
  where words.size == (block_count + 63) / 64,
    queue.size == words.size,
    places.size == words.size,
    front < words.size,
    word_count <= words.size
  // The queue has each word that has any bits set, once, and no others.
  claim @word_count == @words.count(bits => bits != 0)
  claim every place, word in @queue {
    word < @words.size
      and (distance_from_front(place, @front, @queue.size) >= @word_count
        or (@words[word] != 0 and @places[word] == place))
  }
  claim every word, place in @places {
    place < @queue.size
      and (@words[word] == 0
        or (distance_from_front(place, @front, @queue.size) < @word_count
          and @queue[place] == word))
  }

// How far a place in the queue is from its front.
spec fn distance_from_front(place: Int, front: Int, size: Int) -> Int {
  if place >= front { place - front } else { place + size - front }
}

// A word has the blocks from 64 * word on.
pub type Word = u32 where it < tile.max_blocks / 64

pub spec fn WorkList.has(self, block: Int) -> Bool {
  opaque
  block >= 0 and has_bit(@words.get(block / 64) else 0, block % 64)
}

pub spec fn WorkList.has_word(self, word: Int) -> Bool { (@words.get(word) else 0) != 0 }

// Whether it has kept all that it had earlier, and any others are from `source`.
pub spec fn WorkList.has_only_gained(self, source: WorkList, earlier: WorkList) -> Bool {
  every block: u32 {
    if earlier.has(block) { @has(block) } else { source.has(block) or not @has(block) }
  }
}

// Whether it has a block among its first few words.
pub spec fn WorkList.has_before(self, block: Int, at: Int) -> Bool {
  opaque

  claim if result { @has(block) and at > 0 }
  claim if @has(block) and at >= @word_count { result }

  @has(block) and distance_from_front(@places.get(block / 64) else 0, @front, @queue.size) < at
}

// Whether a block is one of those that some bits of a word stand for.
pub spec fn is_among(block: Int, word: Int, bits: u64) -> Bool {
  opaque

  claim if bits == 0 { not result }

  has_bit(bits, block - 64 * word)
}

pub inline fn union(first: u64, second: u64) -> u64 {
  claim every block: u32, word: Word {
    is_among(block, word, result) == (is_among(block, word, first) or is_among(block, word, second))
  }

  first | second
}

pub inline fn difference(first: u64, second: u64) -> u64 {
  claim every block: u32, word: Word {
    is_among(block, word, result)
      == (is_among(block, word, first) and not is_among(block, word, second))
  }

  first & ~second
}

// Removes the first block from a word's bits, and returns it with its bit.
pub inline fn take_first(word: Word, edit bits: u64) -> (u32, u64) {
  require bits != 0
  claim bits < old bits and is_among(result.0, word, old bits)
  claim every block: u32 {
    is_among(block, word, result.1) == (block == result.0)
      and is_among(block, word, bits) == (block != result.0 and is_among(block, word, old bits))
  }

  (first, rest) = (masks.first_set_bit(bits), masks.clear_first_set_bit(bits))
  (u32(64 * word + first), replace(edit bits, rest) ^ rest)
}

pub fn WorkList.new(block_count: BlockCount) -> WorkList {
  claim result.block_count == block_count
  claim every block: u32 { not result.has(block) }

  size = (block_count + 63) / 64
  WorkList {
    block_count,
    words: List.filled(size, u64(0)),
    queue: List.filled(size, Word(0)),
    places: List.filled(size, u32(0)),
  }
}

pub inline fn WorkList.is_empty(self) -> Bool {
  claim result == every block: u32 { not @has(block) }

  prove if @word_count > 0 {
    @has(64 * @queue[@front] + masks.first_set_bit(@words[@queue[@front]]))
  }

  @word_count == 0
}

pub inline fn WorkList.add(edit self, block: u32) {
  require block < @block_count
  claim every other: u32 { @has(other) == (other == block or (old self).has(other)) }

  bit = u64(1) << (block % 64)
  @add_word(block / 64, bit)
}

pub inline fn WorkList.add_word(edit self, word: Word, bits: u64) {
  require 64 * word < @block_count
  claim every block: u32 {
    @has(block) == (is_among(block, word, bits) or (old self).has(block))
  }

  claim every at in 0..=old @word_count, block: u32 {
    if not (old self).has_word(word) { @has_before(block, at) == (old self).has_before(block, at) }
  }

  claim @word_count >= old @word_count

  if @words[word] == 0 and bits != 0 {
    end = Int(@front) + @word_count
    place = if end < @queue.size { end } else { end - @queue.size }
    @places[word] = u32(place)
    @queue[place] = word
    @word_count += 1
  }

  @words[word] |= bits
}

pub inline fn WorkList.remove(edit self, block: u32) {
  require block < @block_count
  claim every other: u32 { @has(other) == (other != block and (old self).has(other)) }

  bit = u64(1) << (block % 64)
  prove every other: u32 { is_among(other, block / 64, bit) == (other == block) }
  word = block / 64
  if @words[word] == bit {
    // The first word takes this one's place.
    first = @queue[@front]
    @queue[@places[word]] = first
    @places[first] = @places[word]
    @front = next_place(@front, @queue.size)
    @word_count -= 1
  }

  @words[word] &= ~bit
}

inline fn next_place(place: u32, size: Size) -> u32 {
  require place < size <= tile.max_blocks

  if place + 1 < size { place + 1 } else { 0 }
}

// Removes the first word, and returns it with its bits.
pub inline fn WorkList.pop_word(edit self) -> (Word, u64) {
  require @word_count > 0
  claim 64 * result.0 < @block_count
    and not @has_word(result.0)
    and @word_count == old @word_count - 1
  claim every block: u32 {
    is_removed = is_among(block, result.0, result.1)
    (old self).has(block) == (@has(block) or is_removed) and not (@has(block) and is_removed)
  }

  claim every at in 0..=@word_count, block: u32 {
    (old self).has_before(block, at + 1)
      == (@has_before(block, at) or is_among(block, result.0, result.1))
  }

  word = @queue[@front]
  @front = next_place(@front, @queue.size)
  @word_count -= 1
  (word, replace(edit @words[word], 0))
}

// How many blocks it has.
pub spec fn WorkList.size(self) -> Int {
  claim result <= @block_count
  claim every block in 0..@block_count { result > 0 or not @has(block) }

  range_list(0, @block_count).count(block => @has(block))
}

// Removes a block, and returns it. Those of a word come in the order that they lie in memory.
pub inline fn WorkList.pop(edit self) -> u32? {
  claim if result is some(block) { (old self).has(block) and @size() < (old self).size() }
  claim every block: u32 { @has(block) == (result != block and (old self).has(block)) }
  claim if result is none {
    every block: u32 { not @has(block) }
  }

  if @is_empty() { return none }
  word = @queue[@front]
  block = u32(64 * word + masks.first_set_bit(@words[word]))
  prove @has(block)
  @remove(block)
  proof count_differs_at(
    range_list(0, @block_count),
    block,
    it => @has(it),
    it => (old self).has(it),
  )
  block
}
