// A set of block numbers that can be walked without looking at the blocks outside it.
import masks

// There's a bit for each block, and the first `count` items of `occupied` are the words that have
// any set. places[word] is a word's index among those. Nothing grows, so the hot loops make no
// calls.
pub type WorkList { words: List<u64>, occupied: List<u32>, places: List<u32>, count: u32 = 0 }
  where occupied.size == words.size, places.size == words.size

pub fn WorkList.new(block_count: u32) -> WorkList {
  word_count = block_count.ceil_div(64)
  WorkList {
    words: List.filled(word_count, u64(0)),
    occupied: List.filled(word_count, u32(0)),
    places: List.filled(word_count, u32(0)),
  }
}

pub inline fn WorkList.is_empty(self) -> Bool { @count == 0 }

pub inline fn WorkList.add(edit self, block: u32) { @add_word(block / 64, u64(1) << (block % 64)) }

// Adds the blocks from 64 * word on whose bits are set.
pub inline fn WorkList.add_word(edit self, word: u32, bits: u64) {
  if @words[word] == 0 and bits != 0 { @enlist(word) }
  @words[word] |= bits
}

inline fn WorkList.enlist(edit self, word: u32) {
  @places[word] = @count
  @occupied[@count] = word
  @count += 1
}

pub inline fn WorkList.remove(edit self, block: u32) {
  (word, bit) = (block / 64, u64(1) << (block % 64))
  if @words[word] == bit {
    @count -= 1
    last = @occupied[@count]
    @occupied[@places[word]] = last
    @places[last] = @places[word]
  }

  @words[word] &= ~bit
}

// Visits each word that has any blocks, and replaces its bits with those that `keep` returns.
pub inline fn WorkList.retain_words(edit self, keep: fn(u32, u64) -> u64) {
  for at in 0..replace(edit @count, 0) {
    word = @occupied[at]
    @words[word] = keep(word, @words[word])
    if @words[word] != 0 { @enlist(word) }
  }
}

// Visits the blocks of a word in the order that they lie in memory, each with its bit.
pub inline fn each_block(word: u32, bits: u64, visit: fn(u32, u64)) {
  var left = bits
  while left != 0 {
    decreases left

    rest = masks.clear_first_set_bit(left)
    visit(u32(64 * word + masks.first_set_bit(left)), left ^ rest)
    left = rest
  }
}

// Visits each block, and leaves the list empty.
pub inline fn WorkList.drain(edit self, visit: fn(u32)) {
  @retain_words((word, bits) => {
    each_block(word, bits, (block, _) => visit(block))
    0
  })
}
