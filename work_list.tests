// These few numbers are spread over three words.
type Number = u32 where it < 6
type Change = add(Number) | remove(Number) | keep_below(Number)

fn block_of(number: Number) -> u32 { 31 * number + 1 }

fn members(take list: WorkList) -> List<u32> {
  var found = List<u32>()
  while list.pop() is some(block) { found.push(block) }
  expect list.is_empty() and list.words.all(bits => bits == 0)
  found.sorted()
}

test "it behaves like a Set" (changes: List<Change>) {
  var list = WorkList.new(block_of(5) + 1), model = Set<u32>()
  for change in changes {
    match change {
      :add(number) => {
        list.add(block_of(number))
        model.add(block_of(number))
      }
      :remove(number) => {
        list.remove(block_of(number))
        model.retain(block => block != block_of(number))
      }
      :keep_below(bound) => {
        for _ in 0..list.word_count {
          (word, bits) = list.pop_word()
          var dropped: u64 = 0
          for bit in 0..64 {
            if 64 * word + bit >= block_of(bound) { dropped |= u64(1) << bit }
          }

          list.add_word(word, bits & ~dropped)
        }

        model.retain(block => block < block_of(bound))
      }
    }

    expect members(list) == model.keys().sorted() and list.is_empty() == (model.size == 0)
  }
}
