type Number = u32 where it < 6
type Change = add(Number) | remove(Number) | keep_below(Number)

test "it behaves like a Set" (changes: List<Change>) {
  var list = WorkList.new(6), model = Set<u32>()
  for change in changes {
    match change {
      :add(block) => {
        list.add(block)
        model.add(block)
      }
      :remove(block) => {
        list.remove(block)
        model.retain(other => other != block)
      }
      :keep_below(bound) => {
        list.retain(block => block < bound)
        model.retain(block => block < bound)
      }
    }

    expect list.members.sorted() == model.keys().sorted()
  }
}
