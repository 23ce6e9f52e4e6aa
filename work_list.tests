type Number = u32 where it < 6
type Change = add(Number) | remove(Number) | keep_below(Number)

test "it behaves like a Set" (changes: List<Change>) {
  var list = WorkList.new(6), model = Set<u32>()
  for change in changes {
    match change {
      :add(region) => {
        list.add(region)
        model.add(region)
      }
      :remove(region) => {
        list.remove(region)
        model.retain(other => other != region)
      }
      :keep_below(bound) => {
        list.retain(region => region < bound)
        model.retain(region => region < bound)
      }
    }

    expect list.members.sorted() == model.keys().sorted()
  }
}
