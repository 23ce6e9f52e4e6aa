// A set of block numbers that can be walked without looking at the blocks outside it.

// places[block] is the block's index in members, or `absent`.
pub type WorkList { members: List<u32>, places: List<u32> }

const absent = u32.max_value()

pub fn WorkList.new(block_count: Size) -> WorkList {
  WorkList { members: [], places: List.filled(block_count, absent) }
}

pub fn WorkList.size(self) -> Size { @members.size }

pub inline fn WorkList.add(edit self, block: u32) {
  if @places[block] != absent { return }
  @places[block] = u32(@members.size)
  @members.push(block)
}

pub fn WorkList.remove(edit self, block: u32) {
  place = @places[block]
  if place == absent { return }
  @places[@members[@members.size - 1]] = place
  @places[block] = absent
  _ = @members.swap_remove(place)
}

// Visits each block once, and drops those for which `keep` returns false. The rest stay in order,
// so that blocks which were drawn together go on being read from neighboring memory.
pub inline fn WorkList.retain(edit self, keep: fn(u32) -> Bool) {
  var kept = 0
  for at in 0..@members.size {
    block = @members[at]
    if keep(block) {
      @members[kept] = block
      @places[block] = u32(kept)
      kept += 1
    } else {
      @places[block] = absent
    }
  }

  @members.truncate(kept)
}
