// A set of region numbers that can be walked without looking at the regions outside it.

// places[region] is the region's index in members, or `absent`.
pub type WorkList { members: List<u32>, places: List<u32> }

const absent = u32.max_value()

pub fn WorkList.new(region_count: Size) -> WorkList {
  WorkList { members: [], places: List.filled(region_count, absent) }
}

pub fn WorkList.size(self) -> Size { @members.size }

pub inline fn WorkList.add(edit self, region: u32) {
  if @places[region] != absent { return }
  @places[region] = u32(@members.size)
  @members.push(region)
}

pub fn WorkList.remove(edit self, region: u32) {
  place = @places[region]
  if place == absent { return }
  @places[@members[@members.size - 1]] = place
  @places[region] = absent
  _ = @members.swap_remove(place)
}

// Visits each region once, and drops those for which `keep` returns false. The rest stay in order,
// so that regions which were drawn together go on being read from neighboring memory.
pub inline fn WorkList.retain(edit self, keep: fn(u32) -> Bool) {
  var kept = 0
  for at in 0..@members.size {
    region = @members[at]
    if keep(region) {
      @members[kept] = region
      @places[region] = u32(kept)
      kept += 1
    } else {
      @places[region] = absent
    }
  }

  @members.truncate(kept)
}
