// The panel's memory: one packed array, a bitplane, for each of a pixel's 24 state bits. A plane
// has a tile for each block.
import ./block { Block, Phases }
import ./tile { Tile }

// The first plane of each of a Block's fields.
const wanted = 0
const goal = 2
const phase = 4
const position = 7
const trapped_charge = 11
const ghosts = 19
const due = 23
const plane_count = 24

// The planes lie end to end in one allocation, `stride` tiles apart.
pub type Planes { tiles: List<Tile>, stride: u32 } where tiles.size == plane_count * Int(stride)

pub fn Planes.filled(block_count: u32, start: Block) -> Planes {
  // This puts the planes an odd number of cache lines apart. At a power of two, a block's tiles
  // would all compete for the same few places in the cache.
  stride = block_count | 1
  var planes = Planes { tiles: List.filled(plane_count * Int(stride), Tile.empty()), stride }
  for number in 0..block_count {
    planes.store_wanted(u32(number), start.wanted)
    planes.store_progress(u32(number), start)
  }

  planes
}

// Once this is inlined, only the tiles that the caller uses are read.
pub inline fn Planes.load(self, number: u32) -> Block {
  require number < @stride

  [cleaning, up, down] = @load_field<3>(phase, number)
  Block {
    wanted: @load_field<2>(wanted, number),
    goal: @load_field<2>(goal, number),
    phase: Phases { cleaning, up, down },
    position: @load_field<4>(position, number),
    trapped_charge: @load_field<8>(trapped_charge, number),
    ghosts: @load_field<4>(ghosts, number),
    due: @load_field<1>(due, number)[0],
  }
}

pub inline fn Planes.store_wanted(edit self, number: u32, shades: [Tile; 2]) {
  @store_field(wanted, number, shades)
}

// Stores all that a step can change, which is everything but the wanted shades.
pub inline fn Planes.store_progress(edit self, number: u32, stepped: Block) {
  require number < @stride

  @store_field(goal, number, stepped.goal)
  @store_field(phase, number, [stepped.phase.cleaning, stepped.phase.up, stepped.phase.down])
  @store_field(position, number, stepped.position)
  @store_field(trapped_charge, number, stepped.trapped_charge)
  @store_field(ghosts, number, stepped.ghosts)
  @store_due(number, stepped.due)
}

pub inline fn Planes.store_due(edit self, number: u32, pixels: Tile) {
  @store_field(due, number, [pixels])
}

inline fn Planes.load_field<n>(self, first_plane: Int, number: u32) -> [Tile; n] {
  var field = [Tile.empty(); n]
  for bit in 0..n { field[bit] = @tiles[(first_plane + bit) * @stride + number] }
  field
}

inline fn Planes.store_field<n>(edit self, first_plane: Int, number: u32, field: [Tile; n]) {
  for bit in 0..n { @tiles[(first_plane + bit) * @stride + number] = field[bit] }
}
