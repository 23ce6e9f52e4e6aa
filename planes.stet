// The panel's memory: one packed array, a bitplane, for each of a pixel's state bits. A plane has a
// tile for each block.
import ./sliced { repeated }
import ./tile { Tile }

// A part of a pixel's state that takes n planes.
pub type Field<n> { first_plane: u8 }

pub const wanted = Field<2> { first_plane: 0 }
pub const goal = Field<2> { first_plane: 2 }

// These two fields are the phase, as `phase_of` in block.stet spells out.
pub const cleaning = Field<1> { first_plane: 4 }
pub const heading = Field<2> { first_plane: 5 }

pub const due = Field<1> { first_plane: 7 }
pub const position = Field<4> { first_plane: 8 }
pub const ghosts = Field<4> { first_plane: 12 }

// The charge comes last, since it only gets its last two planes if the ink's limit calls for them.
const first_charge_plane = 16

pub const least_charge_bits = 6
pub type ChargeBits = Int where least_charge_bits <= it <= 8

// The planes lie end to end in one allocation, `stride` tiles apart.
pub type Planes { tiles: List<Tile>, stride: u32, pub readonly charge_bits: ChargeBits }
  where tiles.size == (first_charge_plane + charge_bits) * Int(stride)

// Every bit starts as 0.
pub fn Planes.new(block_count: u32, charge_bits: ChargeBits) -> Planes {
  // This puts the planes an odd number of cache lines apart. At a power of two, a block's tiles
  // would all compete for the same few places in the cache.
  stride = block_count | 1
  tiles = List.filled((first_charge_plane + charge_bits) * Int(stride), Tile.empty())
  Planes { tiles, stride, charge_bits }
}

pub fn Planes.fill<n>(edit self, field: Field<n>, value: Int) {
  for block in 0..@stride { @store(field, u32(block), repeated<n>(value)) }
}

pub inline fn Planes.load<n>(self, field: Field<n>, block: u32) -> [Tile; n] {
  require block < @stride

  var bits = [Tile.empty(); n]
  for bit in 0..n {
    bits[bit] = @tiles[(Int(field.first_plane) + bit) * @stride + block]
  }

  bits
}

pub inline fn Planes.store<n>(edit self, field: Field<n>, block: u32, bits: [Tile; n]) {
  require block < @stride

  for bit in 0..n {
    @tiles[(Int(field.first_plane) + bit) * @stride + block] = bits[bit]
  }
}

// The loop with a fixed count is unrolled, which a step depends on for its speed.
pub inline fn each_bit(charge_bits: ChargeBits, visit: fn(Int)) {
  for bit in 0..least_charge_bits { visit(bit) }
  for bit in least_charge_bits..charge_bits { visit(bit) }
}

pub inline fn Planes.charge(self, bit: Int, block: u32) -> edit Tile {
  require 0 <= bit < @charge_bits, block < @stride

  @tiles[(first_charge_plane + bit) * @stride + block]
}
