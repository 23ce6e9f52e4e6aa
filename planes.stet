// The panel's memory: one packed array, a bitplane, for each of a pixel's state bits. A plane has a
// tile for each block.
part proofs/planes

import ./proofs/cell { Cell }
import ./sliced { repeated }
import ./tile { Spot, Tile, value_at }

// A part of a pixel's state that takes n planes.
pub type Field<n> { first_plane: u8 } where first_plane + n <= first_charge_plane

pub const wanted = Field<2> { first_plane: 0 }
pub const goal = Field<2> { first_plane: 2 }

// These two fields are the phase, as `phase_of` in block.stet spells out.
pub const cleaning = Field<1> { first_plane: 4 }
pub const heading = Field<2> { first_plane: 5 }

pub const due = Field<1> { first_plane: 7 }
pub const position = Field<4> { first_plane: 8 }
pub const ghosts = Field<4> { first_plane: 12 }

// The charge comes last, since it only gets its last two planes if the ink's rating calls for them.
const first_charge_plane = 16

pub const least_charge_bits = 6
pub type ChargeBits = Int where least_charge_bits <= it <= 8

// The planes lie end to end in one allocation, `stride` tiles apart.
pub type Planes {
  tiles: List<Tile>,
  pub readonly stride: u32,
  pub readonly charge_bits: ChargeBits,
} where tiles.size == (first_charge_plane + charge_bits) * Int(stride)

pub spec fn Planes.tile(self, plane: Int, block: Int) -> Tile {
  opaque
  if 0 <= block < @stride {
    @tiles.get(plane * @stride + block) else Tile.empty()
  } else {
    Tile.empty()
  }
}

pub spec fn Planes.bit(self, plane: Int, block: Int, spot: Int) -> Bool {
  @tile(plane, block).holds(spot)
}

spec fn Planes.two_bits(self, plane: Int, block: Int, spot: Int) -> Int {
  Int(@bit(plane, block, spot)) + 2 * Int(@bit(plane + 1, block, spot))
}

spec fn Planes.four_bits(self, plane: Int, block: Int, spot: Int) -> Int {
  @two_bits(plane, block, spot) + 4 * @two_bits(plane + 2, block, spot)
}

// The charge is in two's complement.
pub spec fn Planes.charge_at(self, block: Int, spot: Int) -> Int {
  low = @four_bits(first_charge_plane, block, spot)
    + 16 * Int(@bit(first_charge_plane + 4, block, spot))
  sixth = Int(@bit(first_charge_plane + 5, block, spot))
  seventh = Int(@bit(first_charge_plane + 6, block, spot))
  eighth = Int(@bit(first_charge_plane + 7, block, spot))
  match @charge_bits {
    6 => low - 32 * sixth
    7 => low + 32 * sixth - 64 * seventh
    else => low + 32 * sixth + 64 * seventh - 128 * eighth
  }
}

// All that the planes hold of one pixel.
pub spec fn Planes.cell(self, block: Int, spot: Int) -> Cell {
  opaque

  claim result.fits() and @can_hold(result.charge)

  Cell {
    wanted: @two_bits(wanted.first_plane, block, spot),
    goal: @two_bits(goal.first_plane, block, spot),
    cleaning: @bit(cleaning.first_plane, block, spot),
    up: @bit(heading.first_plane, block, spot),
    down: @bit(heading.first_plane + 1, block, spot),
    due: @bit(due.first_plane, block, spot),
    position: @four_bits(position.first_plane, block, spot),
    ghosts: @four_bits(ghosts.first_plane, block, spot),
    charge: @charge_at(block, spot),
  }
}

// Every bit starts as 0.
pub fn Planes.new(block_count: u32, charge_bits: ChargeBits) -> Planes {
  claim result.stride >= block_count and result.charge_bits == charge_bits
  claim every block: u32, spot: Spot {
    result.cell(block, spot) == Cell { wanted: 0, goal: 0, position: 0 }
  }

  // This puts the planes an odd number of cache lines apart. At a power of two, a block's tiles
  // would all compete for the same few places in the cache.
  stride = block_count | 1
  tiles = List.filled((first_charge_plane + charge_bits) * Int(stride), Tile.empty())
  Planes { tiles, stride, charge_bits }
}

// Whether it's one of the fields above.
pub spec fn Field.exists(self) -> Bool {
  (Int(@first_plane), n) is (0, 2) | (2, 2) | (4, 1) | (5, 2) | (7, 1) | (8, 4) | (12, 4)
}

// A cell, with this field taken from some tiles.
pub spec fn Field.put(self, cell: Cell, bits: [Tile; n], spot: Int) -> Cell {
  value = value_at(bits, spot)
  (first, second) = (n > 0 and bits[0].holds(spot), n > 1 and bits[1].holds(spot))
  match @first_plane {
    0 => Cell { ..cell, wanted: value }
    2 => Cell { ..cell, goal: value }
    4 => Cell { ..cell, cleaning: first }
    5 => Cell { ..cell, up: first, down: second }
    7 => Cell { ..cell, due: first }
    8 => Cell { ..cell, position: value }
    else => Cell { ..cell, ghosts: value }
  }
}

pub spec fn Planes.is_shaped_like(self, other: Planes) -> Bool {
  @stride == other.stride and @charge_bits == other.charge_bits
}

pub spec fn Planes.only_differs_in(self, block: Int, earlier: Planes) -> Bool {
  @is_shaped_like(earlier) and every other: u32, spot: Spot {
    other == block or @cell(other, spot) == earlier.cell(other, spot)
  }
}

internal fn Planes.fill<n>(edit self, field: Field<n>, value: Int) {
  proved require field.exists()
  claim @is_shaped_like(old self)
  claim every block in 0..@stride, spot: Spot {
    @cell(block, spot) == field.put((old self).cell(block, spot), repeated<n>(value), spot)
  }

  bits = repeated<n>(value)
  for done in 0..@stride {
    invariant every block: u32, spot: Spot {
      was = (old self).cell(block, spot)
      @cell(block, spot) == if block < done { field.put(was, bits, spot) } else { was }
    }

    @store(field, u32(done), bits)
  }
}

internal inline fn Planes.load<n>(self, field: Field<n>, block: u32) -> [Tile; n] {
  require block < @stride
  proved require field.exists()
  claim every spot: Spot {
    @cell(block, spot) == field.put(@cell(block, spot), result, spot)
  }

  var bits = [Tile.empty(); n]
  for bit in 0..n { bits[bit] = @get(Int(field.first_plane) + bit, block) }
  bits
}

internal inline fn Planes.store<n>(edit self, field: Field<n>, block: u32, bits: [Tile; n]) {
  require block < @stride
  proved require field.exists()
  claim @only_differs_in(block, old self)
  claim every spot: Spot {
    @cell(block, spot) == field.put((old self).cell(block, spot), bits, spot)
  }

  for bit in 0..n { @set(Int(field.first_plane) + bit, block, bits[bit]) }
}

inline fn Planes.get(self, plane: Int, block: u32) -> Tile {
  require 0 <= plane < first_charge_plane + @charge_bits, block < @stride
  claim result == @tile(plane, block)

  @tiles[plane * @stride + block]
}

inline fn Planes.set(edit self, plane: Int, block: u32, bits: Tile) {
  require 0 <= plane < first_charge_plane + @charge_bits, block < @stride
  claim @is_shaped_like(old self)
  claim every other_plane: Int, other: Int {
    @tile(other_plane, other)
      == if other_plane == plane and other == block {
        bits
      } else {
        (old self).tile(other_plane, other)
      }
  }

  @tiles[plane * @stride + block] = bits
}

// This is written out, since a step's speed and its proof both depend on it being unrolled.
inline fn each_bit(charge_bits: ChargeBits, visit: fn(Int)) {
  visit(0)
  visit(1)
  visit(2)
  visit(3)
  visit(4)
  visit(5)
  if charge_bits > 6 {
    visit(6)
    if charge_bits > 7 { visit(7) }
  }
}

pub spec fn Planes.can_hold(self, charge: Int) -> Bool {
  bound = match @charge_bits {
    6 => 32
    7 => 64
    else => 128
  }

  -bound <= charge < bound
}

// The pixels whose charge is below 0.
pub inline fn Planes.negative(self, block: u32) -> Tile {
  require block < @stride
  claim every spot: Spot { result.holds(spot) == (@cell(block, spot).charge < 0) }

  @get(first_charge_plane + @charge_bits - 1, block)
}

// An amount of charge, spread over a block ahead of time.
pub type SlicedCharge { bits: [Tile; 8], pub readonly amount: ProofOnly<i8> }
  claim every bit in 0..8, spot: Spot { @bits[bit].holds(spot) == ((Int(@amount) >> bit) & 1 == 1) }

pub inline fn SlicedCharge.new(amount: i8) -> SlicedCharge {
  claim result.amount == amount

  SlicedCharge { bits: repeated<8>(amount), amount: proof_only(amount) }
}

// The pixels that have just so much charge.
internal inline fn Planes.charged_to(self, charge: SlicedCharge, block: u32) -> Tile {
  require block < @stride
  proved require @can_hold(charge.amount)
  claim every spot: Spot {
    result.holds(spot) == (@cell(block, spot).charge == charge.amount)
  }

  var same = Tile.full()
  each_bit(@charge_bits, bit => {
    same = same.minus(@get(first_charge_plane + bit, block).xor(charge.bits[bit]))
  })

  prove every spot: Spot {
    same.holds(spot) == (@charge_at(block, spot) == charge.amount)
  } by {
    bits_decide_charge(self, charge.amount, block, spot)
  }

  same
}

// The pixels that have more charge than this, and those in `or_at` that have just so much.
internal inline fn Planes.charged_above(
  self,
  charge: SlicedCharge,
  block: u32,
  or_at: Tile,
) -> Tile {
  require block < @stride
  proved require @can_hold(charge.amount)
  claim every spot: Spot {
    held = @cell(block, spot).charge
    result.holds(spot) == (held > charge.amount or (held == charge.amount and or_at.holds(spot)))
  }

  // The highest bit that differs decides, unless it's the sign, which decides the other way.
  var above = copy or_at
  each_bit(@charge_bits, bit => {
    bits = @get(first_charge_plane + bit, block)
    above = bits.xor(charge.bits[bit]).choose(bits, above)
  })

  prove every spot: Spot {
    held = @charge_at(block, spot)
    (above.holds(spot) != ((held < 0) != charge.bits[7].holds(spot)))
      == (held > charge.amount or (held == charge.amount and or_at.holds(spot)))
  } by {
    bits_order_charge(self, charge.amount, block, spot, or_at.holds(spot))
  }

  above.xor(@negative(block)).xor(charge.bits[7])
}

// Adds 1 to the charge of those of the pixels that are in `up`, and subtracts 1 for the rest of
// them.
pub inline fn Planes.add_charge(edit self, block: u32, pixels: Tile, up: Tile) {
  require block < @stride
  claim @only_differs_in(block, old self)
  claim every spot: Spot {
    was = (old self).cell(block, spot)
    charge = was.charge + sliced.change_at(pixels, up, spot)
    now = @cell(block, spot)
    now == Cell { ..was, charge: if @can_hold(charge) { charge } else { now.charge } }
  }

  var carry = copy pixels
  each_bit(@charge_bits, bit => @ripple_charge(bit, block, edit carry, up))
  prove every spot: Spot {
    charge = (old self).charge_at(block, spot) + sliced.change_at(pixels, up, spot)
    if @can_hold(charge) { @charge_at(block, spot) == charge }
  }
}

inline fn Planes.ripple_charge(edit self, bit: Int, block: u32, edit carry: Tile, up: Tile) {
  require 0 <= bit < @charge_bits, block < @stride
  claim @only_differs_in(block, old self)
  claim every spot: Spot {
    @cell(block, spot) == Cell { ..(old self).cell(block, spot), charge: @cell(block, spot).charge }
  }

  claim every plane: Int {
    plane == first_charge_plane + bit or @tile(plane, block) == (old self).tile(plane, block)
  }

  claim every spot: Spot {
    was_set = (old self).bit(first_charge_plane + bit, block, spot)
    @bit(first_charge_plane + bit, block, spot) == (was_set != (old carry).holds(spot))
      and carry.holds(spot) == ((old carry).holds(spot) and was_set == up.holds(spot))
  }

  var bits = @get(first_charge_plane + bit, block)
  sliced.ripple(edit bits, edit carry, up)
  @set_charge_bit(bit, block, bits)
}

pub inline fn Planes.set_charge_bit(edit self, bit: Int, block: u32, bits: Tile) {
  require 0 <= bit < @charge_bits, block < @stride

  @set(first_charge_plane + bit, block, bits)
}

pub fn Planes.charge_of(self, block: u32, x: tile.Column, y: tile.Row) -> i16 {
  require block < @stride
  claim result == @cell(block, tile.spot_at(x, y)).charge

  var charge = 0
  each_bit(@charge_bits, bit => {
    charge += Int(@get(first_charge_plane + bit, block).has(x, y)) << bit
  })

  i16(if @negative(block).has(x, y) { charge - (1 << @charge_bits) } else { charge })
}
