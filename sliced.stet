// Arithmetic on a small number for every pixel of a block at once. Tile i of an array holds bit i
// of each pixel's number.
import ./tile { Column, Row, Spot, Tile, spot_at, value_at }

// Gives every pixel the low n bits of a value. A negative value is in two's complement.
pub inline fn repeated<n>(value: Int) -> [Tile; n] {
  claim every bit in 0..n, spot: Spot { result[bit].holds(spot) == ((value >> bit) & 1 == 1) }

  var numbers = [Tile.empty(); n]
  for bit in 0..n {
    if (value >> bit) & 1 == 1 { numbers[bit] = Tile.full() }
  }

  numbers
}

// Reads one pixel's number, as unsigned.
pub inline fn number_at<n>(numbers: [Tile; n], x: Column, y: Row) -> Int {
  claim if n <= 4 { result == value_at(numbers, spot_at(x, y)) }

  var value = 0
  for bit in 0..n { value |= Int(numbers[bit].has(x, y)) << bit }
  value
}

pub inline fn equal<n>(a: [Tile; n], b: [Tile; n]) -> Tile {
  require n <= 4
  claim every spot: Spot {
    result.holds(spot) == (value_at(a, spot) == value_at(b, spot))
  }

  var same = Tile.full()
  for bit in 0..n { same = same.minus(a[bit].xor(b[bit])) }
  same
}

// The pixels that hold a value. It's meant for constants, which the compiler folds in.
pub inline fn holding<n>(numbers: [Tile; n], value: Int) -> Tile {
  require n <= 4, 0 <= value < 1 << n
  claim every spot: Spot { result.holds(spot) == (value_at(numbers, spot) == value) }

  equal(numbers, repeated<n>(value))
}

// Takes the numbers of `inside` for the given pixels, and those of `outside` for the others.
pub inline fn select<n>(pixels: Tile, inside: [Tile; n], outside: [Tile; n]) -> [Tile; n] {
  claim every bit in 0..n, spot: Spot {
    result[bit].holds(spot) == (if pixels.holds(spot) { inside } else { outside })[bit].holds(spot)
  }

  var chosen = [Tile.empty(); n]
  for bit in 0..n { chosen[bit] = pixels.choose(inside[bit], outside[bit]) }
  chosen
}

pub spec fn change_at(pixels: Tile, up: Tile, spot: Int) -> Int {
  if not pixels.holds(spot) { 0 } else if up.holds(spot) { 1 } else { -1 }
}

// Adds 1 for those of the pixels that are in `up`, and subtracts 1 for the rest of them.
pub inline fn nudge(edit numbers: [Tile; 4], pixels: Tile, up: Tile) {
  claim every spot: Spot {
    value_at(numbers, spot)
      == (value_at(old numbers, spot) + change_at(pixels, up, spot)).floor_mod(16)
  }

  var carry = copy pixels
  for bit in 0..4 { ripple(edit numbers[bit], edit carry, up) }
}

// Does that for one bit, and leaves in `carry` the pixels whose next bit changes too.
pub inline fn ripple(edit bit: Tile, edit carry: Tile, up: Tile) {
  before = bit
  bit = before.xor(carry)
  carry = carry.minus(before.xor(up))  // A carry passes a 1, and a borrow passes a 0.
}
