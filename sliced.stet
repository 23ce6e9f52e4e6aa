// Arithmetic on a small number for every pixel of a block at once. Tile i of an array holds bit i
// of each pixel's number.
import ./tile { Column, Row, Tile }

// Gives every pixel the low n bits of a value. A negative value is in two's complement.
pub inline fn repeated<n>(value: Int) -> [Tile; n] {
  var numbers = [Tile.empty(); n]
  for bit in 0..n {
    if (value >> bit) & 1 == 1 { numbers[bit] = Tile.full() }
  }

  numbers
}

// Reads one pixel's number, as unsigned.
pub inline fn number_at<n>(numbers: [Tile; n], x: Column, y: Row) -> Int {
  var value = 0
  for bit in 0..n { value |= Int(numbers[bit].has(x, y)) << bit }
  value
}

pub inline fn equal<n>(a: [Tile; n], b: [Tile; n]) -> Tile {
  var same = Tile.full()
  for bit in 0..n { same = same.minus(a[bit].xor(b[bit])) }
  same
}

// The pixels that hold a value. It's meant for constants, which the compiler folds in.
pub inline fn holding<n>(numbers: [Tile; n], value: Int) -> Tile {
  equal(numbers, repeated<n>(value))
}

// Takes the numbers of `inside` for the given pixels, and those of `outside` for the others.
pub inline fn select<n>(pixels: Tile, inside: [Tile; n], outside: [Tile; n]) -> [Tile; n] {
  var chosen = [Tile.empty(); n]
  for bit in 0..n { chosen[bit] = pixels.choose(inside[bit], outside[bit]) }
  chosen
}

// Adds 1 for those of the pixels that are in `up`, and subtracts 1 for the rest of them.
pub inline fn nudge<n>(edit numbers: [Tile; n], pixels: Tile, up: Tile) {
  var carry = copy pixels
  for bit in 0..n { ripple(edit numbers[bit], edit carry, up) }
}

// Does that for one bit, and leaves in `carry` the pixels whose next bit changes too.
pub inline fn ripple(edit bit: Tile, edit carry: Tile, up: Tile) {
  before = bit
  bit = before.xor(carry)
  carry = carry.minus(before.xor(up))  // A carry passes a 1, and a borrow passes a 0.
}
