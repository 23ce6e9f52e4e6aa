// The lemmas of planes.stet, which are about comparing a charge bit by bit.
part of planes

spec fn Planes.has_bits_of(self, amount: i8, block: Int, spot: Int) -> Bool {
  every bit in 0..8 {
    bit >= @charge_bits
      or @bit(first_charge_plane + bit, block, spot) == ((Int(amount) >> bit) & 1 == 1)
  }
}

proof fn bits_decide_charge(state: Planes, amount: i8, block: Int, spot: Int) {
  require state.can_hold(amount)
  claim state.has_bits_of(amount, block, spot) == (state.charge_at(block, spot) == amount)
}

// Compares a pixel's charge with an amount as if neither had a sign.
spec fn Planes.has_higher_bits(self, amount: i8, block: Int, spot: Int, if_equal: Bool) -> Bool {
  opaque
  low = @decide_two_bits(0, amount, block, spot, if_equal)
  middle = @decide_two_bits(2, amount, block, spot, low)
  high = @decide_two_bits(4, amount, block, spot, middle)
  @decide_two_bits(6, amount, block, spot, high)
}

spec fn Planes.decide_two_bits(
  self,
  bit: Int,
  amount: i8,
  block: Int,
  spot: Int,
  lower: Bool,
) -> Bool {
  require 0 <= bit < 7

  @decide_bit(bit + 1, amount, block, spot, @decide_bit(bit, amount, block, spot, lower))
}

// A bit overrules the lower ones if it differs from the amount's.
spec fn Planes.decide_bit(self, bit: Int, amount: i8, block: Int, spot: Int, lower: Bool) -> Bool {
  require 0 <= bit < 8

  is_set = @bit(first_charge_plane + bit, block, spot)
  if bit < @charge_bits and is_set != ((Int(amount) >> bit) & 1 == 1) { is_set } else { lower }
}

proof fn bits_order_charge(state: Planes, amount: i8, block: Int, spot: Int, if_equal: Bool) {
  require state.can_hold(amount)

  spec held = state.charge_at(block, spot)
  spec signs_differ = (held < 0) != ((Int(amount) >> 7) & 1 == 1)
  claim (state.has_higher_bits(amount, block, spot, if_equal) != signs_differ)
    == (held > amount or (held == amount and if_equal))
}
