// The sums that claims are stated in, and the lemmas that hold of any amounts. This file is only
// here for proofs.
import ../tile { Spot, Tile, spot_count }

// The sum of an amount over all of a block's pixels.
pub spec fn over_spots(amount: fn(Int) -> Int) -> Int { range_list(0, spot_count).sum(amount) }

// The sum of an amount over some of them.
pub spec fn over(pixels: Tile, amount: fn(Int) -> Int) -> Int {
  over_spots(spot => if pixels.holds(spot) { amount(spot) } else { 0 })
}

// The sum of an amount over the blocks that are done.
pub spec fn over_done(done: [Bool], amount: fn(Int) -> Int) -> Int {
  range_list(0, done.size).sum(number => if done.get(number) == true { amount(number) } else { 0 })
}

pub proof fn same_amounts(first: fn(Int) -> Int, second: fn(Int) -> Int) {
  require every spot: Spot { first(spot) == second(spot) }
  claim over_spots(first) == over_spots(second)
}

pub proof fn sums_add(whole: fn(Int) -> Int, first: fn(Int) -> Int, second: fn(Int) -> Int) {
  require every spot: Spot { whole(spot) == first(spot) + second(spot) }
  claim over_spots(whole) == over_spots(first) + over_spots(second)
}

pub proof fn two_parts(whole: Tile, first: Tile, second: Tile, amount: fn(Int) -> Int) {
  require every spot: Spot {
    Int(whole.holds(spot)) == Int(first.holds(spot)) + Int(second.holds(spot))
  }

  claim over(whole, amount) == over(first, amount) + over(second, amount)
}

pub proof fn three_parts(
  whole: fn(Int) -> Int,
  first: Tile,
  of_first: fn(Int) -> Int,
  second: Tile,
  of_second: fn(Int) -> Int,
  third: Tile,
  of_third: fn(Int) -> Int,
) {
  require every spot: Spot {
    whole(spot)
      == (if first.holds(spot) { of_first(spot) } else { 0 })
        + (if second.holds(spot) { of_second(spot) } else { 0 })
        + (if third.holds(spot) { of_third(spot) } else { 0 })
  }

  claim over_spots(whole) == over(first, of_first) + over(second, of_second) + over(third, of_third)
}

pub proof fn one_more(done: [Bool], number: Int, amount: fn(Int) -> Int) {
  require 0 <= number < done.size and not done[number]
  claim over_done(done.with_item_at(number, true), amount)
    == over_done(done, amount) + amount(number)

  // The prover seldom finds this step itself.
  sum_differs_at(
    range_list(0, done.size),
    number,
    it => if done.with_item_at(number, true).get(it) == true { amount(it) } else { 0 },
    it => if done.get(it) == true { amount(it) } else { 0 },
  )
}

pub proof fn others_are_zero(done: [Bool], amount: fn(Int) -> Int) {
  require every number, is_done in done { is_done or amount(number) == 0 }
  claim over_done(done, amount) == range_list(0, done.size).sum(amount)
}

// A sum falls by at least as much as any one of its amounts, if none of them rises.
pub proof fn sum_falls(count: Int, at: Int, now: fn(Int) -> Int, was: fn(Int) -> Int) {
  require 0 <= at < count, every other in 0..count { now(other) <= was(other) }
  claim range_list(0, count).sum(was) - range_list(0, count).sum(now) >= was(at) - now(at)

  // This goes by way of a sum that has only fallen at `at`. The prover seldom finds that itself.
  sum_differs_at(range_list(0, count), at, was, it => if it == at { now(it) } else { was(it) })

  // The new sum is no more than that one.
  sum_le(range_list(0, count), now, it => if it == at { now(it) } else { was(it) })
}
