// Four little games that play themselves. Each gives a pixel's shade after so many moves.
import epaper { Picture, Shade }

pub const screen_side = 128

pub table Game | ticks_per_move: Int {
  tiles        | 100
  snake        | 15
  pong         | 2
  runner       | 5
}

pub fn Game.screen(self, moves: Int) -> Picture {
  Picture.new(screen_side, screen_side, (x, y) => match self {
    :tiles => tiles(moves, x, y)
    :snake => snake(moves, x, y)
    :pong => pong(moves, x, y)
    :runner => runner(moves, x, y)
  })
}

// A memory game, with two of its 16 tiles face up.
fn tiles(moves: Int, x: Int, y: Int) -> Shade {
  number = y / 32 * 4 + x / 32
  (across, down) = ((x % 32 - 16).abs(), (y % 32 - 16).abs())
  if max(across, down) > 14 { return :white }
  if max(across, down) == 14 { return :black }
  if number != moves * 7 % 16 and number != (moves + 1) * 7 % 16 {
    return if (across + down) % 6 < 2 { :dark } else { :light }
  }

  is_in_emblem = match number % 4 {
    0 => across * across + down * down < 90
    1 => across + down < 11
    2 => min(across, down) < 3 and max(across, down) < 10
    else => 5 < max(across, down) < 9
  }

  if is_in_emblem { :black } else { :white }
}

// A snake of 14 segments runs laps around a square of 12 cells by 12, after a piece of food.
fn snake(moves: Int, x: Int, y: Int) -> Shade {
  if min(x, y) < 2 or max(x, y) >= screen_side - 2 { return :black }
  (column, row) = (x / 8 - 2, y / 8 - 2)
  is_on_track = min(min(column, row), 11 - max(column, row)) == 0
  if not is_on_track or x % 8 == 7 or y % 8 == 7 { return :white }

  lap = 44
  place = if column >= row { column + row } else { lap - column - row }
  if (moves - place).floor_mod(lap) < 14 { return :black }
  if place == (moves + 1).round_up(17) % lap { :dark } else { :white }
}

fn pong(moves: Int, x: Int, y: Int) -> Shade {
  (ball_x, ball_y) = (13 + bounce(moves * 2, 102), 12 + bounce(moves * 3 / 2, 104))
  if (x - ball_x).pow(2) + (y - ball_y).pow(2) < 30 { return :black }
  if (4 <= x < 8 or 120 <= x < 124) and (y - ball_y).abs() < 12 { return :black }
  if 63 <= x <= 64 and y % 8 < 4 { :light } else { :white }
}

// A runner hops on the spot, while the ground and the mountains scroll past.
fn runner(moves: Int, x: Int, y: Int) -> Shade {
  feet = 104 - 5 * bounce(moves, 8)
  if 24 <= x < 36 and feet - 16 <= y < feet { return :black }
  if y >= 104 {
    return if (x + 2 * moves) % 32 < 16 { :black } else { :dark }
  }

  if y >= 48 + bounce(x + moves, 40) { return :light }
  if (x - 100).pow(2) + (y - 22).pow(2) < 120 { :dark } else { :white }
}

// Goes from 0 up to `most` and back again, over and over.
fn bounce(distance: Int, most: Int) -> Int { most - (distance % (2 * most) - most).abs() }
