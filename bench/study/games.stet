// The four games of the power study, written as any caller of the package would write them.
import epaper { Panel, Picture, Rect, Shade }

pub const side = 240

pub table Game | ticks_per_move: Int {
  ball         | 2
  snake        | 15
  scroller     | 5
  puzzle       | 100
}

// What the games load before they start, and the scroller's screen of grays.
pub type Player { scenery: List<u8>, screen: List<u8>, hero: Picture }

const scenery_width = 720

pub fn Player.new() -> Player {
  Player {
    scenery: List.filled_by(side * scenery_width, at => {
      scenery_gray(at % scenery_width, at / scenery_width)
    }),
    screen: List.filled(side * side, u8(0)),
    hero: Picture.new(16, 24, hero_shade),
  }
}

pub fn Player.draw_move(edit self, game: Game, move: Int, edit panel: Panel) {
  match game {
    :ball => draw_ball(move, edit panel)
    :snake => draw_snake(move, edit panel)
    :scroller => @draw_scroller(move, edit panel)
    :puzzle => panel.draw(Picture.new(side, side, (x, y) => puzzle_shade(move, x, y)), 0, 0)
  }
}

fn draw_ball(move: Int, edit panel: Panel) {
  (x, y) = (12 + bounce(3 * move, 206), bounce(2 * move, 230))
  paddle_y = (y - 15).clamp(0, side - 40)
  panel.fill(panel.bounds(), :white)
  panel.fill(Rect { x, y, width: 10, height: 10 }, :black)
  panel.fill(Rect { x: 4, y: paddle_y, width: 6, height: 40 }, :black)
  panel.fill(Rect { x: 230, y: paddle_y, width: 6, height: 40 }, :black)
}

// The snake has 20 segments, and sweeps the board row by row.
fn draw_snake(move: Int, edit panel: Panel) {
  panel.fill(snake_cell(move + 20), :black)
  panel.fill(snake_cell(move), :white)
}

fn snake_cell(place: Int) -> Rect {
  (row, along) = (place / 30 % 30, place % 30)
  Rect { x: 8 * (if row % 2 == 0 { along } else { 29 - along }), y: 8 * row, width: 8, height: 8 }
}

fn Player.draw_scroller(edit self, move: Int, edit panel: Panel) {
  scrolled = 3 * move % (scenery_width - side)
  for y in 0..side {
    from = y * scenery_width + scrolled
    @screen[y * side..(y + 1) * side].copy_from(@scenery[from..from + side])
  }

  panel.draw(Picture.from_grays(side, side, @screen), 0, 0)
  panel.draw(@hero, 40, 160 - 6 * bounce(move, 8))
}

// Under an empty sky, striped hills and a brick road take up three fifths of the screen.
fn scenery_gray(x: Int, y: Int) -> u8 {
  if y >= 184 {
    is_mortar = y % 8 == 0 or (x + y / 8 * 8) % 16 < 2
    return if is_mortar { 20 } else { u8(90 + (x / 16 + y / 8) % 3 * 30) }
  }

  if y < 76 + bounce(x, 40) { return 250 }
  [u8(170), 220, 150, 100][(x + 2 * y) / 12 % 4]
}

fn hero_shade(x: Int, y: Int) -> Shade? {
  if y < 8 {
    return if 4 <= x < 12 { :dark } else { none }
  }

  if y < 18 or x % 8 < 5 { :black } else { none }
}

// A board of 16 tiles. Each move turns one face up, and the one before it face down.
fn puzzle_shade(move: Int, x: Int, y: Int) -> Shade {
  (across, down) = (x % 60, y % 60)
  if min(across, down) < 2 { return :black }
  if y / 60 * 4 + x / 60 != move * 7 % 16 { return :light }
  if 20 <= across < 40 and 20 <= down < 40 { :black } else { :white }
}

// Goes from 0 up to `most` and back again, over and over.
fn bounce(distance: Int, most: Int) -> Int { most - (distance % (2 * most) - most).abs() }
