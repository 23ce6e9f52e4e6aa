// Plays random games on a panel and on the model, and compares them after every move.
import epaper { Cleaning, Ink, Panel, Picture, Rect, Shade, Updates }
import random
import ./model { Answer, Model }
import ./updates

// The panel and the model disagree.
pub data Mismatch { about: Text, panel: Text, model: Text }

pub type Game { rng: random.Rng, panel: Panel, model: Model }

pub fn Game.new(seed: Int, most_width: Int, most_height: Int) -> Game {
  var rng = random.new(seed)
  ticks_per_shade = 1 + rng.below(5)

  // The limit is tight, so that pixels often reach it.
  ink = Ink { ticks_per_shade, imbalance_limit: 3 * ticks_per_shade + rng.below(3) }
  cleaning = any_cleaning(edit rng)
  Game.on_any_panel(rng, most_width, most_height, ink, cleaning)
}

// Chance would never take a pixel to a wide limit, so this game begins with some at each end of
// it. A limit over 31 takes a seventh plane of charge, and one over 63 an eighth.
pub fn Game.charged(seed: Int, most_width: Int, most_height: Int) -> Game {
  var game = Game.with_a_wide_limit(seed, most_width, most_height)
  game.charge(has_dark_pixels: true)
  game
}

// This one begins with more charge than its limit would let in. It's charged at the white wall and
// then darkened, and its limit is lowered as far as it can be.
pub fn Game.overcharged(seed: Int, most_width: Int, most_height: Int) -> Game {
  var game = Game.with_a_wide_limit(seed, most_width, most_height)
  game.charge(has_dark_pixels: false)
  (area, darkest) = (game.panel.bounds(), 1 + game.rng.below(3))
  shades = game.model.cells.map(_ => some(Shade.all[game.rng.below(darkest)]))
  game.draw_shades(area, shades)
  game.wait(1 + game.rng.below(20))
  game.set_imbalance_limit(game.model.worst_imbalance_ahead())
  game
}

fn Game.with_a_wide_limit(seed: Int, most_width: Int, most_height: Int) -> Game {
  var rng = random.new(seed)
  imbalance_limit = [31, 32, 63, 64, 127, 32 + rng.below(96)][rng.below(6)]
  ink = Ink { ticks_per_shade: 1 + rng.below(5), imbalance_limit }

  // A region's cleaning would pay the charge back, so it has to wait for a pause.
  cleaning = Cleaning {
    ..any_cleaning(edit rng),
    play_tolerance: epaper.max_region_ghosts,
    quiet_ticks: 20 + rng.below(40),
  }

  Game.on_any_panel(rng, most_width, most_height, ink, cleaning)
}

fn any_play_tolerance(edit rng: random.Rng) -> Int {
  [0, 40, 400, epaper.max_region_ghosts][rng.below(4)]
}

fn any_cleaning(edit rng: random.Rng) -> Cleaning {
  Cleaning {
    play_tolerance: any_play_tolerance(edit rng),
    quiet_tolerance: [0, 0, 10, 100][rng.below(4)],
    quiet_ticks: rng.below(40),
    regions_at_once: 1 + rng.below(4),
  }
}

fn Game.on_any_panel(
  take rng: random.Rng,
  most_width: Int,
  most_height: Int,
  ink: Ink,
  cleaning: Cleaning,
) -> Game {
  (width, height) = (1 + rng.below(most_width), 1 + rng.below(most_height))
  Game {
    rng,
    panel: Panel.new(width, height, ink, cleaning),
    model: Model.new(width, height, ink, cleaning),
  }
}

// Blinks each pixel between a wall and the gray next to it, until it reaches the limit. Those at
// the black wall start late, since getting there takes them part of the way.
fn Game.charge(edit self, has_dark_pixels: Bool) {
  (area, ink) = (@panel.bounds(), @model.ink)
  is_dark = List.filled_by(area.width * area.height, _ => has_dark_pixels and @rng.below(2) == 0)
  for blink in 0..ink.imbalance_limit {
    darkest: Shade = if blink < 3 * ink.ticks_per_shade { :dark } else { :black }
    for (lighter, darker) in [(Shade.light, Shade.dark), (Shade.white, darkest)] {
      @draw_shades(area, is_dark.map(it => some(if it { darker } else { lighter })))
      @wait(2 * ink.ticks_per_shade + 1)
    }
  }

  for cell in @model.cells {
    agree("being charged", cell.imbalance.abs(), ink.imbalance_limit)
  }

  @compare()
}

// It often hangs over an edge of the panel. Pictures are packed 64 columns at a time, so some areas
// are several times as wide as that.
fn Game.any_area(edit self) -> Rect {
  most_width = if @rng.below(4) == 0 { 300 } else { 40 }
  (width, height) = (@rng.below(most_width), @rng.below(40))
  x = @rng.below(@panel.bounds().width + width + 1) - width
  y = @rng.below(@panel.bounds().height + height + 1) - height
  Rect { x, y, width, height }
}

fn covers(area: Rect, x: Int, y: Int) -> Bool {
  area.x <= x < area.x + area.width and area.y <= y < area.y + area.height
}

fn Game.fill(edit self) {
  (area, shade) = (@any_area(), Shade.all[@rng.below(4)])
  @panel.fill(area, shade)
  @model.draw((x, y) => if covers(area, x, y) { shade } else { none })
}

fn Game.draw_sprite(edit self) {
  area = @any_area()
  picks = List.filled_by(area.width * area.height, _ => @rng.below(5))  // 4 is clear.
  @draw_shades(area, picks.map(pick => if pick < 4 { some(Shade.all[pick]) } else { none }))
}

fn Game.draw_shades(edit self, area: Rect, shades: [Shade?]) {
  @draw(Picture.new(area.width, area.height, (x, y) => shades[y * area.width + x]), area, shades)
}

fn Game.draw_grays(edit self) {
  area = @any_area()
  grays = List.filled_by(area.width * area.height, _ => u8(@rng.below(256)))
  shades = grays.map(gray => some(Shade.all[gray / 64]))
  @draw(Picture.from_grays(area.width, area.height, grays), area, shades)
}

fn Game.draw(edit self, picture: Picture, area: Rect, shades: [Shade?]) {
  @panel.draw(picture, area.x, area.y)
  @model.draw((x, y) => {
    if covers(area, x, y) { shades[(y - area.y) * area.width + x - area.x] } else { none }
  })
}

// An area is often empty or off the panel, so games are played unmeasured too.
fn Game.measure(edit self) {
  area = if @rng.below(3) == 0 { @panel.bounds() } else { @any_area() }
  @panel.measure(area)
  @model.measure((x, y) => covers(area, x, y))
}

fn Game.set_play_tolerance(edit self) {
  tolerance = any_play_tolerance(edit @rng)
  @panel.set_play_tolerance(tolerance)
  @model.cleaning.play_tolerance = tolerance
}

fn answer_to_limit(edit panel: Panel, limit: Int) -> Answer {
  panel.set_imbalance_limit(limit) catch refusal {
    return match refusal {
      epaper.LimitTooTight(_) => :too_tight
      epaper.LimitAboveRating(_) => :above_rating
      epaper.TooMuchCharge(_) => :too_much_charge
    }
  }

  :taken
}

fn Game.set_imbalance_limit(edit self, limit: Int) {
  agree(
    "a limit of {limit}",
    answer_to_limit(edit @panel, limit),
    @model.set_imbalance_limit(limit),
  )
}

// It's mostly the tightest that can be taken or the widest, or just past one of them.
fn Game.any_limit(edit self) -> Int {
  match @rng.below(5) {
    0..=2 => max(@model.worst_imbalance_ahead() - @rng.below(2), 3)
    3 => min(@model.rating + @rng.below(2), 127)
    else => 3 + @rng.below(@model.rating - 2)
  }
}

fn Game.change_an_option(edit self) {
  if @rng.below(3) == 0 { @set_play_tolerance() } else { @set_imbalance_limit(@any_limit()) }
  @compare()
}

fn Game.step(edit self) {
  @panel.step()
  @model.step()
}

fn Game.wait(edit self, ticks: Size) {
  @panel.advance(ticks)
  for _ in 0..ticks { @model.step() }
}

fn agree<T: Equal + Shown>(about: Str, panel: T, model: T) {
  if panel != model { fail Mismatch { about, panel: "{panel}", model: "{model}" } }
}

fn compare_updates(panel: Updates, model: updates.Updates, percent: Int) {
  agree(
    "the updates",
    (panel.count, panel.shown, panel.missed, panel.pending),
    (model.count, model.shown, model.missed, model.pending),
  )
  agree("the longest delay", panel.longest_delay() else 0, model.longest_delay() else 0)
  agree("a share's delay", panel.delay_for(percent) else 0, model.delay_for(percent) else 0)
  for delay, amount in model.delays { agree("a delay", panel.shown_with(delay), amount) }
}

fn Game.compare_reports(self) {
  (panel, model) = (@panel.report(), @model.report())
  percent = 1 + @model.totals.ticks * 37 % 100
  compare_updates(panel.all(), model.all(), percent)
  for shade in Shade.all { compare_updates(panel.of(shade), model.of(shade), percent) }
}

fn Game.compare(self) {
  @compare_reports()
  agree("the totals", @panel.totals, @model.totals)
  agree("the limit", @panel.imbalance_limit(), @model.ink.imbalance_limit)
  agree("the play tolerance", @panel.play_tolerance(), @model.cleaning.play_tolerance)
  agree("being settled", @panel.is_settled(), @model.is_settled())

  (frame, grays, ghosts) = (@panel.frame(), @model.grays(), @model.ghosts_by_region())
  agree("the frame's size", frame.grays.size, grays.size)
  for at, cell in @model.cells {
    agree("a gray", frame.grays[at], grays[at])
    found = @panel.pixel(cell.x, cell.y) else panic("a pixel is missing")
    agree("a pixel's shades", (found.wanted, found.goal), (cell.wanted, cell.goal))
    agree("being due", found.is_due, cell.is_due)
    agree("a position", found.position, cell.position)
    agree("an imbalance", found.imbalance, cell.imbalance)
    agree("being idle", found.phase == :idle, cell.voltages.is_empty())
    agree("being within the limit", found.imbalance.abs() <= @model.ink.imbalance_limit, true)
    agree("a pixel's ghosts", found.ghosts, cell.ghosts)
    agree("a region's ghosts", @panel.region_ghosts(cell.x, cell.y) else -1, ghosts[cell.region])
  }
}

// Swaps the panel for one that's made with other options, and is only given its own after drawing.
// The model only learns its rating, so the game shows whether that panel runs like the first.
pub fn Game.set_options_late(edit self) {
  (area, ink, cleaning) = (@panel.bounds(), @model.ink, @model.cleaning)
  @model.rating += @rng.below(128 - @model.rating)
  @panel = Panel.new(
    area.width,
    area.height,
    Ink { ..ink, imbalance_limit: @model.rating },
    Cleaning { ..cleaning, play_tolerance: any_play_tolerance(edit @rng) },
  )
  @draw_sprite()
  @panel.set_imbalance_limit(ink.imbalance_limit)
  @panel.set_play_tolerance(cleaning.play_tolerance)
}

pub fn Game.play(edit self, moves: Int, changes_options: Bool = false) {
  if @rng.below(4) > 0 { @measure() }
  for _ in 0..moves {
    if @rng.below(50) == 0 { @measure() }
    if changes_options and @rng.below(4) == 0 { @change_an_option() }
    match @rng.below(20) {
      0..=2 => @fill()
      3 | 4 => @draw_sprite()
      5 => @draw_grays()
      6 => @wait(@rng.below(60))
      else => @step()
    }

    @compare()
  }

  while not @model.is_settled() { @model.step() }
  _ = @panel.settle()
  @compare()
  for cell in @model.cells {
    drawn = Int(cell.wanted) * @model.ink.ticks_per_shade
    agree("a settled position", @panel.pixel(cell.x, cell.y)?.position else -1, drawn)
  }

  @step()
  @compare_reports()
  agree("what's pending once it's settled", @panel.report().all().pending, 0)
}
