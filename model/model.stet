// A slow and obvious panel. It has no phases, bitplanes, work list or ranking, and calls none of
// the package's code. A pixel is given its whole sequence as a list, which it plays to the end.
import epaper { Cleaning, Ink, Shade, Totals }
import ./updates { Report }

pub data Cell {
  x: Int,
  y: Int,
  region: Int,
  position: Int,
  wanted: Shade = :white,
  goal: Shade = :white,
  imbalance: Int = 0,
  ghosts: Int = 0,
  voltages: List<Int> = [],
  is_cleaning: Bool = false,
  is_due: Bool = false,
}

// A measured cell, with the shade that it last wanted, and the tick of its pending update.
pub data Measured { at: Int, shade: Shade, pending_since: Int? = none }

pub data Model {
  ink: Ink,
  // The limit that it was made with.
  rating: Int,
  cleaning: Cleaning,
  cells: List<Cell>,
  being_cleaned: List<Int> = [],
  // The tick in which each region was last chosen, if it ever was.
  last_turns: Map<Int, Int> = Map(),
  quiet_from: Int = 0,
  was_awake: Bool = false,
  totals: Totals = Totals {},
  measured: List<Measured> = [],
  // The updates that are shown or missed.
  decided: Report = Report {},
}

pub fn Model.new(width: Int, height: Int, ink: Ink, cleaning: Cleaning) -> Model {
  cells = List.filled_by(width * height, at => {
    (x, y) = (at % width, at / width)
    Cell { x, y, region: y / 16 * width.ceil_div(16) + x / 16, position: 3 * ink.ticks_per_shade }
  })

  Model { ink, rating: ink.imbalance_limit, cleaning, cells }
}

pub type Answer = taken | too_tight | above_rating | too_much_charge

pub fn Model.set_imbalance_limit(edit self, limit: Int) -> Answer {
  if limit < 3 * @ink.ticks_per_shade { return :too_tight }
  if limit > @rating { return :above_rating }
  if limit < @worst_imbalance_ahead() { return :too_much_charge }
  @ink.imbalance_limit = limit
  :taken
}

// The furthest that any imbalance goes if each cell finishes its sequence, and is then cleaned.
pub fn Model.worst_imbalance_ahead(self) -> Int {
  var worst = 0, unused = Totals {}
  for cell in @cells {
    var future = Cell { ..cell, is_due: false }
    worst = max(worst, future.finish(@ink, edit unused))
    future.is_due = true
    future.start(@ink, edit unused)
    worst = max(worst, future.finish(@ink, edit unused))
  }

  worst
}

pub fn Model.draw(edit self, shade_at: fn(Int, Int) -> Shade?) {
  for edit cell in @cells {
    shade = shade_at(cell.x, cell.y) else continue
    if shade != cell.wanted and cell.wanted != cell.goal { @totals.merged_requests += 1 }
    cell.wanted = shade
  }
}

pub fn Model.measure(edit self, is_inside: fn(Int, Int) -> Bool) {
  (@measured, @decided) = ([], Report {})
  for at, cell in @cells {
    if is_inside(cell.x, cell.y) { @measured.push(Measured { at, shade: cell.wanted }) }
  }
}

pub fn Model.report(self) -> Report {
  var report = @decided
  for pixel in @measured {
    if pixel.pending_since is not none { report.fates.increment((pixel.shade, :pending)) }
  }

  report
}

pub fn Model.ghosts_by_region(self) -> List<Int> {
  var ghosts = List.filled(@cells[@cells.size - 1].region + 1, 0)
  for cell in @cells { ghosts[cell.region] += cell.ghosts }
  ghosts
}

pub fn Model.grays(self) -> List<u8> {
  @cells.map(cell => {
    clean = 255 * cell.position / (3 * @ink.ticks_per_shade)
    u8(clean + ((128 - clean) * cell.ghosts).floor_div(32))
  })
}

pub fn Model.is_settled(self) -> Bool {
  tolerance = min(@cleaning.play_tolerance, @cleaning.quiet_tolerance)
  @ghosts_by_region().all(ghosts => ghosts <= tolerance)
    and @cells.all(cell => cell.voltages.is_empty() and not cell.has_request())
}

pub fn Model.step(edit self) {
  @choose_regions()
  @totals.ticks += 1
  @find_updates()

  var busy = Set<Int>()
  for edit cell in @cells {
    if cell.voltages.is_empty() and cell.has_request() {
      if cell.wanted != cell.goal {
        @totals.shade_changes += 1
        @quiet_from = @totals.ticks + @cleaning.quiet_ticks
      }

      cell.start(@ink, edit @totals)
    }

    if cell.voltages.is_empty() { continue }
    busy.add(cell.region)
    cell.play(@ink, edit @totals)
  }

  finished =
    @being_cleaned.filter(region => not @cells.any(it => it.region == region and it.is_due))
  @being_cleaned.retain(region => not finished.has(region))
  @totals.regions_cleaned += finished.size
  @totals.region_steps += busy.size
  @totals.awake_ticks += Int(busy.size > 0)
  @totals.wakeups += Int(busy.size > 0 and not @was_awake)
  @was_awake = busy.size > 0
  @show_updates()
}

fn Model.find_updates(edit self) {
  for edit pixel in @measured {
    wanted = @cells[pixel.at].wanted
    if wanted == pixel.shade { continue }
    if pixel.pending_since is not none { @decided.fates.increment((pixel.shade, :missed)) }
    (pixel.shade, pixel.pending_since) = (wanted, some(@totals.ticks))
  }
}

fn Model.show_updates(edit self) {
  for edit pixel in @measured {
    since = pixel.pending_since else continue
    if not @cells[pixel.at].stays_at(pixel.shade, @ink) { continue }
    @decided.fates.increment((pixel.shade, :shown(@totals.ticks - since + 1)))
    pixel.pending_since = none
  }
}

fn Model.choose_regions(edit self) {
  ghosts = @ghosts_by_region()
  is_quiet = @totals.ticks >= @quiet_from

  // The sort is stable, so the regions that still tie stay in reading order.
  order = List.filled_by(ghosts.size, at => at).sorted_by(at => {
    (-ghosts[at], @last_turns.has(at), @last_turns.get(at) else 0)
  })

  for region in order {
    if @being_cleaned.has(region) or @being_cleaned.size == @cleaning.regions_at_once { continue }
    count = ghosts[region]
    if count > @cleaning.play_tolerance or (is_quiet and count > @cleaning.quiet_tolerance) {
      @being_cleaned.push(region)
      @last_turns[region] = @totals.ticks
      for edit cell in @cells {
        if cell.region == region { cell.is_due = true }
      }
    }
  }
}

fn Cell.has_request(self) -> Bool { @wanted != @goal or @is_due }

// Whether the ink lies at a shade, and none of the voltages that are left will move it.
fn Cell.stays_at(self, shade: Shade, ink: Ink) -> Bool {
  @position == Int(shade) * ink.ticks_per_shade
    and @voltages.all(
      voltage => (@position + voltage).clamp(0, 3 * ink.ticks_per_shade) == @position
    )
}

fn pulses(count: Int) -> List<Int> { List.filled(count.abs(), count.sign()) }

fn Cell.start(edit self, ink: Ink, edit totals: Totals) {
  (span, target) = (3 * ink.ticks_per_shade, Int(@wanted) * ink.ticks_per_shade)
  quick = pulses(target - @position + Int(@wanted == :white) - Int(@wanted == :black))
  @goal = @wanted
  @is_cleaning = @is_due or (@imbalance + quick.sum()).abs() > ink.imbalance_limit
  if @is_cleaning {
    // The second flash ends at the white wall, with no imbalance.
    down = max(@position, @imbalance + span)
    @voltages = pulses(-down) + pulses(down - @imbalance) + pulses(target - span)
  } else {
    @voltages = quick
    if @ghosts < 15 {
      @ghosts += 1
      totals.ghosts_made += 1
    } else {
      totals.excess_ghosts += 1
    }
  }

  @voltages.push(0)
}

fn Cell.play(edit self, ink: Ink, edit totals: Totals) {
  if @is_cleaning and not @voltages.has(1) { totals.ghosts_wiped += replace(edit @ghosts, 0) }
  voltage = @voltages.remove(0)
  @imbalance += voltage
  @position = (@position + voltage).clamp(0, 3 * ink.ticks_per_shade)
  if @is_cleaning {
    totals.cleaning_pulses += voltage.abs()
    if @voltages.is_empty() { @is_due = false }
  } else {
    totals.drawing_pulses += voltage.abs()
  }
}

// Plays the voltages that are left, and returns the furthest that the imbalance is or goes.
fn Cell.finish(edit self, ink: Ink, edit totals: Totals) -> Int {
  var worst = @imbalance.abs()
  while not @voltages.is_empty() {
    @play(ink, edit totals)
    worst = max(worst, @imbalance.abs())
  }

  worst
}
