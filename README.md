# epaper
This Stet package simulates the electronic paper of a pocket console, so that you can find out which little games could work on one. Your game draws whenever it likes, and the simulated ink follows as fast as it can. You can then see how the game would look, what energy it would cost, and whether its sprites would show before they move on.

Time passes in *ticks*, and only when you let it. The ink takes several ticks to change its shade, and each change leaves a faint *ghost* behind. The panel gets rid of those by *cleaning*, which flashes the pixels and costs energy too.

**All the default figures are invented.** Put measured ones in `Ink` and `Prices` before you trust a total.

Add the package to your project with `stet add PATH_TO_THIS_FOLDER watch/epaper`. If you're going to change the package itself, [AGENTS.md](AGENTS.md) has a map of its code.

## What does a game cost?
Make a panel, draw each move and let some ticks pass. At the end, let the panel *settle*, so that it finishes its drawing and cleaning, and read its energy. This example also saves a picture, so the limits in your package.stet need `may edit smear.pgm`.

```stet
import io
import watch/epaper { Panel, Picture }

fn main() {
  var panel = Panel.new(128, 128)
  ball = Picture.parse(" ## \n#++#\n#++#\n ## ")  // # + - . are black, dark, light and white.
  for x in 0..100 {
    panel.fill(panel.bounds(), :white)
    panel.draw(ball, x, 60)
    panel.advance(3)  // Three ticks pass between moves.
  }

  io.save("smear.pgm", panel.frame().pgm())
  Console.print("{panel.totals.ghosts()} ghosts")
  Console.print("clean after {panel.settle()} more ticks")
  Console.print("{panel.energy().millijoules().to_fixed(2)} mJ")
}
```

```text
804 ghosts
clean after 145 more ticks
7.51 mJ
```

So the ball's trip cost 7.51 millijoules, with the cleaning that came after it. The picture in smear.pgm shows the trail that it left before then.

| Call | What it does |
|-|-|
| `Panel.new(width, height, ink, cleaning)` | Makes a white panel. You can leave out the last two, which are described under [Options](#options). |
| `Picture.parse(text)`, `Picture.new(width, height, shade_at)`, `Picture.from_grays(width, height, bytes)` | Make a sprite or a whole screen. |
| `fill(rect, shade)`, `draw(picture, x, y)` | Ask for new shades. A later request replaces one that hasn't started, and whatever is off the panel is left out. |
| `step()`, `advance(ticks)`, `settle()` | Let one tick pass, or many, or as many as it takes until `is_settled()`. |
| `frame()` | Returns a gray for each pixel, with moving ink and ghosts. |
| `totals` | Counts pulses, time awake, merged requests, ghosts and more (totals.stet). |
| `energy(prices)` | Returns the exact picojoules that went on `drawing`, `cleaning`, `addressing`, the `supply` and `sleep`. You can leave out the prices. |
| `measure(rect)`, `report()` | Start measuring a rectangle, and read how many of its updates have shown, and how late. |
| `set_imbalance_limit(limit)`, `set_play_tolerance(tolerance)` | Change these two options as it runs. `imbalance_limit()` and `play_tolerance()` read them. |
| `pixel(x, y)`, `region_ghosts(x, y)` | Show one pixel's state, and the ghosts in its region. |

**A watch face that keeps changing may never be cleaned.** If it changes more often than `quiet_ticks`, the panel is never quiet, so its ghosts can stay and its energy may include no cleaning. To have it cleaned, lower `quiet_ticks` or `play_tolerance`.

## Does it show?
A cheap game is no good if its sprites have moved on before the ink arrives. To find out, call `measure` before you play, and read the `report` afterward. This example finds how fast a ball can go.

```stet
import watch/epaper { Panel, Rect }

fn main() {
  for ticks_per_move in [1, 2, 3] {
    var panel = Panel.new(128, 128)
    panel.measure(panel.bounds())
    for x in 0..100 {
      panel.fill(panel.bounds(), :white)
      panel.fill(Rect { x, y: 60, width: 4, height: 4 }, :black)
      panel.advance(ticks_per_move)
    }

    _ = panel.settle()
    black = panel.report().of(:black)
    verdict = black.delay_for(90).map(delay => "90% within {delay} ticks") else "too fast"
    Console.print("{ticks_per_move}: {black.shown} of {black.count} shown, {verdict}")
  }
}
```

```text
1: 16 of 412 shown, too fast
2: 16 of 412 shown, too fast
3: 404 of 412 shown, 90% within 9 ticks
```

So this ball needs three ticks for each move.

A measured pixel has an **update** when a tick begins with another shade wanted than the tick before did, or for the first tick, than when measuring started. So redrawing the same picture makes no update. An update is **pending** until it's either shown or missed:
- It's **shown** once the ink lies at that shade and won't move again in its sequence. Its **delay** counts the ticks from its own to the one that showed it, including both, so it covers any wait for an earlier sequence or a cleaning.
- It's **missed** if the pixel has another update first.

Judge by the shade of your sprite, with `report.of(shade)`. `report.all()` has the four shades together, but erasing nearly always shows, and can hide a sprite that never does. Steady parts of a scene can hide it too, so measure just where the sprite goes. In the demo, 40% of pong's black updates show, but only 15% of those between its paddles. Both calls return `Updates`:

| | What it gives |
|-|-|
| `count`, `shown`, `missed`, `pending` | How many there have been, and what has become of them. |
| `shown_with(delay)` | How many were shown with just that delay. |
| `longest_delay()` | The longest delay, or none if none was shown. |
| `delay_for(percent)` | The least delay within which that share of the shown and the missed was shown, for a percent from 1 to 100. None means that too few were shown, or that none is shown or missed yet. |

A new panel measures nothing. `measure` clips its rectangle to the panel and throws away the old report, and an empty rectangle stops measuring. After that only ticks change the report, and one that you've kept stays as it was.

Keep three things in mind when you read a report:
- **Try your sprite in several places,** since the verdict can depend on where it lies among the regions that the panel is cleaned by. One blinking square has 75% of its black updates shown when it's inside one region, and 97% when it's spread over four.
- **A report doesn't count a still sprite's flashes** while its region is cleaned, since cleaning makes no update. Look at the frames to see them, and raise `play_tolerance` to have fewer.
- **Step once more after `settle` if your last drawing took a request back.** That can settle the panel with no tick passing, which leaves an update pending, and `delay_for` leaves pending updates out.

## How the ink works
There are four shades: black, dark, light and white. In each tick, a pixel gets a pulse toward white (`+`), a pulse toward black (`-`) or a rest (`0`). The sum of all its pulses is its *imbalance*, which has to stay within a limit. A pixel gets its pulses in *sequences*, and always finishes one before it starts another.

- A **quick sequence** goes straight to the new shade, presses once more if that's black or white, and rests. With the default ink, white to light is `---0`, and back is `++++0`. Presses that don't cancel out build up as *charge*, which adds to the imbalance.
- Each quick sequence leaves one **ghost** on its pixel, which is counted in `ghosts_made`. If the pixel has 15 already, the ghost is counted in `excess_ghosts` instead, and changes nothing else.
- A **cleaning sequence** flashes black and then white, lands on the shade, and rests. It wipes the pixel's ghosts, and holds a flash for long enough to pay back the charge. A pixel runs one in place of any quick sequence that would pass the limit.
- A **region** of 16 by 16 pixels is cleaned as a whole when it has more ghosts than a tolerance allows. The most ghosted regions go first.
- Equally ghosted regions take **turns**. One that has never been chosen goes first, and then the one that was last chosen longest ago. Those that still tie, such as two that were chosen in the same tick, go in reading order.

Regions are ranked by their count of ghosts, and a tolerance doesn't shrink for a small one, so one of 51 pixels or fewer never passes the default `play_tolerance`. **A region that an edge cuts can wait for as long as the game goes on,** and so can one that's partly still, if fuller ones keep coming. Let the game pause so that it's cleaned, or raise `regions_at_once`, or make the panel's sides multiples of 16 so that no region is cut.

## Options
| Option | Range | Default | What it means |
|-|-|-:|-|
| `width`, `height` | 1 to 65,535 | | This is the panel's size in pixels. |
| `Ink.ticks_per_shade` | 1 to 5 | 3 | It takes this many pulses to go from one shade to the next. |
| `Ink.imbalance_limit` | 3 to 127 | 24 | No pixel's imbalance passes this, either way. |
| `Cleaning.play_tolerance` | 0 to 3,840 | 768 | A region with more ghosts than this is cleaned even while the game is drawing. |
| `Cleaning.quiet_tolerance` | 0 to 3,840 | 0 | A region with more ghosts than this is cleaned once the panel is quiet. |
| `Cleaning.quiet_ticks` | 0 to 2^56 | 100 | The panel is quiet once no shade has begun to change for this many ticks. |
| `Cleaning.regions_at_once` | 1 or more | 4 | This many regions can be cleaned at a time. |
| `Prices.pulse` | 0 to 2^56 | 2,000 | One pixel's pulse costs this many picojoules. |
| `Prices.region_step` | 0 to 2^56 | 150,000 | Each region that isn't settled costs this in each tick. |
| `Prices.awake_tick` | 0 to 2^56 | 20,000,000 | A tick with the high-voltage supply on costs this. |
| `Prices.wakeup` | 0 to 2^56 | 150,000,000 | Switching the supply on costs this. |
| `Prices.sleeping_tick` | 0 to 2^56 | 20,000 | A tick with the supply off costs this. |

A number outside its range panics. A limit that's in its range fails with `LimitTooTight` if it's under three times `ticks_per_shade`, since no pixel could then turn black. A tolerance of 3,840, or `max_region_ghosts`, turns that kind of cleaning off. The default prices are for a panel that has 50 ticks a second.

### Changing options on a running panel
A watch's face wants a tight limit and a low tolerance, to stay crisp. A game wants both high, so that it doesn't flash. You can change those two as the panel runs, and the other options of its ink and cleaning are fixed.

```stet
import watch/epaper { Ink, Panel, Rect, max_region_ghosts }

fn main() {
  // The limit that it's made with is the ink's rating, and the most that can be set.
  var panel = Panel.new(128, 128, Ink { imbalance_limit: 127 })
  show_face(edit panel)
  play_game(edit panel)
  panel.set_imbalance_limit(24) catch refusal { Console.print("refused: {refusal}") }
  show_face(edit panel)
}

fn show_face(edit panel: Panel) {
  panel.fill(panel.bounds(), :white)
  panel.fill(Rect { x: 62, y: 20, width: 4, height: 44 }, :black)
  panel.set_play_tolerance(0)
  ticks = panel.settle()  // This cleans away every ghost, and the charge that came with it.
  panel.set_imbalance_limit(24)
  panel.set_play_tolerance(256)
  Console.print("face: clean after {ticks} ticks, with a limit of {panel.imbalance_limit()}")
}

fn play_game(edit panel: Panel) {
  panel.set_imbalance_limit(127)
  panel.set_play_tolerance(max_region_ghosts)
  earlier = panel.totals.cleaning_pulses
  for move in 0..200 {
    panel.fill(panel.bounds(), if move % 2 == 0 { :light } else { :white })
    panel.advance(5)
  }

  Console.print("game: {panel.totals.cleaning_pulses - earlier} cleaning pulses")
}
```

```text
face: clean after 51 ticks, with a limit of 24
game: 0 cleaning pulses
refused: a pixel has too much charge for this imbalance_limit until it's cleaned
face: clean after 1904 ticks, with a limit of 24
```

A new value applies from the next tick, and a sequence or a region's cleaning that has begun goes on as it would have. `is_settled()` follows the tolerance at once. Setting takes no tick, and leaves the pixels, the totals, the report, the turns and the wait for quiet as they were.

A limit can be refused, and then nothing changes:

| Failure | Why |
|-|-|
| `LimitTooTight { least }` | It's too tight for a new panel too. |
| `LimitAboveRating { rating }` | It's above the one that the panel was made with. |
| `TooMuchCharge` | Some pixel is past it, or would pass it in its running sequence or in the black flash of its next cleaning. |

**Too much charge refuses a limit, so clean before you tighten it,** as `show_face` does. No pixel has too much once the panel has settled with a tolerance of 0, and none ever has too much for a wider limit.

## The demo
The demo plays four games for a minute each at 50 ticks a second, lets them settle, and saves a sheet of their frames.

    stet build demo/main.stet -o tmp/demo && tmp/demo tmp/sheet.pgm

In the table that it prints, `cleaning` is cleaning's share of the pulses, and `ghosts` is `ghosts_made`. The whole panel is measured, so `black` is the share of the black updates that were shown, and `90% in` is the delay for 90% of all the updates.

    game     moves/s    energy     awake  cleaning    merged    ghosts     black    90% in
    tiles        0.5   20.1 mJ       21%       58%         0    54,733      100%         6
    snake        3.3   78.4 mJ       78%       59%         0    21,784      100%         9
    pong        25.0   75.1 mJ       97%       41%     2,581   108,300       40%      none
    runner      10.0   86.7 mJ       97%       59%     1,922   377,128       96%        12

## What's proved, and what's only tested
You can rely on these five things, which are **proved** for every size and option that a panel accepts, and for any order of calls:
- **A pixel finishes its sequence.** No request and no new limit changes a running sequence, which only ends at rest, on its shade.
- **The imbalance never passes the limit** that's in force, which is never above the one that the panel was made with.
- **The ink catches up.** `settle` ends, with every pixel on the shade that was last asked of it, and no region over either tolerance.
- **The most ghosted regions are cleaned first.** `step` never chooses one while a worse one is left waiting.
- **The counts are exact.** `step` counts every pulse, every ghost and every measured update once, and adds nothing to the energy totals for a settled region.

**What's proved of `step` is only tested of `advance` and `settle`.** Turning the totals into energy is only tested too, and so is everything about speed.

### The proofs in full
The claims are in epaper.stet and proved.stet. They're about the panel itself, whether or not it's measured, and they also say the following.
- **Every pixel follows the ink's rules.** `step` does to each just what pixel.stet says for one. `fill` and `draw` only change which shade is wanted, in just the pixels that they cover.
- **Regions are chosen in order.** Of the regions that are over the tolerance and not yet being cleaned, `step` chooses the worst, until none is left or `regions_at_once` are being cleaned. Equally ghosted ones take turns as described above, however long the panel has run. The quiet tolerance applies just when no shade has begun to change for `quiet_ticks`. Each pixel of a chosen region comes out with no ghosts, and with its presses paid back.
- **What's settled is skipped.** A tick doesn't step a settled block (two regions side by side), or mark it to be repainted. Measuring skips every block that has no new or pending update.
- **A settled region adds nothing to the energy totals.** `step` counts a region, a tick awake or a wakeup just when some pixel has work to do.
- **Every pulse and every ghost is counted once.** `step` adds to the totals just the pulses, shade changes and ghosts that its pixels had. Each quick sequence is counted as it starts, in `excess_ghosts` if its pixel has 15 ghosts, and otherwise in `ghosts_made`.
- **Every update is counted once.** `measure` starts an empty report on just the pixels that its rectangle covers, and changes nothing else. Drawing leaves the report as it is. `step` adds just the updates that those pixels made, missed and showed, each under its shade and with its exact delay. An update counts as shown just when the ink lies at its shade for the rest of the sequence. The count is always the shown, the missed and the pending together.
- **No update is pending after a tick that leaves the panel settled.** This is proved of `advance` and `settle` too.
- **A report's answers follow from its counts.** That covers `of`, `all`, `shown_with`, `longest_delay` and `delay_for`.
- **Setting the limit or the tolerance changes nothing else,** and a refused limit changes nothing at all. `step` and `is_settled` go by the values in force.
- **A limit is refused just for the three reasons above.** A pixel that has too much charge for a limit really would pass it if it were cleaned next. A pixel with no ghosts never has too much.
- **The frame is up to date** after every call. Each gray is the one that the formula in gray.stet gives for its pixel, with AVX-512 or without.
- **`Picture.from_grays` gives each pixel its gray's shade,** and only fails if the number of grays is wrong (picture.stet).
- **Making, drawing on, measuring or stepping a panel can't panic,** and nor can setting an option within its range, unless memory runs out, or a total or a report's count reaches 2^63.

### What's only tested
These are tested, mostly by playing random games on a panel and on a slow model of one (model/):
- That pixel.stet gives the voltages that are described above, and gray.stet the right grays.
- That `Picture.new` and `Picture.parse` store the right shades. `draw` is proved to draw whichever a picture has stored.
- That `advance` and `settle` give the same panel, totals and report as so many steps. They skip idle ticks in one go, and no proof says that they wake in time for a quiet panel's cleaning, or that `settle` returns the right number of ticks.
- That measuring changes no frame, total or energy.
- That a panel that's given a limit and a tolerance before its first tick runs just as one that was made with them.
- The totals of merged requests and of regions cleaned, and the pricing of totals as energy, in which excess ghosts are free. Each part of the energy is proved not to overflow.

The scripts in test/ check built programs:
- A small game is about as fast on a huge panel as on a tiny one, even after all of the huge one has worked and settled. In an optimized build, so is one that looks at every frame, or measures the whole panel. No proof is about time.
- Optimized builds, with AVX-512 and without, agree with the model on 1,200 random games, and give the power study's known answers, measured or not. The games have every speed of ink, limits up to 127, limits and tolerances that change, wide pictures, measured rectangles and regions that an edge cuts. On a machine without AVX-512, only the other version is run.
- A new project can add the package, and the three examples above print just what's shown.

The study's known answers and the demo's figures come from the slow model. `slow/on_the_model.sh` works them out again, in about a minute.

The ranges of sizes and options are **checked at run time**. A number outside its range panics, such as a panel's width of 0, a `Rect`'s of -1 or a percent of 101.

`stet add` reports 44 unproved guards and 2 loops, since it doesn't look at the claims. `stet prove deps` proves those, in about two minutes. The loops are `settle`'s and the one that counts a block's shown updates, and the only guards that can fail are overflows: of a total or a report's count, of the size of a picture that no memory could hold, or in a `Pixel`, `Totals` or `Energy` that you fill with enormous numbers yourself.

## Speed
A pixel has 22 state bits (up to 24 on a panel that's made with an imbalance limit over 31), each in its own bitplane. Two regions side by side make a *block*, whose part of a plane is one 512-bit vector. With its frame, a panel takes about 4 bytes a pixel. A step only visits the blocks that aren't settled, and repaints those that changed in a frame that the panel keeps. So in an optimized build, `frame()` costs nothing unless you keep or change its result, or it's your last use of the panel, and then it's one copy. `advance` and `settle` only paint their last frame.

The power study plays four games for 20 minutes each on a 240 by 240 panel, once for their totals and once with a frame after every step. It takes 0.9 s and 0.7 MB, or 1.8 s without AVX-512. It reads one gray of each frame, and keeping each would add about 0.45 s.

    stet build bench/study/main.stet -o tmp/study && tmp/study

These times are for one core with AVX-512. With only AVX2, drawing and stepping take about twice as long.

| Panel | 256 by 256 | 4,096 by 4,096 |
|-|-:|-:|
| Step, with everything settled | 3 ns | 3 ns |
| Fill and step one region | 90 ns | 130 ns |
| Draw a screen of noise, and step | 12 µs | 7 ms |
| Read a frame | 2 ns | 2 ns |
| Keep a frame | 1.8 µs | 1.5 ms |

    stet build bench/main.stet -o tmp/bench && tmp/bench 256

**Measuring** takes 11 more bits for each pixel of the blocks that the rectangle touches, and 8 KB for a report. With the whole panel measured, the power study takes about 1.8 times as long, with AVX-512 or without, and 0.15 MB more. Drawing and stepping noise is the worst that was timed, at about 3 times as long, and a settled step takes no longer. Starting takes 5 µs for 256 by 256 pixels, and 4 ms for 4,096 by 4,096. A panel that isn't measured only holds and tests one empty pointer.

    tmp/study --measure && tmp/bench 256 --measure

**Lowering the limit** reads every block's charge once, which takes 2 µs for 256 by 256 pixels, and 1.5 ms for 4,096 by 4,096. A pixel that has trapped more than the new limit would have let in takes about 20 ns more, so the worst case for those sizes is 2 ms and 0.3 s. Raising the limit and setting the tolerance look at no pixels.
