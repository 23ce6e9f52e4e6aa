# epaper
A Stet package that simulates the electronic paper of a pocket console, to show how a game would look on it and what energy it would take. The game draws whenever it likes, and the ink follows as fast as it can.

Add it with `stet add PATH_TO_THIS_FOLDER watch/epaper`. This example saves a picture, so the limits in your package.stet also need `may edit smear.pgm`.

```stet
import io
import watch/epaper { Panel, Picture }

fn main() {
  var panel = Panel.new(128, 128)
  ball = Picture.parse(" ## \n#++#\n#++#\n ## ")  // # + - . are black, dark, light and white.
  for x in 0..100 {
    panel.fill(panel.bounds(), :white)
    panel.draw(ball, x, 60)
    panel.advance(3)  // Three ticks pass between moves.
  }

  io.save("smear.pgm", panel.frame().pgm())
  Console.print("{panel.totals.ghosts()} ghosts")
  Console.print("clean after {panel.settle()} more ticks")
  Console.print("{panel.energy().millijoules().to_fixed(2)} mJ")
}
```

| Call | What it does |
|-|-|
| `Panel.new(width, height, ink, cleaning)` | Makes a white panel. The last two are optional, and are described below. |
| `Picture.parse(text)`, `Picture.new(width, height, shade_at)`, `Picture.from_grays(width, height, bytes)` | Make a sprite or a whole screen. |
| `fill(rect, shade)`, `draw(picture, x, y)` | Ask for new shades. A later request replaces one that's still waiting. |
| `step()`, `advance(ticks)`, `settle()` | Let one tick pass, or many, or as many as it takes until `is_settled()`. |
| `frame()` | Returns a gray for each pixel, with moving ink and ghosts. |
| `totals` | Counts pulses, time awake, merged requests, ghosts and more (totals.stet). |
| `energy(prices)` | Returns exact picojoules by their cause. The prices are optional (energy.stet). |
| `pixel(x, y)`, `region_ghosts(x, y)` | Show one pixel's state, and the ghosts in its region. |

**All the default figures are invented.** Put measured ones in `Ink` and `Prices` before you trust a total.

## The ink
In each tick, a pixel gets a pulse toward white (`+`), one toward black (`-`), or a rest (`0`). Its *imbalance* is the sum of its pulses. There are four shades, `Ink.ticks_per_shade` pulses apart (3 by default).

- A **quick sequence** goes straight to the new shade, presses once more if that's black or white, and rests. So white to light is `---0`, and back is `++++0`. It leaves one *ghost* on the pixel, and presses that don't cancel out build up imbalance.
- A **cleaning sequence** flashes black and then white, lands on the shade, and rests. It wipes the pixel's ghosts, and holds a flash for long enough to pay back the presses. A pixel runs one in place of any quick sequence that would pass `Ink.imbalance_limit` (24).
- A **region** of 16 by 16 pixels is cleaned as a whole when it has more ghosts than `Cleaning.play_tolerance` (768), or more than `quiet_tolerance` (0) once no shade has begun to change for `quiet_ticks` (100). The most ghosted go first, `regions_at_once` (4) at a time.

## The demo
    stet build demo/main.stet -o tmp/demo && tmp/demo tmp/sheet.pgm

It plays four games for a minute each at 50 ticks a second, lets them settle, and saves a sheet of their frames. `cleaning` is cleaning's share of the pulses.

    game     moves/s    energy     awake  cleaning    merged    ghosts
    tiles        0.5   20.1 mJ       21%       58%         0    54,733
    snake        3.3   78.4 mJ       78%       59%         0    21,784
    pong        25.0   75.1 mJ       97%       41%     2,581   108,300
    runner      10.0   86.7 mJ       97%       59%     1,917   377,131

## Speed
A pixel has 22 state bits (up to 24 with an imbalance limit over 31), each in its own bitplane. Two regions side by side make a *block*, whose part of a plane is one 512-bit vector. A step only visits the blocks that aren't settled, and repaints those that changed in a frame that the panel keeps. So in an optimized build, `frame()` costs nothing unless you keep or change its result, and then it's one copy. `advance` and `settle` only paint their last frame.

The power study plays four games for 20 minutes each on a 240 by 240 panel, once for their totals and once with a frame after every step. It takes 0.9 s and 0.7 MB, or 1.8 s without AVX-512. It reads one gray of each frame, and keeping each would add about 0.45 s.

    stet build bench/study/main.stet -o tmp/study && tmp/study

These times are for one core with AVX-512. With only AVX2, drawing and stepping take about twice as long.

| Panel | 256 by 256 | 4,096 by 4,096 |
|-|-:|-:|
| Step, with everything settled | 3 ns | 3 ns |
| Fill and step one region | 90 ns | 130 ns |
| Draw a screen of noise, and step | 12 µs | 7 ms |
| Read a frame | 2 ns | 2 ns |
| Keep a frame | 1.8 µs | 1.5 ms |

    stet build bench/main.stet -o tmp/bench && tmp/bench 256

## What's proved, and what's tested
These are **proved of the plain, one-pixel statement of the ink** (pixel.stet and proved.stet), for every ink that a panel accepts and any order of drawing, cleaning and ticks:
- No request changes a running sequence, which only ends at rest, on its shade.
- The imbalance never passes the limit.
- Left alone, the pixel settles on the shade that was drawn last.
- A pixel that's chosen for cleaning comes out with no ghosts, and with its presses paid back.

**The panel runs bitplane code instead, and it's only tested that the two agree.** They're compared from every state that a pixel can reach with the default ink, and from every ghost-free one at each speed, with the tightest limit and the widest.

There's one way to work out a pixel's gray with AVX-512 and another without, and **both are proved to give the gray that the plain formula does** for a position and a count of ghosts (gray.stet). Getting those numbers out of the planes, and the grays into the frame, is only tested.

The rest is only tested too, mostly by random games against a slow model (model/): merging and clipping, the order of cleaning, that a whole panel settles, frames, totals and energy. Working out the parts of the energy is proved not to overflow. One script checks that settled regions take no time, and another that optimized builds give the power study's known answers. The ranges of sizes and options are checked at run time.
