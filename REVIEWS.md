# Reviews

## 2027-01-08, of 2004557
**No bug found.**

Tried, from a new project that added the package:
- 1,706 random games against a second model, in Python, on builds with AVX-512, without it, and for development. Frames, totals, energy, reports, refusals and `settle`'s count all agreed. The games had limits set at and just under the tightest that can be taken, tolerances at their edges, waits that end on the tick of quiet, `quiet_ticks` and prices of 2^56, drawing at both ends of Int, empty and ragged pictures, and panels that were copied and gone back to.
- `Picture.parse` on blank lines, CR LF, a lone CR, tabs, a byte order mark and letters that aren't ASCII.
- Times with `regions_at_once` from 1 to the largest Int, with the limit changed at every tick, and for pictures of 20 million by 1 and the reverse. None was out of proportion.
- The largest panel, 65,535 square, filled and settled in 23 s. Every gray and the counts of pulses and ghosts were right.
- The demo, which prints README.md's figures.

README.md said that `advance` and `settle` are proved not to sleep through work. That's only tested: in a copy that waits twice as long for the quiet cleaning, all 504 claims are still proved, and two tests in tests/cleaning.tests fail. The program itself waits rightly.

### For the owner to decide
README.md or NOTES.md gives each of these, so none is a bug, but each could hurt a user.
1. **Should a game's charge stop the face from getting its limit?** Make a pixel with a limit of 127, and blink it 25 times. Setting 24 then fails with `TooMuchCharge`, which the ticket doesn't name, and the limit stays 127. The caller has to clean first, which in README.md's example takes 1,904 ticks, or 38 s. This is the open question in NOTES.md.
2. **Should a watch face that ticks ever be cleaned?** With the default options, a pixel that turns black or white every 50 ticks keeps the whole panel from being quiet. After an hour of that on a 64 by 16 panel, no region had been cleaned. That pixel's white was 195 and not 255, and a still region kept its 768 ghosts. So the energy of such a face includes no cleaning, unless its `play_tolerance` or `quiet_ticks` is lowered.
3. **Should a region that an edge cuts wait for ever?** Fill a 240 by 232 panel black and white in turn, every 11 ticks. In 55,000 ticks there were 9,992 cleanings, but the bottom left region was never chosen, though each of its pixels had all 15 ghosts.
4. **Should `settle` leave an update pending?** Measure one pixel, with a `quiet_tolerance` of 3,840. Ask for black, advance by 10, ask for white, step, ask for black and settle. The report has white as pending and not missed, until another tick passes. `delay_for` leaves the pending out, so a game that ends this way is judged without that miss.

## 2027-01-08, of 819f5c8
**No bug found.**

Tried what the review above didn't, from a new project that added the package:
- 60 random games on large, busy panels, such as 848 by 734 or about 65,500 long either way, and 30 games of 345,000 to 568,000 ticks on small ones. They had scattered requests that were taken back, measured rectangles, and limits and tolerances that changed. Frames, totals, regions' ghosts, reports, refusals and `settle`'s count all agreed with a new model in C, with AVX-512 and without.
- Six of those games on builds for Wasm, for JavaScript and with `--min`, and four on a release. All agreed. Builds for a Mac and for Windows need tools that weren't installed, and the one for ARM was built but not run.
- Frames and reports that are held while their panel is stepped or replaced: as arguments, in loops and closures, and with panels in lists, maps, `Frozen` and tasks. None changed. A frame that's only read before its panel changes took no copy, even through a caller's own functions.
- 8,820 parsed pictures of known shades, at each offset within a band and over the panel's edges.
- Turns and energy in the last 1,000 ticks before 2^63. They're right, and the tick that would reach it panics, as NOTES.md says.
- Long waits, with the slowest ink at a full charge. The longest delay was 202, and a report holds 255.
- The demo's sheet, saved through a link, to a folder, to a pipe and under a name that isn't UTF-8. The study and the benchmarks meet README.md's times, and `stet add` and `stet prove deps` do as it says.

### For the owner to decide
README.md gives the rule behind each of these, so neither is a bug, but each could mislead someone who's judging a game.
1. **Should a report show that a still sprite flashes?** On a 16 by 16 panel, measure the 4 by 4 square at its top left, make that black and settle. Then turn the panel's right half black and white in turn, every 25 ticks, for 3,000 ticks. The region's cleanings take the square off black for 289 of those ticks, or 1,530 with a `play_tolerance` of 0, and each takes it all the way to white. Either way the report has 16 of 16 shown within 9 ticks, since cleaning makes no update.
2. **Should a game's verdict depend so much on where its sprite is?** Measure a 64 by 64 panel, and turn a 12 by 12 square black and white in turn, every 12 ticks, for 3,000 ticks. With its corner at 16, 16 it lies in one region: 75% of its black updates show, and `delay_for(90)` is none. At 24, 24 it lies in four: 97% show, 90% within 9 ticks, and it takes 90.8 mJ in place of 82.6. README.md's "Judging a game" doesn't warn of this.
