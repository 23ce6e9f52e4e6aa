# Reviews

## 2027-01-08, of 2004557
**No bug found.**

Tried, from a new project that added the package:
- 1,706 random games against a second model, in Python, on builds with AVX-512, without it, and for development. Frames, totals, energy, reports, refusals and `settle`'s count all agreed. The games had limits set at and just under the tightest that can be taken, tolerances at their edges, waits that end on the tick of quiet, `quiet_ticks` and prices of 2^56, drawing at both ends of Int, empty and ragged pictures, and panels that were copied and gone back to.
- `Picture.parse` on blank lines, CR LF, a lone CR, tabs, a byte order mark and letters that aren't ASCII.
- Times with `regions_at_once` from 1 to the largest Int, with the limit changed at every tick, and for pictures of 20 million by 1 and the reverse. None was out of proportion.
- The largest panel, 65,535 square, filled and settled in 23 s. Every gray and the counts of pulses and ghosts were right.
- The demo, which prints README.md's figures.

README.md said that `advance` and `settle` are proved not to sleep through work. That's only tested: in a copy that waits twice as long for the quiet cleaning, all 504 claims are still proved, and two tests in tests/cleaning.tests fail. The program itself waits rightly.

### For the owner to decide
README.md or NOTES.md gives each of these, so none is a bug, but each could hurt a user.
1. **Should a game's charge stop the face from getting its limit?** Make a pixel with a limit of 127, and blink it 25 times. Setting 24 then fails with `TooMuchCharge`, which the ticket doesn't name, and the limit stays 127. The caller has to clean first, which in README.md's example takes 1,904 ticks, or 38 s. This is the open question in NOTES.md.
2. **Should a watch face that ticks ever be cleaned?** With the default options, a pixel that turns black or white every 50 ticks keeps the whole panel from being quiet. After an hour of that on a 64 by 16 panel, no region had been cleaned. That pixel's white was 195 and not 255, and a still region kept its 768 ghosts. So the energy of such a face includes no cleaning, unless its `play_tolerance` or `quiet_ticks` is lowered.
3. **Should a region that an edge cuts wait for ever?** Fill a 240 by 232 panel black and white in turn, every 11 ticks. In 55,000 ticks there were 9,992 cleanings, but the bottom left region was never chosen, though each of its pixels had all 15 ghosts.
4. **Should `settle` leave an update pending?** Measure one pixel, with a `quiet_tolerance` of 3,840. Ask for black, advance by 10, ask for white, step, ask for black and settle. The report has white as pending and not missed, until another tick passes. `delay_for` leaves the pending out, so a game that ends this way is judged without that miss.
