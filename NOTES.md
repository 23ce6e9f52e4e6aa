# Notes

## Open question
**Should a limit be refused when a pixel has too much charge for it?** The ticket on changing the limit only names two refusals. But setting a limit changes no pixel, so taking 24 while a pixel's imbalance is 100 would break rule 2 at once. So such a limit is refused too, just where rule 2 couldn't be kept. The other choice is to take it, and let each pixel be over it until it's next cleaned, which needs a weaker rule 2 and SPEC.md.

## Rules that must always hold
1. A pixel always finishes a voltage sequence before it starts another.
2. No pixel's electrical imbalance ever passes the limit that's in force, even in the middle of a sequence or just after the limit is set. That limit is never above the ink's rating, which is the one that the panel was made with.
3. Once drawing stops, every pixel reaches the shade that was last asked of it.
4. The most ghosted region is cleaned first, and no region goes ahead of an equally ghosted one whose last turn was earlier, or that has had none.
5. A settled region costs nothing to step. It adds no time and no energy, also beside a busy one, and whether or not it's measured.
6. The totals count every pulse of voltage and every ghost exactly once. So every quick sequence is counted exactly once, in `ghosts_made` or in `excess_ghosts`.
7. Every update of a measured pixel is counted exactly once, as shown, missed or pending, and none is pending after a tick that leaves the panel settled.
8. Measuring changes no frame, no total and no energy.
9. Setting the limit or the play tolerance changes no pixel, frame, total or report. Only later ticks differ.
10. A panel that's given a limit and a tolerance before its first tick runs just as one that was made with them.

## Other rules
- A pixel holds at most 15 ghosts. Each takes its gray a 32nd of the way to the middle gray.
- A ghost is counted as its quick sequence starts: in `excess_ghosts` if the pixel already has 15, and otherwise in `ghosts_made`. A cleaning sequence never adds to `excess_ghosts`, nor takes from it. It has no effect on frames, on the choice of regions, on energy or on `ghosts()`.
- A region has a turn in the tick in which it's chosen for cleaning. Of equally ghosted regions, one that has never had a turn goes first, and then the one whose last turn was earliest. Those that have had none go in reading order, and so do those whose last turns were in the same tick, whichever had more ghosts then. That holds during play and once the panel is quiet, however long it has run.
- A cleaning that has begun isn't stopped for a region that gets worse, nor by a new limit or tolerance.
- A new limit or play tolerance applies from the next tick, though whether the panel is settled follows the tolerance at once. Setting one takes no tick, doesn't put off the quiet, and leaves the regions' turns and the measuring as they were.
- A limit is refused for a pixel's charge if the pixel is past it, if its running sequence will pass it, or if the black flash of its next cleaning would. So with the default ink, a white pixel at -10 needs a limit of 19, but a black one at 10 only needs 10. A refused limit changes nothing, and isn't remembered for later.
- Each pixel of a chosen region is cleaned as soon as it's idle, and lands on the shade that was wanted by then. If it's already in a cleaning sequence, that one counts.
- A pixel at its imbalance limit cleans itself even if cleaning is off, and takes none of `regions_at_once`. It doesn't use its region's turn.
- Only what's wanted when a tick begins matters. Clearing the screen and redrawing the same picture takes no energy and doesn't put off cleaning, though it counts as merged requests.
- The supply is on in any tick in which a pixel is in a sequence, including its rest. One tick with none switches it off.
- A measured pixel has an update as a tick begins, if its wanted shade isn't what it was as the tick before began, or for the first tick, when measuring started. It's shown at the end of the first tick after which the ink lies at that shade and won't move again in its present sequence, and missed if another update comes first. Its delay counts both its own tick and the one that showed it.
- A cleaning sequence that ends on white shows white as soon as its white flash reaches the wall. One that ends on black only shows black when it lands.
- Only ticks change a report, including those in which the supply is off. So if taking back a request settles the panel, `settle` lets no tick pass, and that request's update stays pending until one does. That tick counts it as missed, and the taking back as an update with a delay of 1. A tick only looks at a settled region to count such an update.
- A report counts a missed update under the shade that it asked for, and not under the one that replaced it.
- A panel is 1 to 65,535 pixels each way, and takes about 4 bytes a pixel, including its current frame. Drawing off its edges is clipped.
- `ticks_per_shade` is 1 to 5, and `imbalance_limit` is at most 127, which is what the bitplanes hold. A limit under three times `ticks_per_shade` is refused, for a new panel or a running one, since no pixel could turn black.
- A total, or a count in a report, that would reach 2^63 panics, and never wraps. Only ticks can get there in practice, by 128 of the longest `advance`.
- In `Picture.parse`, spaces and the ends of short lines are clear, and an unknown symbol is refused. A picture with no columns has a height of 0.
