# Notes

## Rules that must always hold
1. A pixel always finishes a voltage sequence before it starts another.
2. No pixel's electrical imbalance ever passes the limit that's in force, even in the middle of a sequence or just after the limit is set. That limit is never above the ink's rating, which is the one that the panel was made with.
3. Once drawing stops, every pixel reaches the shade that was last asked of it.
4. The most ghosted region is cleaned first, and no region goes ahead of an equally ghosted one whose last turn was earlier, or that has had none.
5. A settled region costs nothing to step. It adds no time and no energy, also beside a busy one, and whether or not it's measured.
6. The totals count every pulse of voltage and every ghost exactly once. So every quick sequence is counted exactly once, in `ghosts_made` or in `excess_ghosts`.
7. Every update of a measured pixel is counted exactly once, as shown, missed or pending, and none is pending after a tick that leaves the panel settled.
8. Measuring changes no frame, no total and no energy.
9. Setting the limit or the play tolerance changes no pixel, frame, total or report. Only later ticks differ.
10. A panel that's given a limit and a tolerance before its first tick runs just as one that was made with them.

## Other rules
- Each of a pixel's ghosts takes its gray a 32nd of the way to the middle gray.
- Each pixel of a chosen region is cleaned as soon as it's idle, and lands on the shade that was wanted by then. If it's already in a cleaning sequence, that one counts. A cleaning that has begun isn't stopped for a region that gets worse.
- A pixel at its imbalance limit cleans itself even if cleaning is off. That takes none of `regions_at_once`, and doesn't use its region's turn.
- Only what's wanted when a tick begins matters. Clearing the screen and redrawing the same picture takes no energy and doesn't put off cleaning, though it counts as merged requests.
- The supply is on in any tick in which a pixel is in a sequence, including its rest. One tick with none switches it off.
- A cleaning sequence that ends on white shows white as soon as its white flash reaches the wall. One that ends on black only shows black when it lands.
- A report counts a missed update under the shade that it asked for, and not under the one that replaced it.
- A tick with the supply off changes a report too. So if taking back a request settles the panel while its update is pending, the next tick counts that update as missed, and the taking back as an update with a delay of 1. A tick only looks at a settled region to count such an update.
- A limit's range is checked first, for a new panel or a running one. So a limit under 3 panics, and only one that's 3 or more, but under three times `ticks_per_shade`, is refused as too tight.
- A total, or a count in a report, that would reach 2^63 panics, and never wraps. Only ticks can get there in practice, by 128 of the longest `advance`.
- In `Picture.parse`, spaces and the ends of short lines are clear, and an unknown symbol is refused. A picture with no columns has a height of 0.
