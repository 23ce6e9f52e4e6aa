# Notes

## Open questions
- SPEC.md gives no figures for the ink, the imbalance limit or the energy. The defaults are invented, and each is an option. What has the power team measured?
- SPEC.md doesn't say what a ghost or a region is. Here each quick change of shade leaves one ghost on its pixel, and a region is 16 by 16 pixels.
- May cleaning interrupt play? Here it may, once a region is badly ghosted, and an option turns that off.
- Should the totals count ghosts past the 15 that a pixel can hold? Here they don't, so a busy game's `ghosts_made` is low: the power study's scroller has 116 million changes of shade, and 51 million ghosts. A second total could count them all.
- Should equally ghosted regions take turns? Here they go in reading order, and regions that are full of ghosts all tie. So while a 240 by 240 panel blinks every 11 ticks, only its first 36 regions of 225 keep being cleaned, and the rest wait until drawing stops. Ties could go to the region that has waited longest.
- Should a tolerance shrink with a region that an edge cuts? Here it doesn't, so one of 51 pixels or fewer can never pass the default `play_tolerance`, and is only cleaned once the panel is quiet.

## Rules that must always hold
1. A pixel always finishes a voltage sequence before it starts another.
2. No pixel's electrical imbalance ever passes the limit, even in the middle of a sequence.
3. Once drawing stops, every pixel reaches the shade that was last asked of it.
4. The most ghosted region is cleaned first.
5. A settled region costs nothing to step, in time or in energy. (Regions are stepped in pairs, so an unsettled one takes the same time whether or not its partner is settled.)
6. The totals count every pulse of voltage and every ghost exactly once.

## Other rules
- A pixel holds at most 15 ghosts, and further ones aren't counted. Each takes its gray a 32nd of the way to the middle gray.
- A ghost is counted as its sequence starts.
- Equally ghosted regions are cleaned in reading order. A cleaning that has begun isn't stopped for a region that gets worse.
- Each pixel of a chosen region is cleaned as soon as it's idle, and lands on the shade that was wanted by then. If it's already in a cleaning sequence, that one counts.
- A pixel at its imbalance limit cleans itself even if cleaning is off, and takes none of `regions_at_once`.
- Only what's wanted when a tick begins matters. Clearing the screen and redrawing the same picture takes no energy and doesn't put off cleaning, though it counts as merged requests.
- The supply is on in any tick in which a pixel is in a sequence, including its rest. One tick with none switches it off.
- A panel is 1 to 65,535 pixels each way, and takes about 4 bytes a pixel, including its current frame. Drawing off its edges is clipped.
- `ticks_per_shade` is 1 to 5, and `imbalance_limit` is at most 127, which is what the bitplanes hold. A limit under three times `ticks_per_shade` is refused, since no pixel could turn black.
- A total that would reach 2^63 panics, and never wraps. Only ticks can get there in practice, by 128 of the longest `advance`.
- In `Picture.parse`, spaces and the ends of short lines are clear, and an unknown symbol is refused. A picture with no columns has a height of 0.
