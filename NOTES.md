# Notes

## Open questions
- SPEC.md gives no figures for the ink, the imbalance limit or the energy. The defaults are invented, and each is an option. What has the power team measured?
- SPEC.md doesn't say what a ghost or a region is. Here each quick change of shade leaves one ghost on its pixel, and a region is 16 by 16 pixels.
- May cleaning interrupt play? Here it may, once a region is badly ghosted, and an option turns that off.

## Rules that must always hold
1. A pixel always finishes a voltage sequence before it starts another.
2. No pixel's electrical imbalance ever passes the limit, even in the middle of a sequence.
3. Once drawing stops, every pixel reaches the shade that was last asked of it.
4. The most ghosted region is cleaned first.
5. A settled region costs nothing to step, in time or in energy.
6. The totals count every pulse of voltage and every ghost exactly once.
