// The lemmas of gray.stet, which say that its tables are right.
part of gray

spec fn table_entry(both: u8, ticks_per_shade: TicksPerShade) -> u8 {
  if both < 128 {
    few_ghosts[ticks_per_shade - 1][Int(both & 127)]
  } else {
    many_ghosts[ticks_per_shade - 1][Int(both & 127)]
  }
}

proof fn tables_are_right(
  position: u8,
  ghosts: u8,
  which: NibbleIndex,
  ticks_per_shade: TicksPerShade,
) {
  claim table_entry(joined(position, ghosts, which), ticks_per_shade)
    == gray_of(position, ghosts, which, ticks_per_shade)
}

proof fn contrasts_are_right(position: Nibble, ticks_per_shade: TicksPerShade) {
  claim contrasts[ticks_per_shade - 1][Int(position)] == clean_gray(position, ticks_per_shade) ^ 128
}
