// The lemmas of gray.stet, which say that its tables are right.
part of gray

spec fn table_entry(both: u8, speed: TicksPerShade) -> u8 {
  if both < 128 {
    few_ghosts[speed - 1][Int(both & 127)]
  } else {
    many_ghosts[speed - 1][Int(both & 127)]
  }
}

proof fn tables_are_right(position: u8, ghosts: u8, which: NibbleIndex, speed: TicksPerShade) {
  claim table_entry(joined(position, ghosts, which), speed)
    == gray_of(position, ghosts, which, speed)
}

proof fn contrasts_are_right(position: Nibble, speed: TicksPerShade) {
  claim contrasts[speed - 1][Int(position)] == clean_gray(position, speed) ^ 128
}
