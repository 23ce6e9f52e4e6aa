// The lemma of picture.stet.
part of picture

proof fn has_another_band(now: Picture, earlier: Picture, grays: [u8], top: Int) {
  require now.width == earlier.width, grays.size == now.width * now.height
  require 0 <= top < now.height, top % band_height == 0
  require now.planes[opaque].is_empty(), earlier.planes[opaque].is_empty()
  require earlier.has_grays(grays, top)
  require now.has_packed(earlier, 2, top, grays[top * now.width..], now.width)
  claim now.has_grays(grays, min(top + band_height, now.height))

  width = now.width

  // The rows above the band are as they were, since their bytes come before its first.
  prove every y in 0..top, x in 0..width { now.shade_at(x, y) == earlier.shade_at(x, y) }

  prove every y in top..min(top + band_height, now.height), x in 0..width {
    now.shade_at(x, y) == shade_of(Int(grays.get(y * width + x) else 0) / 64)
  } by {
    prove y * width + x < grays.size and y / band_height == top / band_height
    gray = grays[y * width + x]
    prove grays[top * width..].get((y - top) * width + x) == gray
  }
}
