// What one call of `fill` or `draw` asks of a panel.
import ./grid { Rect }
import ./picture { Cutout, Picture }
import ./pixel { Shade }
import ./sliced
import ./tile { Spot, Tile, block_width, side }

// A picture comes with the x and y of its top left corner.
pub type Drawing = filled(Rect, Shade) | placed(read Picture, Int, Int)

pub inline fn Drawing.area(self) -> Rect {
  match self {
    :filled(area, _) => area
    :placed(sprite, x, y) => Rect { x, y, width: sprite.width, height: sprite.height }
  }
}

// The shade that it asks of a pixel of the panel, if any. This doesn't go by `area`, since a slip
// there would then change the claims along with the code.
pub spec fn Drawing.shade_at(self, x: Int, y: Int) -> Shade? {
  match self {
    :filled(area, shade) => if area.covers(x, y) { shade } else { none }
    :placed(sprite, left, top) => {
      is_inside = 0 <= x - left < sprite.width and 0 <= y - top < sprite.height
      if is_inside { sprite.shade_at(x - left, y - top) } else { none }
    }
  }
}

// Returns the block of pixels with this corner, which has to overlap its area. Any pixels that are
// outside that have meaningless values.
pub inline fn Drawing.cutout(self, left: Size, top: Size) -> Cutout {
  require -block_width < left - @area().x < @area().width, -side < top - @area().y < @area().height
  require @area().height > 0
  claim every spot: Spot {
    (x, y) = (left + tile.column_of(spot), top + tile.row_of(spot))
    if @area().covers(x, y) { result.shade_at(spot) == @shade_at(x, y) }
  }

  match self {
    :filled(_, shade) => Cutout { shades: sliced.repeated<2>(Int(shade)), opaque: Tile.full() }
    :placed(sprite, x, y) => sprite.cutout(left - x, top - y)
  }
}
