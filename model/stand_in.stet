// The model, behind as much of the package's interface as the study and the demo use.
// slow/on_the_model.sh has them import this in the package's place.
import epaper { Cleaning, Energy, Ink, Totals }
import ./model { Model }
import ./updates { Report }

pub type Frame = epaper.Frame
pub type Rect = epaper.Rect
pub type Shade = epaper.Shade

pub type Picture { width: Int, height: Int, shades: List<Shade?> }

pub fn Picture.new(width: Int, height: Int, shade_at: fn(Int, Int) -> Shade?) -> Picture {
  shades = List.filled_by(width * height, at => shade_at(at % width, at / width))
  Picture { width, height, shades }
}

pub fn Picture.from_grays(width: Int, height: Int, grays: [u8]) -> Picture {
  Picture.new(width, height, (x, y) => Shade.all[grays[y * width + x] / 64])
}

pub type Panel { area: Rect, model: Model, pub readonly totals: Totals = Totals {} }

pub fn Panel.new(width: Size, height: Size) -> Panel {
  Panel {
    area: Rect { x: 0, y: 0, width, height },
    model: Model.new(width, height, Ink {}, Cleaning {}),
  }
}

pub fn Panel.bounds(self) -> Rect { @area }

pub fn Panel.fill(edit self, area: Rect, shade: Shade) {
  @draw(Picture.new(area.width, area.height, (_, _) => shade), area.x, area.y)
}

pub fn Panel.draw(edit self, picture: Picture, left: Int, top: Int) {
  @model.draw((x, y) => {
    is_inside = 0 <= x - left < picture.width and 0 <= y - top < picture.height
    if is_inside { picture.shades[(y - top) * picture.width + x - left] } else { none }
  })

  @totals = @model.totals
}

pub fn Panel.step(edit self) {
  @model.step()
  @totals = @model.totals
}

pub fn Panel.advance(edit self, ticks: Size) {
  for _ in 0..ticks { @step() }
}

pub fn Panel.settle(edit self) -> Int {
  start = @totals.ticks
  while not @model.is_settled() { @step() }
  @totals.ticks - start
}

pub fn Panel.frame(self) -> Frame {
  Frame { width: @area.width, height: @area.height, grays: @model.grays() }
}

pub fn Panel.measure(edit self, area: Rect) {
  @model.measure((x, y) => 0 <= x - area.x < area.width and 0 <= y - area.y < area.height)
}

pub fn Panel.report(self) -> Report { @model.report() }

pub fn Panel.energy(self) -> Energy { Energy.of(@totals) }
