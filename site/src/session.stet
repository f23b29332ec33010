// The page's state: the mailbox, the camera, and what the viewer's hand is doing to them.
import shading { Vec2, vec2 }
import extra/gestures
import ./camera { Camera }
import ./rules/geometry { Point, mm }
import ./rules/mailbox { Mailbox }
import ./rules/weather { ticks_per_second }

pub var mailbox = Mailbox(3)
pub var camera = Camera()

var pointers = gestures.Pointers.new()

// This starts partway to a tick, so that a little jitter in the frames doesn't skip or double one.
var ticks_due = 0.25

pub fn advance(seconds: F64, window: Vec2) {
  @camera.resize(window)
  @ticks_due += seconds * F64(ticks_per_second)
  while @ticks_due >= 1.0 {
    @mailbox.tick()
    @ticks_due -= 1.0
  }
}

fn place_of(event: PointerEvent) -> Point {
  Point.from_mm(@camera.to_mailbox(vec2(F32(event.x), F32(event.y))))
}

pub fn press(event: PointerEvent) { @pointers.press(event) }

pub fn move(event: PointerEvent) { _ = @pointers.move(event) }

pub fn lift(event: PointerEvent) {
  if @pointers.lift(event) { drip(place_of(event)) }
}

pub fn cancel(event: PointerEvent) { @pointers.cancel(event) }

fn drip(at: Point) { @mailbox.flick(at.ahead(1, -14 * mm), at) }
