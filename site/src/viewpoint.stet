// What the viewer is looking at: which part of the box, and which snail.
import shading { Vec2, vec2 }
import extra/gestures
import ./camera { Camera }
import ./rules/geometry { Point }

pub var camera = Camera()

// The number of the snail that was last pointed at.
pub var watched: Int? = none

pub fn watch(number: Int?) { @watched = number }

pub fn resize(window: Vec2) { @camera.resize(window) }

pub fn follow(motion: gestures.Motion) {
  to = vec2(F32(motion.x), F32(motion.y))
  @camera.follow(to - vec2(F32(motion.dx), F32(motion.dy)), to, F32(motion.scale))
}

// The place in the mailbox that's under the pointer.
pub fn place_of(event: PointerEvent) -> Point {
  Point.from_mm(@camera.to_mailbox(vec2(F32(event.x), F32(event.y))))
}
