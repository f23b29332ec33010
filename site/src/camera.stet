// Which part of the mailbox the window shows. Windows are measured in CSS pixels.
import shading { Camera2d, Vec2, vec2 }

// The whole scene, in millimeters. It takes in the walls, and a strip of the open door.
const scene_center = vec2(-8, 0)
const scene_size = vec2(476, 292)

pub type Camera { window: Vec2 = vec2(1, 1), center: Vec2 = scene_center }

pub fn Camera.new() -> Camera { Camera {} }

pub fn Camera.resize(edit self, window: Vec2) { @window = window.max(vec2(1, 1)) }

// A window that's far from the scene's shape crops it, rather than shrink the snails to specks.
pub fn Camera.mm_per_pixel(self) -> F32 {
  to_fit = scene_size / @window
  min(max(to_fit.x, to_fit.y), min(to_fit.x, to_fit.y) * 1.3)
}

pub fn Camera.shown(self) -> Camera2d {
  size = @window * @mm_per_pixel()
  Camera2d { top_left: @center - size / 2, size }
}

pub fn Camera.to_mailbox(self, pixel: Vec2) -> Vec2 { @shown().top_left + pixel * @mm_per_pixel() }
