// Which part of the mailbox the window shows. Windows are measured in CSS pixels.
import shading { Camera2d, Vec2, vec2 }

// The whole scene, in millimeters. It takes in the walls, and a strip of the open door.
const scene_center = vec2(-8, 0)
const scene_size = vec2(476, 292)

const closest_zoom: F32 = 3.5

pub type Camera { window: Vec2 = vec2(1, 1), center: Vec2 = scene_center, zoom: F32 = 1 }

pub fn Camera.new() -> Camera { Camera {} }

pub fn Camera.resize(edit self, window: Vec2) {
  @window = window.max(vec2(1, 1))
  @zoom = max(@zoom, @farthest_zoom())
  @keep_scene_in_view()
}

// A window that's far from the scene's shape crops it, rather than shrink the snails to specks.
fn Camera.first_mm_per_pixel(self) -> F32 {
  to_fit = scene_size / @window
  min(max(to_fit.x, to_fit.y), min(to_fit.x, to_fit.y) * 1.3)
}

// An upright window can be zoomed out from there, until it takes in the scene's whole width.
fn Camera.farthest_zoom(self) -> F32 { min(@first_mm_per_pixel() / (scene_size.x / @window.x), 1) }

pub fn Camera.mm_per_pixel(self) -> F32 { @first_mm_per_pixel() / @zoom }

pub fn Camera.shown(self) -> Camera2d {
  size = @window * @mm_per_pixel()
  Camera2d { top_left: @center - size / 2, size }
}

pub fn Camera.to_mailbox(self, pixel: Vec2) -> Vec2 { @shown().top_left + pixel * @mm_per_pixel() }

// Zooms by `scale`, and brings what was at one pixel to another.
pub fn Camera.follow(edit self, from: Vec2, to: Vec2, scale: F32) {
  held = @to_mailbox(from)
  @zoom = (@zoom * scale).clamp(@farthest_zoom(), closest_zoom)
  @center += held - @to_mailbox(to)
  @keep_scene_in_view()
}

fn Camera.keep_scene_in_view(edit self) {
  slack = (scene_size - @shown().size).max(Vec2.zero()) / 2
  @center = @center.min(scene_center + slack).max(scene_center - slack)
}
