// A pen for the words and pictures on a letter. The browser's 2D canvas sets them once, since a
// shader has no fonts, and they're then kept as a texture.
import browser
import graphics { Sampler, Texture }
import shading { Vec2 }

const pixels_per_mm = 8.0

pub type Pen = OffscreenCanvasRenderingContext2D

// The pen works in millimeters, from the middle of the sheet.
pub fn print_image(size: Vec2, color: Str, print: fn(Pen)) -> ImageBitmap {
  (width, height) = (F64(size.x) * pixels_per_mm, F64(size.y) * pixels_per_mm)
  sheet = OffscreenCanvas(width, height)

  // Asking to read it keeps the sheet off the GPU, which is quicker for one that's drawn just once.
  pen = sheet.get_context("2d", will_read_frequently: true) else panic("a new canvas has no pen")
  pen.fill_style = color
  pen.fill_rect(0, 0, width, height)
  pen.translate(width / 2.0, height / 2.0)
  pen.scale(pixels_per_mm, pixels_per_mm)
  pen.line_cap = :round
  pen.text_align = :center
  print(pen)
  sheet.transfer_to_image_bitmap()
}

pub fn print_sheet(size: Vec2, color: Str, print: fn(Pen)) -> Texture {
  sampler = Sampler { repeats: false, mipmaps: false }
  graphics.create_texture_from_image(print_image(size, color, print), sampler: sampler)
    else panic("every GPU can hold a sheet of this size")
}

// Prints something about another origin, and then puts the pen back as it was.
pub fn placed(pen: Pen, at: Vec2, angle: F32, print: fn()) {
  pen.save()
  pen.translate(F64(at.x), F64(at.y))
  pen.rotate(F64(angle))
  print()
  pen.restore()
}

// Here and below, a path is written as in SVG.
pub fn fill(pen: Pen, color: Str, path: Str) {
  pen.fill_style = color
  pen.fill(Path2D(path), :evenodd)
}

pub fn stroke(pen: Pen, color: Str, width: F64, path: Str) {
  pen.stroke_style = color
  pen.line_width = width
  pen.stroke(Path2D(path))
}

pub fn circle(x: F64, y: F64, radius: F64) -> Text {
  "M{x - radius} {y}a{radius} {radius} 0 0 0 {2.0 * radius} 0a{radius} {radius} 0 0 0 {-2.0 * radius} 0"
}

pub fn rectangle(half_size: Vec2) -> Text {
  "M{-half_size.x} {-half_size.y}H{half_size.x}V{half_size.y}H{-half_size.x}Z"
}

pub fn use_handwriting(pen: Pen, color: Str, size: F64) {
  pen.fill_style = color
  pen.font =
    "italic {size}px 'Segoe Script', 'Bradley Hand', 'Apple Chancery', 'Liberation Serif', serif"
}

pub fn use_type(pen: Pen, color: Str, size: F64) {
  pen.fill_style = color
  pen.font = "bold {size}px Georgia, 'Liberation Serif', serif"
}
