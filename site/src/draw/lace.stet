// Draws a kept letter for the album: straight, clean and evenly lit, on dark velvet.
import browser
import graphics { Frame }
import shading { Camera2d, gray, srgb, vec2 }
import ../rules/album { Lace }
import ../rules/geometry { Pose, origin }
import ../rules/heap { Letter }
import ./envelope { Envelope }
import ./light { Light, shadow_offset }

const velvet = srgb(0x171320)

// This is in millimeters.
const margin: F32 = 6

pub fn draw(canvas: HTMLCanvasElement, kept: Lace) {
  letter = Letter(kept.id, Pose(origin), kept.paper.unfold())
  (envelope, frame) = (Envelope(letter), Frame(canvas))
  pixels = vec2(F32(frame.width), F32(frame.height))
  to_fit = (letter.size() + 2 * margin) / pixels
  light = Light { time: 0, sun: 1, pixel: max(to_fit.x, to_fit.y) }
  size = pixels * light.pixel
  frame.render_to_screen(velvet, (edit pass) => {
    pass.camera = Camera2d { top_left: size / -2, size }
    pass.fill(pixel => {
      paper = envelope.color_at(pixel.position_2d(), gray(0.97), shadow_offset, light)
      paper.rgb() + velvet * (1 - paper.a)
    })
  })
}
