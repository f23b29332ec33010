// Draws the mailbox, from the floor up.
import browser
import graphics { Frame }
import shading { Camera2d, black }
import ../rules/mailbox { Mailbox, ticks_per_second }
import ./box
import ./light { Light }

pub fn draw(canvas: HTMLCanvasElement, mailbox: Mailbox, camera: Camera2d) {
  frame = Frame(canvas)
  time = F32(mailbox.ticks) / F32(ticks_per_second)
  light = Light { time, sun: 1, pixel: camera.size.y / F32(frame.height) }
  frame.render_to_screen(black, (edit pass) => {
    pass.camera = camera
    pass.fill(pixel => box.color_at(pixel.position_2d(), light))
  })
}
