// Draws the mailbox, from the floor up.
import browser
import gpu
import graphics { Frame, RenderPass }
import shading { Camera2d, black }
import ../rules/mailbox { Mailbox, ticks_per_second }
import ./box
import ./envelope { Envelope }
import ./figure { Figure }
import ./light { Light }
import ./snail_shader

// All that's kept on the GPU. It can be made again from the mailbox at any time.
pub type Scene { envelopes: Map<Int, Envelope> = Map(), figures: List<Figure> }

pub fn Scene.new(mailbox: Mailbox) -> Scene {
  Scene {
    figures: List.filled_by(mailbox.snails.size, number => Figure(number, mailbox.snails[number])),
  }
}

pub fn Scene.catch_up(edit self, mailbox: Mailbox, seconds: F32) {
  for number, snail in mailbox.snails { @figures[number].follow(snail, seconds) }
  @envelopes.retain((id, _) => mailbox.heap.level_of(id) is not none)
  for letter in mailbox.heap.letters {
    if not @envelopes.has(letter.id) { @envelopes[letter.id] = Envelope(letter) }
    @envelopes[letter.id].catch_up(letter)
  }
}

pub fn Scene.draw(self, canvas: HTMLCanvasElement, mailbox: Mailbox, camera: Camera2d) {
  frame = Frame(canvas)
  time = F32(mailbox.ticks) / F32(ticks_per_second)
  light = Light { time, sun: 1, pixel: camera.size.y / F32(frame.height) }
  frame.render_to_screen(black, (edit pass) => {
    pass.camera = camera
    pass.fill(pixel => box.color_at(pixel.position_2d(), light))
    for letter in mailbox.heap.letters { @envelopes[letter.id].draw(edit pass, letter, light) }
    @draw_snails(edit pass, light)
  })
}

// All the bodies go first, so that none lies over another snail's shell.
fn Scene.draw_snails(self, edit pass: RenderPass, light: Light) {
  figures = gpu.Buffer.of(@figures)
  pass.draw_quads(figures, :premultiplied, snail_shader.quad, (pixel, figure) => {
    snail_shader.body_color(figure, pixel.position_2d(), light)
  })

  pass.draw_quads(figures, :premultiplied, snail_shader.quad, (pixel, figure) => {
    snail_shader.shell_color(figure, pixel.position_2d(), light)
  })
}
