// Draws the mailbox, from the floor up.
import browser
import graphics { Frame }
import shading { Camera2d, black }
import ../rules/mailbox { Mailbox, ticks_per_second }
import ./box
import ./envelope { Envelope }
import ./light { Light }

// All that's kept on the GPU. It can be made again from the mailbox at any time.
pub type Scene { envelopes: Map<Int, Envelope> = Map() }

pub fn Scene.new() -> Scene { Scene {} }

pub fn Scene.catch_up(edit self, mailbox: Mailbox) {
  @envelopes.retain((id, _) => mailbox.heap.level_of(id) is not none)
  for letter in mailbox.heap.letters {
    if not @envelopes.has(letter.id) { @envelopes[letter.id] = Envelope(letter) }
    @envelopes[letter.id].catch_up(letter)
  }
}

pub fn Scene.draw(self, canvas: HTMLCanvasElement, mailbox: Mailbox, camera: Camera2d) {
  frame = Frame(canvas)
  time = F32(mailbox.ticks) / F32(ticks_per_second)
  light = Light { time, sun: 1, pixel: camera.size.y / F32(frame.height) }
  frame.render_to_screen(black, (edit pass) => {
    pass.camera = camera
    pass.fill(pixel => box.color_at(pixel.position_2d(), light))
    for letter in mailbox.heap.letters { @envelopes[letter.id].draw(edit pass, letter, light) }
  })
}
