// Draws the mailbox, from the floor up.
import browser
import gpu
import graphics { Frame, RenderPass }
import shading { Camera2d, black }
import ../rules/heap { Heap }
import ../rules/mailbox { Mailbox }
import ../rules/weather { sunshine, ticks_per_second }
import ./box
import ./envelope { Envelope }
import ./feelers
import ./figure { Figure }
import ./ivy { Leaf }
import ./light { Light }
import ./raindrops
import ./ribbon
import ./sheen { Sheen }
import ./snail_shader

// Holes and trails grow slowly, so the surfaces take turns to be sent to the GPU, this often.
const refreshes_per_second: F32 = 90

// All that's kept for drawing. It can be made again from the mailbox at any time.
pub type Scene {
  envelopes: Map<Int, Envelope> = Map(),
  floor: Sheen,
  figures: List<Figure>,
  leaves: gpu.Buffer<Leaf>,
  turn: Int = 0,
}

pub fn Scene.new(mailbox: Mailbox) -> Scene {
  figures = List.filled_by(mailbox.snails.size, number => Figure(number, mailbox.snails[number]))
  Scene { floor: Sheen(mailbox.heap.floor), figures, leaves: ivy.grow() }
}

pub fn Scene.catch_up(edit self, mailbox: Mailbox, seconds: F32) {
  for number, snail in mailbox.snails { @figures[number].follow(snail, seconds) }
  @envelopes.retain((id, _) => mailbox.heap.level_of(id) is not none)
  for letter in mailbox.heap.letters {
    if not @envelopes.has(letter.id) { @envelopes[letter.id] = Envelope(letter) }
  }

  due = (seconds * refreshes_per_second).ceil().to_int_clamped(0, @envelopes.size + 1)
  for _ in 0..due { @refresh_next(mailbox.heap) }
}

fn Scene.refresh_next(edit self, heap: Heap) {
  @turn = (@turn + 1) % (heap.letters.size + 1)
  match heap.letters.get(@turn) {
    some(letter) => @envelopes[letter.id].catch_up(letter)
    none => @floor = Sheen(heap.floor)
  }
}

pub fn Scene.draw(
  self,
  canvas: HTMLCanvasElement,
  mailbox: Mailbox,
  camera: Camera2d,
  watched: Int?,
  marks_ready: Bool,
) {
  frame = Frame(canvas)
  time = F32(mailbox.ticks) / F32(ticks_per_second)
  light = Light { time, sun: sunshine(mailbox.ticks), pixel: camera.size.y / F32(frame.height) }
  frame.render_to_screen(black, (edit pass) => {
    pass.camera = camera
    pass.fill(pixel => box.color_at(pixel.position_2d(), @floor, light))
    @draw_letters(edit pass, mailbox, marks_ready, light)
    @draw_snails(edit pass, light)
    raindrops.draw(edit pass, mailbox.drops, light)
    ivy.draw(edit pass, @leaves, light)
    raindrops.draw_shower(edit pass, light)
    if watched is some(number) {
      feelers.draw(edit pass, mailbox.snails[number], mailbox.heap, light)
    }
  })
}

fn Scene.draw_letters(
  self,
  edit pass: RenderPass,
  mailbox: Mailbox,
  marks_ready: Bool,
  light: Light,
) {
  for letter in mailbox.heap.letters {
    @envelopes[letter.id].draw(edit pass, letter, light)
    if marks_ready and mailbox.is_ready(letter) { ribbon.draw(edit pass, letter, :ribbon, light) }
  }

  for letter in mailbox.heap.letters {
    if marks_ready and mailbox.is_ready(letter) { ribbon.draw(edit pass, letter, :stitches, light) }
  }
}

// All the bodies go first, so that none lies over another snail's shell.
fn Scene.draw_snails(self, edit pass: RenderPass, light: Light) {
  figures = gpu.Buffer.of(@figures)
  pass.draw_quads(figures, :premultiplied, snail_shader.quad, (pixel, figure) => {
    snail_shader.body_color(figure, pixel.position_2d(), light)
  })

  pass.draw_quads(figures, :premultiplied, snail_shader.quad, (pixel, figure) => {
    snail_shader.shell_color(figure, pixel.position_2d(), light)
  })
}
