// Draws one letter: whichever layer is exposed at each place, and its shadow on what's below.
import gpu
import graphics { RenderPass, Texture }
import shading { Quad, Rgb, Rgba, Vec2, direction, noise, rgb, smoothstep, srgb, vec2 }
import ../print/sheets
import ../rules/design { Design }
import ../rules/heap { Letter }
import ../rules/paper { Paper }
import ./light { Light, shadow_offset }
import ./shapes { box_distance }
import ./sheen { Sheen }
import ./stationery { Inside, Stationery }
import ./textures

const glue_tint = rgb(1.3, 0.66, 0.13)

// For each number of layers, a pixel whose red, green, blue and alpha say whether the cover, the
// lining, the page and the back are there.
const layer_pixels: [u32; 5] = [0, 0xff000000, 0xffff0000, 0xffffff00, 0xffffffff]

// What the GPU holds of a letter. `eaten` is how much had gone when `layers` was made.
pub type Envelope {
  size: Vec2,
  inside: Inside,
  cover: Texture,
  page: Texture,
  glue: Texture,
  layers: Texture,
  eaten: Int,
  sheen: Sheen,
}

pub fn Envelope.new(letter: Letter) -> Envelope {
  paper = letter.paper
  (design, stationery) = (Design(letter.id), Stationery(letter.id))
  glue = paper.cells.map(cell => if cell.is_glued { u32(0xffffffff) } else { u32(0) })
  Envelope {
    size: design.size,
    inside: stationery.inside,
    cover: sheets.print_cover(design, stationery.cover),
    page: sheets.print_page(design),
    glue: textures.from_grid(glue, paper.columns),
    layers: layers_texture(paper),
    eaten: paper.eaten,
    sheen: Sheen(letter.film),
  }
}

fn layers_texture(paper: Paper) -> Texture {
  textures.from_grid(paper.cells.map(cell => layer_pixels[cell.layers]), paper.columns)
}

pub fn Envelope.catch_up(edit self, letter: Letter) {
  @sheen = Sheen(letter.film)
  if @eaten != letter.paper.eaten {
    (@layers, @eaten) = (layers_texture(letter.paper), letter.paper.eaten)
  }
}

pub fn Envelope.draw(self, edit pass: RenderPass, letter: Letter, light: Light) {
  angle = letter.pose.angle()
  shadow_fall = shadow_offset.rotate(direction(-angle))
  with_shadow = @size + 20
  pass.draw_quads(
    gpu.Buffer.of([Quad.rectangle(letter.pose.center.to_mm(), with_shadow, angle)]),
    :premultiplied,
    quad => quad,
    (pixel, _) => @color_at(
      (pixel.uv - 0.5) * with_shadow,
      light.on(pixel.position_2d()),
      shadow_fall,
      light,
    ),
  )
}

// `local` is the place on the letter, and `lit` is the light that falls there.
pub fn Envelope.color_at(self, local: Vec2, lit: Rgb, shadow_fall: Vec2, light: Light) -> Rgba {
  fibers = noise(local * 2.3)
  remaining = @sample(@layers, local) + (fibers - 0.5) * 0.07
  (cover, lining) = (light.coverage(0.5 - remaining.r), light.coverage(0.5 - remaining.g))
  (page, back) = (light.coverage(0.5 - remaining.b), light.coverage(0.5 - remaining.a))
  edge = box_distance(local, @size / 2, corner: 0.8)

  var color = @inside.back.mix(@sample(@page, local, blur: light.pixel / 4).rgb(), page)
  color = color.mix(@inside.lining_at(local, light), lining)
  color = color.mix(@cover_at(local, shadow_fall, light), cover)

  // A layer is in shadow if there are more layers just toward the light.
  toward_light = @sample(@layers, local - shadow_fall * 0.8)
  color *= 1 - 0.5 * smoothstep(0, 2, sum(toward_light) - (cover + lining + page + back))
  color *= (0.97 + 0.05 * fibers) * (1 - 0.16 * smoothstep(-2.5, 0.5, edge))

  // Slime shows less on the inner layers, where it would muddy their colors.
  color = color.mix(@sheen.coat(color, local, shadow_fall, light), 0.55 + 0.45 * cover)

  solid = back * light.coverage(edge)
  (color * lit * solid).with_alpha(solid + (1 - solid) * @shadow_at(local, shadow_fall))
}

fn sum(layers: Rgba) -> F32 { layers.r + layers.g + layers.b + layers.a }

// `blur` is in millimeters.
fn Envelope.sample(self, texture: Texture, local: Vec2, blur: F32 = 0.5) -> Rgba {
  textures.blurred(texture, local / @size + 0.5, vec2(blur, blur) / @size)
}

fn Envelope.cover_at(self, local: Vec2, shadow_fall: Vec2, light: Light) -> Rgb {
  cockle = noise(local * 0.05) - noise(local * 0.05 + shadow_fall * 0.25)
  paper = @sample(@cover, local, blur: light.pixel / 4).rgb() * (1 - cockle * 0.2)

  // Glue stands a little proud of the paper, and so has a glint along its lit edge.
  ooze = (noise(local * 0.45) - 0.5) * 0.45 - 0.5
  glue = @sample(@glue, local, blur: 0.6).r + ooze
  beside = @sample(@glue, local - shadow_fall * 0.6, blur: 0.6).r + ooze
  glint = smoothstep(0.07, 0.22, glue - beside) * smoothstep(0.06, 0.2, glue) * 0.5

  // It takes only the paper's brightness, so that it's the same amber on every letter.
  amber = glue_tint * (paper.g * (0.7 + glue * 0.6))
  paper.mix(amber + glint, light.coverage(glue * -3) * 0.9)
}

fn Envelope.shadow_at(self, local: Vec2, shadow_fall: Vec2) -> F32 {
  from = local - shadow_fall * 1.5
  edge = box_distance(from, @size / 2, corner: 2)
  lace = @sample(@layers, from, blur: 0.6).a
  (0.12 + lace * 0.5) * (smoothstep(1.5, -1.5, edge) * 0.6 + smoothstep(7, -3, edge) * 0.4)
}
