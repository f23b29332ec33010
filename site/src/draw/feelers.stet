// Shows what the watched snail has in mind: its water, the routes that it senses, and its food.
import gpu
import graphics { RenderPass }
import math { tau }
import shading { Quad, Rgb, Vec2, black, direction, srgb }
import ../rules/film { Ground }
import ../rules/geometry { Point, mm }
import ../rules/heap { Heap }
import ../rules/route
import ../rules/snail { Snail }
import ../rules/water
import ./light { Light }
import ./shapes { over }

const cheap = srgb(0x2fe0ff)
const middling = srgb(0xf5f0b0)
const costly = srgb(0xff7a2e)
const spent = srgb(0x33302c)
const gold = srgb(0xffd428)

const gauge_dots = 24

data Dot { at: Vec2, radius: F32, color: Rgb }

pub fn draw(edit pass: RenderPass, snail: Snail, heap: Heap, light: Light) {
  var dots = water_gauge(snail)
  if snail.activity is :crawling(food, _) { dots += sensed(snail, heap, food) + target(food) }
  pass.draw_quads(
    gpu.Buffer.of(dots),
    :premultiplied,
    dot => Quad.square(dot.at, dot.radius + 1),
    (pixel, dot) => {
      distance = (pixel.position_2d() - dot.at).length() - dot.radius
      outline = black.with_alpha(light.coverage(distance - 0.25) * 0.7)
      over(dot.color, light.coverage(distance), outline)
    },
  )
}

fn water_gauge(snail: Snail) -> List<Dot> {
  List.filled_by(gauge_dots, k => Dot {
    at: snail.at.to_mm() + direction((F32(k) / F32(gauge_dots) - 0.25) * tau) * 14,
    radius: 1.05,
    color: if k * water.full < snail.moisture.level * gauge_dots { cheap } else { spent },
  })
}

// There's a dot at the end of each route that leads nearer to the food, colored by the ground
// there.
fn sensed(snail: Snail, heap: Heap, food: Point) -> List<Dot> {
  route.sense(heap, snail.at, snail.heading)
    .filter(way => way.leads_nearer(snail.at, food))
    .map(way => Dot {
      at: way.end().to_mm(),
      radius: 0.6,
      color: color_of(heap.ground_at(way.end())),
    })
}

table color_of(ground: Ground) -> Rgb {
  :fresh_slime or :damp => cheap
  :stale_slime          => middling
  :dry                  => costly
}

fn target(food: Point) -> List<Dot> {
  List.filled_by(10, k => {
    Dot { at: food.ahead(F32(k) / 10 * tau, 4 * mm).to_mm(), radius: 0.8, color: gold }
  })
}
