// The mailbox itself, seen from above with its roof cut away, and the hedge below it.
import shading { Rgb, Vec2, abs, floor, fract, noise, sin, smoothstep, srgb, vec2 }
import ./light { Light, half_floor, shadow_offset }
import ./shapes { box_distance, mottle }
import ./sheen { Sheen }

const wall_thickness = 9

const floor_paint = srgb(0x24484a)
const red_paint = srgb(0xc0402e)
const bare_wood = srgb(0x54412f)
const brass = srgb(0xc9a04e)
const dark_moss = srgb(0x22380f)
const bright_moss = srgb(0x8fae35)
const hedge_shade = srgb(0x0b1a12)
const hedge_leaf = srgb(0x3f6a2c)

pub fn color_at(at: Vec2, sheen: Sheen, light: Light) -> Rgb {
  outside = box_distance(at - vec2(4.5, 0), half_floor + vec2(4.5, wall_thickness), corner: 2)
  door = box_distance(at + vec2(half_floor.x + 62, 0), vec2(60, half_floor.y + 4), corner: 5)
  inside = box_distance(vec2(max(at.x, 0), at.y), half_floor)

  var color = hedge(at, light) * (0.35 + 0.65 * smoothstep(0, 22, min(outside, door)))
  if door < 1 { color = color.mix(open_door(at, door), light.coverage(door)) }
  if outside < 1 {
    floorboards = sheen.coat(planks(at), at, shadow_offset, light)
    boards = floorboards.mix(wall(at, max(outside, -inside)), light.coverage(-inside))
    color = color.mix(boards, light.coverage(outside))
  }

  with_hinges(with_moss(color, at, inside, min(outside, door)), at, light) * light.on(at)
}

// It's far below, and so out of focus.
fn hedge(at: Vec2, light: Light) -> Rgb {
  sway = sin(light.time * 0.5 + at.y * 0.01) * 0.06
  clumps = noise(at.rotate(vec2(0.02, 0.013)) + sway) * noise(at.rotate(vec2(0.03, -0.05)) - sway)
  hedge_shade.mix(hedge_leaf, smoothstep(0.02, 0.7, clumps))
}

// The grain runs along x. `wear` is roughly the share of the paint that has flaked off.
fn painted_wood(at: Vec2, paint: Rgb, wear: F32) -> Rgb {
  grain = noise(vec2(at.x * 0.02, at.y * 1.1 + noise(at * 0.03) * 7))
  flaking = mottle(at * vec2(0.045, 0.2)) + grain * 0.14 - wear - 0.22
  lip = smoothstep(0.035, 0.01, flaking) * 0.35
  bare_wood.mix(paint * (1 + lip), smoothstep(0, 0.012, flaking)) * (0.78 + 0.36 * grain)
}

fn planks(at: Vec2) -> Rgb {
  across = at.y / 50.4 + 0.5
  gap = smoothstep(0.478, 0.495, abs(fract(across) - 0.5))
  wood = painted_wood(at + vec2(floor(across) * 377, 0), floor_paint, 0.16)
  wood * (1 - 0.85 * gap) * (0.95 + 0.12 * sin(floor(across) * 5))
}

fn wall(at: Vec2, distance: F32) -> Rgb {
  is_end_wall = at.x - half_floor.x > abs(at.y) - half_floor.y
  along_grain = if is_end_wall { vec2(at.y, at.x) } else { at }
  painted_wood(along_grain, red_paint, 0.17) * (0.6 + 0.8 * smoothstep(0, -1.6, distance))
}

fn open_door(at: Vec2, distance: F32) -> Rgb {
  molding = 1 - 0.4 * smoothstep(1.4, 0, abs(distance + 17))
  painted_wood(vec2(at.y, at.x), red_paint, 0.15) * molding
    * (0.4 + 0.4 * smoothstep(0, -1.6, distance))
}

fn with_hinges(under: Rgb, at: Vec2, light: Light) -> Rgb {
  local = vec2(at.x + half_floor.x + 1, abs(at.y) - 64)
  plate = box_distance(local, vec2(11, 15), corner: 2)
  if plate > 2 { return under }

  screw = (local.abs() - vec2(7, 9)).length()
  relief = if abs(local.x) < 2.6 {
    (1.3 - (local.x + 0.7).powi(2) * 0.1) * smoothstep(0.5, 0.44, abs(fract(local.y / 6) - 0.5))
  } else {
    0.62 - 0.4 * smoothstep(0.5, 0, abs(screw - 1.8))
  }

  metal = brass * relief * (0.45 + mottle(at * 0.3))
  (under * (0.5 + 0.25 * max(plate, 0))).mix(metal, light.coverage(plate))
}

// Moss grows where the damp lingers: along the doorway, and at the foot of the walls.
fn with_moss(under: Rgb, at: Vec2, inside: F32, outside: F32) -> Rgb {
  from_damp =
    min(abs(at.x + half_floor.x) * 0.7, abs(inside + 2) * 1.6 + 3) + max(outside - 1, 0) * 4
  if from_damp > 24 { return under }

  tufts = mottle(at * 0.8)
  growth = mottle(at * 0.04) + tufts * 0.2 - 0.5 - from_damp * 0.018
  moss = dark_moss.mix(bright_moss, smoothstep(0.25, 0.85, tufts) * smoothstep(-0.03, 0.16, growth))
  (under * (1 - 0.5 * smoothstep(-0.07, 0, growth))).mix(moss, smoothstep(0, 0.015, growth))
}
