// Makes a letter's paper. A net of tough fibers runs through it, with soft pulp in the meshes, so
// what the snails leave is lace.
import shading { Vec2, exp, ln, noise, vec2 }
import ./design { Design, distance_to_stamp }
import ./paper { Cell, Layers, Paper, layer_count }

const mesh_size: F32 = 12.5

// The net has this many meshes each way, which is more than any letter needs.
const net_size = 20

pub fn make_paper(design: Design) -> Paper {
  meshes = List.filled_by(net_size * net_size, index => mesh_center(design, index))
  (columns, rows) = (design.size.x.to_int_clamped(1, 200), design.size.y.to_int_clamped(1, 200))
  Paper(columns, rows, point => Cell {
    tough: toughness(design, meshes, point.to_mm()),
    is_glued: design.is_glued(point.to_mm()),
  })
}

// The meshes lie in a honeycomb that has been shaken a little.
fn mesh_center(design: Design, index: Int) -> Vec2 {
  (column, row) = (index % net_size, index / net_size)
  shake = vec2(design.chance(100 + 2 * index) * 0.5, design.chance(101 + 2 * index) * 0.8)
  vec2(F32(column) + F32(row % 2) * 0.5, F32(row) + 0.1) + shake
}

fn toughness(design: Design, meshes: [Vec2], at: Vec2) -> Layers {
  // A stamp's ink is bitter, so snails eat down to it and no further.
  if design.side == :address and distance_to_stamp(at, design.stamp()) < 0.6 { return layer_count }
  if distance_to_stamp(at, design.keepsake) < 2.5 { return 2 }

  to_edge = design.size / 2 - at.abs()
  from_fiber = min(distance_to_fiber(meshes, at), min(to_edge.x, to_edge.y) - 1)
  reach = (F32(layer_count) + 1.9 - from_fiber * 3.4).ceil().to_int_clamped(0, layer_count)

  // The paper's quality drifts, so some parts are grazed to the lining and others right through.
  drift = at / 44 + vec2(design.chance(1), design.chance(2)) * 90
  fibers = fiber_layers(noise(drift))
  pulp = if design.is_glued(at) { 0 } else { pulp_layers(noise(drift + 17.3)) }
  max(min(reach, fibers), pulp)
}

fn fiber_layers(quality: F32) -> Layers {
  if quality > 0.4 { 4 } else { 3 }
}

fn pulp_layers(quality: F32) -> Layers {
  if quality > 0.8 { 3 } else if quality < 0.2 { 2 } else { 0 }
}

// Fibers run midway between the centers of meshes. Blending the distances to all the near ones
// rounds the corners of the holes.
fn distance_to_fiber(meshes: [Vec2], at: Vec2) -> F32 {
  place = at / mesh_size + F32(net_size) / 2
  (column, row) = (place.x.to_int_clamped(1, net_size - 2), place.y.to_int_clamped(1, net_size - 2))
  var total: F32 = 0, nearest: F32 = 0
  for y in row - 1..=row + 1 {
    for x in column - 1..=column + 1 {
      pull = exp((meshes[y * net_size + x] - place).length() * -9)
      total += pull
      nearest = max(nearest, pull)
    }
  }

  ln(nearest / (total - nearest)) / 9 * mesh_size / 2 + 0.25
}
