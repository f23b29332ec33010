// Textures that are made from the rules' grids, with a pixel for each cell.
import graphics { Sampler, Texture }
import shading { Rgba, Vec2, vec2 }

pub fn from_grid(pixels: [u32], columns: Size) -> Texture {
  graphics.create_texture(pixels, columns, sampler: Sampler {
    repeats: false,
    srgb: false,
    mipmaps: false,
  })
}

// The average of four samples that lie `spread` from uv. It rounds off the corners of cells.
pub fn blurred(texture: Texture, uv: Vec2, spread: Vec2) -> Rgba {
  mirrored = vec2(spread.x, -spread.y)
  one_diagonal = texture.sample(uv + spread) + texture.sample(uv - spread)
  (one_diagonal + texture.sample(uv + mirrored) + texture.sample(uv - mirrored)) / 4
}
