// The layout of a letter, which follows from its id. Places are in millimeters from its middle.
// Both the paper that's eaten and the picture that's printed on it are made from this.
import shading { Vec2, random, saturate, vec2 }

// Which side of the envelope lies upward.
pub type Side = address | flap

// A `keepsake` is a loose stamp that the writer has tucked inside.
pub data Design { id: Int, size: Vec2, side: Side, keepsake: Vec2 }

// What's shown on a stamp.
pub type Picture = lighthouse | sailboat | toadstool | swallow | tulip | moonrise | cottage

pub const stamp_size = vec2(21, 25)

const sizes = [vec2(162, 108), vec2(146, 96), vec2(178, 98), vec2(132, 104), vec2(154, 100)]

pub fn Design.new(id: Int) -> Design {
  size = sizes[id.floor_mod(sizes.size)]
  side: Side = if id % 3 == 1 { :flap } else { :address }
  keepsake = size * vec2(-0.31 + 0.1 * random(2 * id), 0.46 * random(2 * id + 1) - 0.23)
  Design { id, size, side, keepsake }
}

// A number from 0 to 1 that's always the same for this letter and this `salt`.
pub fn Design.chance(self, salt: Int) -> F32 { random(@id * 4099 + salt) }

pub fn Design.stamp_picture(self) -> Picture { Picture.all[@id.floor_mod(Picture.all.size)] }

pub fn Design.keepsake_picture(self) -> Picture {
  Picture.all[(@id + 3).floor_mod(Picture.all.size)]
}

// The middle of the postage stamp, on the address side.
pub fn Design.stamp(self) -> Vec2 { vec2(@size.x / 2 - 19, 20 - @size.y / 2) }

pub fn Design.flap_tip(self) -> Vec2 { vec2(0, @size.y * 0.14) }

// Glue oozes from under the stamp and along the flap, and soaks through over the keepsake.
pub fn Design.is_glued(self, at: Vec2) -> Bool {
  if distance_to_stamp(at, @keepsake) < 3 { return true }
  match @side {
    :address => 0 < distance_to_stamp(at, @stamp()) < 4
    :flap => distance_to_line(vec2(-at.x.abs(), at.y), @size * -0.5, @flap_tip()) < 3.2
  }
}

// This is zero anywhere on the stamp.
pub fn distance_to_stamp(at: Vec2, stamp: Vec2) -> F32 {
  ((at - stamp).abs() - stamp_size / 2).max(Vec2.zero()).length()
}

fn distance_to_line(at: Vec2, from: Vec2, to: Vec2) -> F32 {
  along = saturate((at - from).dot(to - from) / (to - from).length_squared())
  (at - from.mix(to, along)).length()
}
