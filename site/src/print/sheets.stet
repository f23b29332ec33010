// What's printed on a letter's cover, and on the page inside it.
import browser
import graphics { Texture }
import shading { direction, vec2 }
import ../rules/design { Design }
import ./pen {
  Pen, circle, fill, placed, print_sheet, rectangle, stroke, use_handwriting, use_type,
}
import ./stamps { print_postmark, print_stamp }
import ./words { Words }

const inks = ["#22305e", "#3b2a22", "#1f4a45", "#4a2450"]

fn ink_of(design: Design) -> Str { inks[design.id.floor_mod(inks.size)] }

pub fn print_cover(design: Design, color: Str) -> Texture {
  print_sheet(design.size, color, pen => {
    if design.id % 8 is 2 | 4 { print_airmail_border(pen, design) }
    match design.side {
      :address => {
        print_address(pen, design)
        print_postage(pen, design)
      }
      :flap => {
        print_flaps(pen, design)
        print_sender(pen, design)
      }
    }
  })
}

fn print_airmail_border(pen: Pen, design: Design) {
  pen.save()
  pen.clip(Path2D(rectangle(design.size / 2) + rectangle(design.size / 2 - 4)), :evenodd)
  for stripe in -16..16 {
    color = if stripe % 2 == 0 { "#cf3b32" } else { "#2a519c" }
    fill(pen, color, "M{stripe * 12 + 60} -60h7l-120 120h-7Z")
  }

  pen.restore()
}

fn print_address(pen: Pen, design: Design) {
  words = Words(design.id)
  placed(pen, vec2(design.size.x * -0.1, 4), design.chance(5) * 0.06 - 0.04, () => {
    room = F64(design.size.x) * 0.5
    use_handwriting(pen, ink_of(design), 8.0)
    pen.text_align = :left
    pen.fill_text(words.to, 0, 0, max_width: room)
    pen.fill_text(words.house, 4, 11, max_width: room)
    pen.fill_text("Little Sopping", 8, 22, max_width: room - 6.0)
    stroke(pen, ink_of(design), 0.35, "M6 27q26-3 52-1q-16 0-30 3")
  })
}

fn print_postage(pen: Pen, design: Design) {
  placed(pen, design.stamp(), 0, () => print_stamp(pen, design.stamp_picture()))
  placed(pen, design.stamp() + vec2(-23, 3), design.chance(6) * 0.4 - 0.1, () => {
    print_postmark(pen, 1 + design.id % 31)
  })
}

fn print_flaps(pen: Pen, design: Design) {
  (right, bottom, tip) = (design.size.x / 2, design.size.y / 2, design.flap_tip().y)
  (meet_x, meet_y) = (right * 0.2, tip * 0.8 - bottom * 0.2)
  lower = "M{-right} {bottom}L{-meet_x} {meet_y}L0 {tip}L{meet_x} {meet_y}L{right} {bottom}"
  upper = "M{-right} {-bottom}L0 {tip}L{right} {-bottom}"
  fill(pen, "#3a200a0d", lower)
  stroke(pen, "#3a200a44", 0.35, lower)
  fill(pen, "#ffffff26", upper)
  stroke(pen, "#3a200a77", 0.5, upper)
}

fn print_sender(pen: Pen, design: Design) {
  use_handwriting(pen, ink_of(design), 6.0)
  pen.fill_text("from {Words(design.id).from}", 0, 17.0 - F64(design.size.y) / 2.0, max_width: 70)
}

pub fn print_page(design: Design) -> Texture {
  words = Words(design.id)
  lines = ["To {words.to},"] + words.lines(36) + ["Yours ever, {words.from}"]
  print_sheet(design.size, "#fff8e8", pen => {
    (width, spacing) = (F64(design.size.x) - 20.0, F64(design.size.y) / 8.5)
    for index, line in lines {
      baseline = (F64(index) - 2.7) * spacing
      stroke(pen, "#7fa6cc88", 0.25, "M-100 {baseline + 0.6}H100")
      use_handwriting(pen, ink_of(design), 8.5)
      pen.fill_text(line, 0, baseline, max_width: width)
    }

    placed(
      pen,
      design.keepsake,
      design.chance(7) * 0.16 - 0.08,
      () => print_stamp(pen, design.keepsake_picture()),
    )
  })
}
