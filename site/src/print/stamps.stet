// The village's postage stamps.
import browser
import ../rules/design { Picture, stamp_size }
import ./pen { Pen, circle, fill, rectangle, stroke, use_type }

// A picture has a sky, a `dark` shape and then a `pale` one. They lie within 8 mm of its middle.
data Issue { price: Str, sky: Str, ink: Str, dark: Str, pale: Str }

const stamp_paper = "#fffaee"

const lighthouse = Issue {
  price: "2d",
  sky: "#f08a4b",
  ink: "#1d3f6e",
  dark: "M-9 4Q-6 2-3 4T3 4T9 3V9H-9Z M-1.8-5.6L0-8L1.8-5.6Z",
  pale: "M-2.4 5L-1.2-5.4H1.2L2.4 5Z M-1.6-2H1.6L1.8 0H-1.8Z M2-5L9-7.5V-2.5Z M-2-5L-9-7.5V-2.5Z",
}

const sailboat = Issue {
  price: "3d",
  sky: "#4fb0d1",
  ink: "#14456f",
  dark: "M-9 5Q-7 3.5-4.5 5T0 5T4.5 5T9 5V9H-9Z M-5.5 1.6H6L4 4H-4Z",
  pale: "M0-8.5Q5-4 5.5 1H0Z M-.7-6.5V1H-5.5Z",
}

const toadstool = Issue {
  price: "1d",
  sky: "#7fb069",
  ink: "#b5261e",
  dark: "M-7 0C-7-10 7-10 7 0Z",
  pale: "M-1.4 0H1.4L2.3 6H-2.3Z M-5-2.4a1 1 0 1 0 0-.01 M-1.5-5a1.2 1.2 0 1 0 0-.01 M2.4-2.8a1 1 0 1 0 0-.01",
}

const swallow = Issue {
  price: "6d",
  sky: "#f3c23f",
  ink: "#2b2d5c",
  dark: "M6-3L4-2Q3 1-1 2L-5 6L-3.4 2.2L-8 2.6L-2 0Q-2-3-6-8Q0-7 1.6-3Q3-4.6 4.4-3.4Z",
  pale: "M3-7a1.7 1.7 0 1 0 0-.01 M3.6-2Q2.6.6-1 1.6Q1.4-.4 3.6-2",
}

const tulip = Issue {
  price: "4d",
  sky: "#e2577f",
  ink: "#1f5c46",
  dark: "M-.4-1H.4V7H-.4Z M.4 7Q1 1 6-1Q5.6 5 .4 7 M-.4 7Q-1 2-6 .4Q-5 6-.4 7",
  pale: "M-3.4-8L-1.4-6L0-8.6L1.4-6L3.4-8C5 1.6-5 1.6-3.4-8",
}

const moonrise = Issue {
  price: "9d",
  sky: "#7a62bd",
  ink: "#251b4d",
  dark: "M-9 5Q-4 2.6 1 4V0L2.6-6L4.2 0V1.6H7.4L9 4V9H-9Z",
  pale: "M-3-8A3.6 3.6 0 1 0 0-2.6A3.2 3.2 0 0 1-3-8 M2.2 1H3V2.6H2.2Z",
}

const cottage = Issue {
  price: "5d",
  sky: "#45b3a0",
  ink: "#8a2f23",
  dark: "M-7.4 0L-4.4-5H2.6V-7.4H4.2V-5L7.4 0Z",
  pale: "M-6 0H6V7H-6Z M-1 2H1V7H-1Z M-4.6 2H-2.6V4H-4.6Z M2.6 2H4.6V4H2.6Z",
}

table issue_of(picture: Picture) -> Issue {
  :lighthouse => lighthouse
  :sailboat   => sailboat
  :toadstool  => toadstool
  :swallow    => swallow
  :tulip      => tulip
  :moonrise   => moonrise
  :cottage    => cottage
}

// Prints a stamp about the pen's origin.
pub fn print_stamp(pen: Pen, picture: Picture) {
  issue = issue_of(picture)
  stroke(pen, "#0004", 0.5, perforated_edge())
  fill(pen, stamp_paper, perforated_edge())

  frame = rectangle(stamp_size / 2 - 1.9)
  pen.save()
  pen.clip(Path2D(frame), :nonzero)
  fill(pen, issue.sky, frame)
  fill(pen, issue.ink, issue.dark)
  fill(pen, stamp_paper, issue.pale)
  fill(pen, issue.ink, "M-9 6.4H9V11H-9Z")
  use_type(pen, stamp_paper, 2.5)
  pen.fill_text("POSTAGE {issue.price}", 0, 9.4, max_width: 15)
  pen.restore()
}

// The place in an album where a stamp will go.
pub fn print_outline(pen: Pen) { stroke(pen, "#8a7656", 0.25, perforated_edge()) }

fn perforated_edge() -> Text {
  (across, down) = (stamp_size.x / 20 - 0.6, stamp_size.y / 24 - 0.6)
  "M{stamp_size.x / -2} {stamp_size.y / -2}"
    + "h{across}a.6 .6 0 0 0 1.2 0h{across}".repeat(10)
    + "v{down}a.6 .6 0 0 0 0 1.2v{down}".repeat(12)
    + "h{-across}a.6 .6 0 0 0 -1.2 0h{-across}".repeat(10)
    + "v{-down}a.6 .6 0 0 0 0 -1.2v{-down}".repeat(12)
}

pub fn print_postmark(pen: Pen, day: Int) {
  ink = "#2a223399"
  stroke(pen, ink, 0.4, circle(0.0, 0.0, 10.0) + circle(0.0, 0.0, 9.0))
  for line in 0..4 {
    stroke(pen, ink, 0.35, "M11 {line * 2}q2.5-1.6 5 0t5 0t5 0t5 0")
  }

  use_type(pen, ink, 2.6)
  pen.fill_text("MUCH", 0, -3.6)
  pen.fill_text("DRIZZLING", 0, 0, max_width: 16)
  pen.fill_text("{day} OCT", 0, 4.8)
}
