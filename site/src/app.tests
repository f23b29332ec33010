import shading { Vec2 }
import test_tabs { BrowserTab, TestColor, css, open_blank_tab, open_tab, wait }
import ./rules/design { Design }
import ./rules/geometry { Point }

with test_tabs

const window = vec2(714, 438)

fn open_mailbox() -> BrowserTab {
  tab = open_blank_tab()
  tab.add_gpu()
  tab.resize(714, 438)
  tab.set_frame_rate(4)
  tab.visit("/")
  look(tab)
  tab
}

// A test's GPU is slow, so it only draws when the test is about to look.
fn look(tab: BrowserTab) {
  tab.set_gpu_drawing(true)
  wait(500ms)
  tab.set_gpu_drawing(false)
}

// The window's place for one in the mailbox. At this size there are 1.5 pixels to a millimeter.
fn on_screen(at: Vec2) -> Vec2 { (at + vec2(8, 0)) * 1.5 + window / 2 }

fn color_at(tab: BrowserTab, at: Vec2) -> TestColor {
  tab.color_at(css("canvas"), F64(on_screen(at).x), F64(on_screen(at).y))
}

test "the mailbox has red walls and a green floor" {
  set_time_limit(2m)
  tab = open_mailbox()
  (wall, floor) = (color_at(tab, vec2(215, 0)), color_at(tab, vec2(196, 4)))
  expect wall.r > wall.g + 50
  expect floor.g > floor.r + 15
}

// The page starts from this mailbox too, so a test can work out where things should be drawn.
fn first_mailbox() -> Mailbox { Mailbox(3) }

fn on_top_letter(local: Vec2) -> Vec2 {
  first_mailbox().heap.letters[6].pose.to_mailbox(Point.from_mm(local)).to_mm()
}

test "the top letter is pink, with amber glue and a red toadstool on its stamp" {
  set_time_limit(2m)
  tab = open_mailbox()
  paper = color_at(tab, on_top_letter(vec2(60, 42)))
  glue = color_at(tab, on_top_letter(Design(9).keepsake))
  expect paper.r > paper.g + 20 and paper.b > 150
  expect glue.r > 180 and glue.b < 130

  toadstool = color_at(tab, on_top_letter(Design(9).stamp() + vec2(0, -2)))
  expect toadstool.r > 140 and toadstool.g < 70
}

test "a browser with no GPU is told so" {
  expect open_tab("/").is_visible("This page needs a browser that has WebGPU.")
}
