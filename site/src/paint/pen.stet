// Small shapes that every part of the picture is made from.
import browser
import math { tau }

pub type Pen = CanvasRenderingContext2D
pub type Point = (F64, F64)

pub const ink = "#2a1b3d"
pub const cream = "#fff4dc"
pub const red = "#d93f4c"
pub const gold = "#ffd257"
pub const chalk_blue = "#9fdcff"

fn trace_path(pen: Pen, points: [Point]) {
  pen.begin_path()
  for (x, y) in points { pen.line_to(x, y) }
}

pub fn line(pen: Pen, color: Str, width: F64, points: [Point]) {
  pen.stroke_style = color
  pen.line_width = width
  trace_path(pen, points)
  pen.stroke()
}

pub fn polygon(pen: Pen, color: Str, points: [Point]) {
  pen.fill_style = color
  trace_path(pen, points)
  pen.fill()
}

pub fn oval(pen: Pen, color: Str, center: Point, across: F64, up: F64) {
  pen.fill_style = color
  pen.begin_path()
  pen.ellipse(center.0, center.1, across, up, 0, 0, tau)
  pen.fill()
}

pub fn disc(pen: Pen, color: Str, center: Point, radius: F64) {
  oval(pen, color, center, radius, radius)
}

pub fn ring(pen: Pen, color: Str, width: F64, center: Point, radius: F64) {
  pen.stroke_style = color
  pen.line_width = width
  pen.begin_path()
  pen.arc(center.0, center.1, radius, 0, tau)
  pen.stroke()
}

// A rectangle with round corners, placed by its middle.
pub fn plate(pen: Pen, color: Str, center: Point, width: F64, height: F64, radius: F64 = 0.0) {
  pen.fill_style = color
  pen.begin_path()
  pen.round_rect(center.0 - width / 2.0, center.1 - height / 2.0, width, height, radius)
  pen.fill()
}

// A glint with four points.
pub fn twinkle(pen: Pen, color: Str, center: Point, size: F64) {
  (x, y) = center
  waist = size * 0.22
  polygon(pen, color, [
    (x - size, y), (x - waist, y + waist), (x, y + size), (x + waist, y + waist),
    (x + size, y), (x + waist, y - waist), (x, y - size), (x - waist, y - waist),
  ])
}

// Centered words, for a pen whose y points up. Browsers round tiny fonts, so this scales a large
// one.
pub fn words(pen: Pen, color: Str, center: Point, size: F64, text: Str) {
  moved(pen, center, () => {
    pen.scale(size / 40.0, -size / 40.0)
    pen.font = "bold 40px 'Trebuchet MS', system-ui, sans-serif"
    pen.text_align = :center
    pen.text_baseline = :middle
    pen.fill_style = color
    pen.fill_text(text, 0, 2)
  })
}

// Draws with the origin somewhere else, and then puts the pen back as it was.
pub fn moved(pen: Pen, origin: Point, draw: fn()) {
  pen.save()
  pen.translate(origin.0, origin.1)
  draw()
  pen.restore()
}

// A number from 0 to 1 that looks random, but is the same on every frame.
pub fn scatter(seed: Int) -> F64 { ((F64(seed) * 12.9898).sin() * 43758.5453).floor_mod(1.0) }
