// The slide itself, seen from a little above so that its panels show. It's drawn in meters.
import ../rules/jobs { Job, Mark }
import ../rules/slide { Slide, meters, panel_length }
import ../rules/surface { Coats, Surface, most_coats }
import ./pen {
  Pen, Point, chalk_blue, cream, disc, gold, ink, line, plate, polygon, red, ring, scatter, twinkle,
  words,
}

// Riders go along the middle of the surface, which reaches this far above and below them.
const half_depth = 0.45
const panel_width = meters(panel_length)

pub table shine_color(coats: Coats) -> Str {
  0    => "#8b6f6b"
  1    => "#d1833f"
  2    => "#ffc23d"
  else => "#fffbe6"
}

// `left` and `right` are the edges of the screen.
pub fn draw(pen: Pen, job: Job, surface: Surface, left: F64, right: F64, time: F64) {
  // Where the coats are hidden, neither a ring nor a slate gives them away.
  claim if not job.shows_coats { ring never called }
  claim before words(_, _, _, _, text) { job.shows_coats or text is "KEEP DULL" | "SHINE ×?" }

  // A night's job has no marks, and then nothing of the chalk is drawn.
  claim if job.marks.is_empty() {
    chalk never called and ring never called and words never called
  }

  for mark in job.marks { chalk(pen, job, mark) }
  for panel, coats in surface.coats {
    start = F64(panel) * panel_width
    if start + panel_width < left or start > right { continue }
    edge = outline(job.slide, panel, panel + 1)
    board(pen, edge, coats)
    glints(pen, job.slide, panel, coats, time)
    bulbs(pen, job.slide, start, coats, if job.shows_coats { job.coats_wanted(panel) } else { 0 })
  }
}

// Points along the middle of the panels from `from` up to `to`.
pub fn outline(slide: Slide, from: Int, to: Int) -> List<Point> {
  List.filled_by((to - from) * 4 + 1, i => {
    x = (F64(from) + F64(i) / 4.0) * panel_width
    (x, slide.height(x))
  })
}

fn raised(points: [Point], by: F64) -> List<Point> { points.map(((x, y)) => (x, y + by)) }

fn band(pen: Pen, color: Str, edge: [Point], bottom: F64, top: F64) {
  polygon(pen, color, raised(edge, top) + raised(edge, bottom).reversed())
}

fn board(pen: Pen, edge: [Point], coats: Coats) {
  band(pen, shine_color(coats), edge, -half_depth, half_depth)
  band(pen, "rgb(42 27 61 / 0.18)", edge, half_depth - 0.16, half_depth)
  if coats == 0 {
    for grain in [-0.22, 0.08] { line(pen, "#7b605f", 0.035, raised(edge, grain)) }
  } else {
    line(pen, "rgb(255 255 255 / {0.25 * F64(coats)})", 0.09, raised(edge[1..4], -0.14))
  }

  band(pen, red, edge, -half_depth - 0.6, -half_depth)
  (x, y) = edge[0]
  line(pen, "rgb(42 27 61 / 0.55)", 0.05, [(x, y + half_depth), (x, y - half_depth - 0.58)])
  line(pen, red, 0.16, raised(edge, half_depth + 0.04))
  line(pen, cream, 0.07, raised(edge, -half_depth))
}

fn glints(pen: Pen, slide: Slide, panel: Int, coats: Coats, time: F64) {
  for glint in 1..coats {
    seed = panel * most_coats + glint
    x = (F64(panel) + 0.15 + 0.7 * scatter(seed)) * panel_width
    size = 0.3 * max((time * 2.5 + scatter(seed + 1) * 20.0).sin(), 0.0)
    twinkle(pen, "#fff", (x, slide.height(x) + 0.15 + 0.4 * scatter(seed + 2)), size)
  }
}

// Each coat lights a bulb, so the polish can be read without telling colors apart. A ring shows a
// coat that the chalk still asks for.
fn bulbs(pen: Pen, slide: Slide, start: F64, coats: Coats, wanted: Coats) {
  for bulb in 0..most_coats {
    x = start + panel_width / 2.0 + 0.4 * F64(bulb - 1)
    place = (x, slide.height(x) - half_depth - 0.32)
    if bulb < coats {
      disc(pen, "rgb(255 226 130 / 0.4)", place, 0.23)
      disc(pen, "#fff6c2", place, 0.135)
    } else {
      disc(pen, "#9a2a42", place, 0.11)
      if bulb < wanted { ring(pen, gold, 0.05, place, 0.135) }
    }
  }
}

pub fn mark_color(mark: Mark) -> Str {
  if mark.coats == 0 { chalk_blue } else { gold }
}

pub fn mark_words(job: Job, mark: Mark) -> Text {
  if mark.coats == 0 { return "KEEP DULL" }
  if job.shows_coats { "SHINE ×{mark.coats}" } else { "SHINE ×?" }
}

// A stripe under the marked panels, with a slate hanging from it.
fn chalk(pen: Pen, job: Job, mark: Mark) {
  color = mark_color(mark)
  band(pen, color, outline(job.slide, mark.from, mark.to), -half_depth - 0.82, -half_depth - 0.5)
  x = F64(mark.from + mark.to) / 2.0 * panel_width
  y = min(job.slide.height(x - 1.6), min(job.slide.height(x), job.slide.height(x + 1.6))) - 2.15
  for side in [x - 1.1, x + 1.1] {
    line(pen, color, 0.04, [(side, y), (side, job.slide.height(side) - 1.0)])
  }

  plate(pen, color, (x, y), 3.3, 0.96, 0.2)
  plate(pen, ink, (x, y), 3.18, 0.84, 0.15)
  words(pen, color, (x, y), 0.46, mark_words(job, mark))
}

test "a slate gives its coats, unless the rain has washed them off" {
  (camel, kraken) = (Job(:camel), Job(:kraken))
  expect camel.marks[..4].map(mark => mark_words(camel, mark))
    == ["KEEP DULL", "SHINE ×1", "KEEP DULL", "SHINE ×2"]
  expect kraken.marks[..2].map(mark => mark_words(kraken, mark)) == ["SHINE ×?", "KEEP DULL"]
}
