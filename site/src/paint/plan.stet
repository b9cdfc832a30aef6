// A small plan of the whole slide, for when the main picture shows only a part. It's drawn in the
// canvas's own pixels, with y pointing down.
import browser
import ../rules/ride { Ride }
import ../rules/shift { Shift }
import ../rules/slide { Slide, meters }
import ./chute { mark_color, outline, shine_color }
import ./flags
import ./pen { Pen, Point, disc, ink, line, moved, plate }

pub const width = 720.0
pub const height = 128.0
const margin = 24.0

// Flags are drawn in meters, with this many pixels to each.
const flag_scale = 22.0

pub fn draw(pen: Pen, shift: Shift, rides: [Ride]) {
  slide = shift.job.slide
  pen.clear_rect(0, 0, width, height)
  for mark in shift.job.marks {
    edge = outline(slide, mark.from, mark.to)
    (left, right) = (place(slide, edge[0]).0, place(slide, edge[edge.size - 1]).0)
    plate(
      pen,
      mark_color(mark),
      ((left + right) / 2.0, height - 12.0),
      right - left - 2.0,
      7.0,
      3.5,
    )
  }

  for panel, coats in shift.surface.coats {
    line(
      pen,
      shine_color(coats),
      12.0,
      outline(slide, panel, panel + 1).map(it => place(slide, it)),
    )
  }

  moved(pen, (0.0, 0.0), () => {
    pen.scale(flag_scale, -flag_scale)
    flags.draw(pen, rides, x => {
      (across, down) = place(slide, (x, slide.height(x)))
      (across / flag_scale, -down / flag_scale)
    })
  })

  (x, y) = place(slide, (shift.skater.x(), shift.skater.height(slide)))
  disc(pen, ink, (x, y - 12.0), 11.0)
  disc(pen, "#ff8fc7", (x, y - 12.0), 8.0)
}

fn place(slide: Slide, point: Point) -> Point {
  x = margin + (width - 2.0 * margin) * point.0 / meters(slide.length())
  (x, 100.0 - 70.0 * point.1 / slide.height(0.0))
}
