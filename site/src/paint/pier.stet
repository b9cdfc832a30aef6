// What the slide stands on, and what's at each end of it. These are drawn in meters.
import ../camera { deck_height, mat_length, sea_level }
import ../rules/jobs { Job }
import ../rules/slide { Slide, meters }
import ./pen { Pen, chalk_blue, cream, disc, gold, ink, line, moved, plate, polygon, red, words }

const timber = "#3d2a55"
const bay = 3.0

// `left` and `right` are the edges of the screen.
pub fn draw(pen: Pen, job: Job, left: F64, right: F64, time: F64) {
  // The sign shows the speed that the dummies are judged by, and the pier has no other number.
  claim words(text: "{job.name.speed_limit}") called
  claim before words(_, _, _, _, text) { text == "{job.name.speed_limit}" or text == "km/h" }

  finish = meters(job.slide.length())
  deck(pen, left, min(right, finish + mat_length))
  for x in multiples(bay, max(left - bay, -bay), min(right, finish - bay)) {
    trestle(pen, job.slide, x)
  }

  moved(pen, (0.0, job.slide.height(0.0)), () => start_hut(pen, time))
  moved(pen, (finish, 0.0), () => {
    landing_mat(pen)
    speed_sign(pen, job.name.speed_limit)
  })
}

fn multiples(spacing: F64, from: F64, to: F64) -> List<F64> {
  first = (from / spacing).ceil()
  count = ((to / spacing).floor() - first + 1.0).to_int_clamped(0, 1000)
  List.filled_by(count, i => (first + F64(i)) * spacing)
}

fn deck(pen: Pen, left: F64, right: F64) {
  if right < left { return }
  for x in multiples(bay, left - bay, right - 0.3) {
    line(pen, ink, 0.4, [(x, deck_height - 0.3), (x, sea_level)])
    line(pen, "rgb(200 215 255 / 0.35)", 0.09, [
      (x - 0.6, sea_level - 0.1),
      (x + 0.6, sea_level - 0.1),
    ])
    if x + bay < right {
      line(pen, ink, 0.12, [
        (x, sea_level + 0.8),
        (x + bay / 2.0, deck_height),
        (x + bay, sea_level + 0.8),
      ])
    }
  }

  middle = (left + right) / 2.0
  plate(pen, "#5b3a5c", (middle, deck_height - 0.25), right - left, 0.5)
  plate(pen, "#b9808a", (middle, deck_height), right - left, 0.1)
}

// One bay of the frame: two posts, and as many crosses as fit between them.
fn trestle(pen: Pen, slide: Slide, x: F64) {
  (near, far) = (slide.height(x) - 0.6, slide.height(x + bay) - 0.6)
  line(pen, timber, 0.22, [(x, deck_height), (x, near)])
  line(pen, timber, 0.22, [(x + bay, deck_height), (x + bay, far)])
  for level in multiples(bay, bay, min(near, far) - deck_height) {
    (top, bottom) = (deck_height + level, deck_height + level - bay)
    line(pen, timber, 0.09, [(x, bottom), (x + bay, top), (x, top), (x + bay, bottom)])
  }
}

fn start_hut(pen: Pen, time: F64) {
  for x in [-2.8, -0.2] { line(pen, cream, 0.14, [(x, 0.0), (x, 3.2)]) }
  plate(pen, "#8b6f6b", (-1.55, 0.0), 3.1, 0.9)
  plate(pen, red, (-1.55, -0.72), 3.1, 0.55)
  line(pen, cream, 0.08, [(-1.5, 4.8), (-1.5, 6.0)])
  polygon(pen, gold, [(-1.5, 6.0), (-0.3, 5.7 + 0.1 * (time * 4.0).sin()), (-1.5, 5.35)])
  for stripe in 0..7 {
    (x, color) = (-3.6 + 0.6 * F64(stripe), if stripe % 2 == 0 { red } else { cream })
    polygon(pen, color, [(x, 3.2), (-1.5, 5.0), (x + 0.6, 3.2)])
    disc(pen, color, (x + 0.3, 3.2), 0.29)
  }
}

fn landing_mat(pen: Pen) {
  for x in [1.5, 4.0, mat_length - 0.5] { line(pen, timber, 0.22, [(x, deck_height), (x, -0.6)]) }
  plate(pen, "#1f7a78", (mat_length / 2.0, -0.6), mat_length, 0.8, 0.15)
  plate(pen, "#39b3a3", (mat_length / 2.0, 0.0), mat_length, 0.9, 0.15)
  for square in 0..8 {
    (column, row) = (square % 2, square / 2)
    place = (0.11 + 0.225 * F64(column), -0.34 + 0.225 * F64(row))
    plate(pen, if (column + row) % 2 == 0 { ink } else { cream }, place, 0.225, 0.225)
  }
}

fn speed_sign(pen: Pen, limit: Int) {
  line(pen, cream, 0.14, [(0.2, 0.5), (0.2, 3.0)])
  disc(pen, red, (0.2, 3.6), 1.1)
  disc(pen, "#fff", (0.2, 3.6), 0.87)
  words(pen, ink, (0.2, 3.74), 0.88, "{limit}")
  words(pen, ink, (0.2, 3.16), 0.32, "km/h")
}

// These keep the apprentice on the slide, and are taken away for the dummies.
pub fn bumpers(pen: Pen, slide: Slide) {
  for x in [-0.55, meters(slide.length()) + 0.55] {
    y = slide.height(x)
    plate(pen, chalk_blue, (x, y + 0.55), 0.7, 1.6, 0.33)
    for stripe in [0.25, 0.85] { plate(pen, "#fff", (x, y + stripe), 0.7, 0.2) }
  }
}
