// The test dummies, and the foreman who watches them. They're drawn in meters.
import browser
import math { pi }
import ../replay { Act, Pose }
import ../rules/ride { Trousers }
import ./pen { Pen, Point, cream, disc, gold, ink, line, moved, oval, plate, polygon, red, ring }

const plastic = "#ffd84d"

pub table cloth_color(trousers: Trousers) -> Literal {
  :trunks    => "#20c9d6"
  :corduroy  => "#a886ff"
  :denim     => "#4f8cf0"
  :tracksuit => "#45d06f"
  :satin     => "#f46ad9"
}

pub fn draw(pen: Pen, trousers: Trousers, pose: Pose, time: F64) {
  moved(pen, (pose.x, pose.y), () => {
    if pose.act is :floating(seconds) { splash(pen, seconds) }
    pen.rotate(pose.tilt)
    pen.scale(1.2, 1.2)
    if pose.act == :parachuting { parachute(pen, cloth_color(trousers)) }
    body(pen, trousers, pose.act, time)
    if pose.act is :floating(_) { life_ring(pen) }
  })
}

fn body(pen: Pen, trousers: Trousers, act: Act, time: F64) {
  lean = if act == :sulking { 0.16 } else { -0.14 }
  shoulder = (lean - 0.15, 0.72)
  line(pen, plastic, 0.36, [(-0.15, 0.3), shoulder])
  legs(pen, trousers)
  head(pen, (lean * 2.2 - 0.15, if act == :sulking { 1.02 } else { 1.1 }))
  wave = 0.14 * (time * 11.0).sin()
  hand = match act {
    :sliding => (0.3, 0.5)
    :sulking => (0.1, 0.25)
    :cheering | :tumbling | :floating(_) => (0.22 + wave, 1.3)
    :parachuting => (0.1, 1.35)
  }

  line(pen, "#e5b22b", 0.14, [shoulder, (0.06, (shoulder.1 + hand.1) / 2.0 - 0.08), hand])
}

fn legs(pen: Pen, trousers: Trousers) {
  hip = (-0.15, 0.17)
  knee = (0.3, 0.28)
  ankle = (0.72, 0.13)
  line(pen, plastic, 0.16, [knee, ankle, (0.85, 0.3)])
  disc(pen, cloth_color(trousers), (-0.15, 0.22), 0.22)
  covered: List<Point> = if trousers == :trunks { [hip, (0.16, 0.25)] } else { [hip, knee, ankle] }
  if trousers == :trunks { line(pen, plastic, 0.18, [hip, knee]) }
  line(pen, cloth_color(trousers), 0.29, covered)
  match trousers {
    :trunks => for x in [-0.2, 0.0, 0.18] { disc(pen, "#fff", (x, 0.2 + x * 0.3), 0.045) }
    :corduroy => for rib in [-0.08, 0.0, 0.08] {
      line(pen, "#5c3bb0", 0.03, covered.map(((x, y)) => (x, y + rib)))
    }
    :denim => plate(pen, "#b9d4ff", ankle, 0.12, 0.3, 0.04)
    :tracksuit => line(pen, "#fff", 0.07, covered)
    :satin => line(pen, "#ffd9f7", 0.06, [(0.0, 0.28), (0.28, 0.35), (0.45, 0.3)])
  }
}

// It has a crash test's quartered target for a face.
fn head(pen: Pen, center: Point) {
  disc(pen, plastic, center, 0.26)
  ring(pen, ink, 0.03, center, 0.15)
  pen.fill_style = ink
  for start in [0.0, pi] {
    pen.begin_path()
    pen.move_to(center.0, center.1)
    pen.arc(center.0, center.1, 0.15, start, start + pi / 2.0)
    pen.fill()
  }
}

fn parachute(pen: Pen, color: Str) {
  for x in [-1.2, -0.4, 0.4, 1.2] { line(pen, cream, 0.025, [(-0.15, 0.8), (x, 2.3)]) }
  for (cloth, width) in [(color, 1.25), ("#fff4dc", 0.45)] {
    pen.fill_style = cloth
    pen.begin_path()
    pen.ellipse(0, 2.3, width, 0.95, 0, 0, pi)
    pen.fill()
  }
}

fn life_ring(pen: Pen) {
  plate(pen, cream, (0.0, 0.08), 1.3, 0.34, 0.17)
  for x in [-0.33, 0.33] { plate(pen, red, (x, 0.08), 0.22, 0.34) }
}

fn splash(pen: Pen, seconds: F64) {
  oval(pen, "rgb(200 215 255 / 0.3)", (0.0, -0.1), 1.4, 0.18)
  if seconds > 1.0 { return }
  for drop in -4..=4 {
    rise = (7.0 - F64(drop.abs()) * 0.7) * seconds - 7.0 * seconds * seconds
    if rise > 0.0 {
      disc(pen, "#cfe6ff", (F64(drop) * (0.15 + 0.6 * seconds), rise * 1.5), 0.14)
    }
  }
}

// He stands behind the mat with a clipboard, and faces up the slide.
pub fn foreman(pen: Pen, x: F64, time: F64) {
  moved(pen, (x, 0.45), () => {
    for side in [-0.17, 0.17] { line(pen, ink, 0.26, [(side, 0.13), (side, 0.9)]) }
    oval(pen, "#ff7b39", (0.0, 1.25), 0.5, 0.6)
    plate(pen, cream, (0.0, 1.1), 0.94, 0.11)
    nod = 0.02 * (time * 2.0).sin()
    disc(pen, "#f0b98d", (-0.05, 2.05 + nod), 0.3)
    disc(pen, ink, (-0.2, 2.1 + nod), 0.04)
    oval(pen, "#fff", (-0.23, 1.95 + nod), 0.17, 0.07)
    oval(pen, ink, (-0.02, 2.33 + nod), 0.29, 0.19)
    line(pen, ink, 0.08, [(-0.44, 2.23 + nod), (0.36, 2.23 + nod)])
    polygon(pen, cream, [(-0.95, 1.7), (-0.6, 1.78), (-0.45, 1.2), (-0.8, 1.12)])
    line(pen, "#f0b98d", 0.16, [(0.0, 1.5), (-0.25, 1.25), (-0.55, 1.3)])
    disc(pen, gold, (-0.3, 1.62), 0.07)
  })
}
