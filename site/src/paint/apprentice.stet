// The apprentice. She's drawn facing right, in meters from the spot between her slippers.
import browser
import ../rules/skater { Posture, Skater }
import ../rules/slide { Slide }
import ./pen { Pen, Point, cream, disc, gold, ink, line, moved, oval, plate, twinkle }

const skin = "#c98a5e"
const dungarees = "#23c4b0"
const far_dungarees = "#168f86"
const slipper = "#ff8fc7"
const size = 1.25

// `lean` tips her body forward from upright, in radians.
data Figure { hip: Point, lean: F64, feet: [Point; 2], hands: [Point; 2] }

pub fn draw(pen: Pen, slide: Slide, skater: Skater, time: F64) {
  sign = skater.facing.sign()
  (x, is_flying) = (skater.x(), skater.posture is :airborne(_, _))
  tilt = if is_flying { 0.25 * (time * 9.0).sin() } else { slide.contour(x).gradient.atan() }
  moved(pen, (x, slide.height(x)), () => {
    pen.rotate(slide.contour(x).gradient.atan())
    oval(pen, "rgb(42 27 61 / 0.3)", (0.0, -0.03), 0.7, 0.13)
  })

  moved(pen, (x, skater.height(slide)), () => {
    pen.rotate(tilt)
    pen.scale(sign * size, size)
    body(pen, figure(skater, tilt * sign, time), skater.speed * sign, time)
    if skater.posture is :sprawled(_) { dizziness(pen, time) }
  })
}

// On a climb she leans into the hill, and on a fall she leans back.
fn figure(skater: Skater, climb: F64, time: F64) -> Figure {
  match skater.posture {
    :upright => {
      stride = (skater.x() * 1.6).sin() * min(skater.speed.abs() / 3.0, 1.0)
      Figure {
        hip: (climb * 0.3, 0.76 + 0.012 * (time * 3.0).sin()),
        lean: 0.1 + climb * 0.7,
        feet: [(-0.16 - 0.3 * stride, 0.0), (0.16 + 0.3 * stride, 0.0)],
        hands: [(0.35 + 0.25 * stride, -0.35), (-0.3 - 0.25 * stride, -0.38)],
      }
    }
    :crouching => Figure {
      hip: (-0.25, 0.46),
      lean: 1.15,
      feet: [(-0.1, 0.0), (0.12, 0.0)],
      hands: [(-0.5, 0.1), (-0.55, 0.0)],
    }
    :scuffing => {
      shuffle = (time * 26.0).sin()
      Figure {
        hip: (climb * 0.3 - 0.05, 0.66),
        lean: 0.3 + climb * 0.6,
        feet: [(-0.32 * shuffle, 0.0), (0.32 * shuffle, 0.0)],
        hands: [(0.52, 0.12 * shuffle), (-0.52, -0.12 * shuffle)],
      }
    }
    :airborne(_, _) => flailing((0.0, 0.62), -0.2, 0.1, time)
    :sprawled(_) => flailing((-0.2, 0.16), -0.55, 0.55, time)
  }
}

fn flailing(hip: Point, lean: F64, feet_x: F64, time: F64) -> Figure {
  wave = 0.2 * (time * 18.0).sin()
  Figure {
    hip,
    lean,
    feet: [(feet_x - 0.2, 0.2 + wave * 0.5), (feet_x + 0.1, 0.2 - wave * 0.5)],
    hands: [(0.45, 0.3 + wave), (-0.45, 0.3 - wave)],
  }
}

fn body(pen: Pen, figure: Figure, speed: F64, time: F64) {
  (hip, lean) = (figure.hip, figure.lean)
  shoulder = (hip.0 + 0.5 * lean.sin(), hip.1 + 0.5 * lean.cos())
  arm(pen, "#d9c7b4", shoulder, figure.hands[0])
  leg(pen, far_dungarees, hip, figure.feet[0])
  line(pen, cream, 0.38, [hip, shoulder])
  line(pen, dungarees, 0.39, [hip, ((hip.0 + shoulder.0) / 2.0, (hip.1 + shoulder.1) / 2.0)])
  line(pen, dungarees, 0.09, [hip, (shoulder.0 + 0.06, shoulder.1 + 0.08)])
  leg(pen, dungarees, hip, figure.feet[1])
  moved(pen, (hip.0 + 0.86 * lean.sin(), hip.1 + 0.86 * lean.cos()), () => head(pen, speed, time))
  arm(pen, cream, shoulder, figure.hands[1])
}

fn leg(pen: Pen, color: Str, hip: Point, foot: Point) {
  (across, up) = (hip.0 - foot.0, hip.1 - foot.1)
  reach = max(across.hypot(up), 0.01)
  bend = max(0.41 * 0.41 - reach * reach / 4.0, 0.0).sqrt() / reach
  knee = (foot.0 + across / 2.0 + up * bend, foot.1 + up / 2.0 - across * bend)
  line(pen, color, 0.21, [hip, knee, (foot.0, foot.1 + 0.15)])
  plate(pen, "#fff", (foot.0 + 0.08, foot.1 + 0.02), 0.62, 0.1, 0.05)
  oval(pen, slipper, (foot.0 + 0.08, foot.1 + 0.13), 0.29, 0.12)
  disc(pen, "#ffe3f1", (foot.0 + 0.27, foot.1 + 0.23), 0.085)
}

// `reach` is from the shoulder to the hand.
fn arm(pen: Pen, color: Str, shoulder: Point, reach: Point) {
  hand = (shoulder.0 + reach.0, shoulder.1 + reach.1)
  elbow = (shoulder.0 + reach.0 * 0.5, shoulder.1 + reach.1 * 0.5 - 0.09)
  line(pen, color, 0.14, [shoulder, elbow, hand])
  disc(pen, skin, hand, 0.085)
}

// Her ponytail streams out as she speeds up.
fn head(pen: Pen, speed: F64, time: F64) {
  stream = (speed / 6.0).clamp(0.0, 1.0)
  flutter = 0.05 * stream * (time * 20.0).sin()
  tip = (-0.36 - 0.3 * stream, -0.3 + 0.36 * stream + flutter)
  line(pen, ink, 0.15, [(-0.2, 0.04), (-0.36, 0.02), tip])
  disc(pen, ink, (-0.04, 0.02), 0.26)
  disc(pen, skin, (0.04, -0.02), 0.23)
  disc(pen, ink, (0.15, -0.01), 0.035)
  line(pen, ink, 0.025, [(0.1, -0.12), (0.15, -0.14), (0.2, -0.12)])
  oval(pen, gold, (0.0, 0.18), 0.27, 0.13)
  line(pen, gold, 0.07, [(0.1, 0.11), (0.4, 0.11)])
}

fn dizziness(pen: Pen, time: F64) {
  for star in 0..3 {
    angle = time * 7.0 + F64(star) * 2.1
    twinkle(pen, gold, (-0.65 + 0.45 * angle.cos(), 1.35 + 0.1 * angle.sin()), 0.13)
  }
}
