// The shape of a slide, seen from the side. Distances are measured along the ground, from the top
// end. The rules count them in whole millimeters, and the curve itself is in meters.
import math { pi }

pub const panel_length = 1500
pub const steps_per_panel = 6
pub const step_length = panel_length / steps_per_panel

// A stretch that starts level, rises or falls by so many meters, and ends level.
pub data Slope { panels: Int, rise: F64 } where panels > 0

// What the slide is like at one place. `bend` is how sharply it turns a rider upward for each
// meter, so it's positive in a dip and negative on a hump.
pub data Contour { height: F64, gradient: F64 = 0.0, bend: F64 = 0.0 }

// A bend for each kilometer. The limit is a curve of one meter's radius.
pub type Bend = Int where -1000 <= it <= 1000

// The dummies go down in short steps. `drop` is the height that one loses, in millimeters.
pub data Step { drop: Int, bend: Bend }

pub type Slide {
  slopes: List<Slope>,
  pub readonly panel_count: Int,
  pub readonly steps: List<Step>,
}
  claim @panel_count > 0 and @steps.size == @panel_count * steps_per_panel

pub fn Slide.new(take slopes: List<Slope>) -> Slide {
  panel_count = slopes.sum(slope => slope.panels)
  if panel_count <= 0 { panic("a slide needs a slope") }
  steps = List.filled_by(panel_count * steps_per_panel, index => measure_step(slopes, index))
  Slide { slopes, panel_count, steps }
}

pub fn Slide.length(self) -> Int { @panel_count * panel_length }

// The finish is at a height of zero, and the slide is level beyond either end.
pub fn Slide.contour(self, x: F64) -> Contour { contour_of(@slopes, x) }

pub fn Slide.height(self, x: F64) -> F64 { @contour(x).height }

// Where the top of each hump is, in millimeters.
pub fn Slide.crest_places(self) -> List<Int> { @ends_of_slopes(rise => rise > 0.0) }

// The same, in meters.
pub fn Slide.crests(self) -> List<F64> { @crest_places().map(meters) }

// Where each fall levels out, in meters.
pub fn Slide.dips(self) -> List<F64> { @ends_of_slopes(rise => rise < 0.0).map(meters) }

fn Slide.ends_of_slopes(self, is_wanted: fn(F64) -> Bool) -> List<Int> {
  var ends = List<Int>(), panels = 0
  for slope in @slopes {
    panels += slope.panels
    if is_wanted(slope.rise) { ends.push(panels * panel_length) }
  }

  ends
}

pub fn meters(length: Int) -> F64 { F64(length) / 1000.0 }

pub fn millimeters(length: F64) -> Int {
  (length * 1000.0).round().to_int() else panic("a length is out of range")
}

// Each slope is half of a cosine wave.
fn contour_of(slopes: [Slope], x: F64) -> Contour {
  var height = -slopes.sum(slope => slope.rise), start = 0.0
  if x < 0.0 { return Contour { height } }
  for slope in slopes {
    width = meters(slope.panels * panel_length)
    if x < start + width {
      (half, pace) = (slope.rise / 2.0, pi / width)
      angle = (x - start) * pace
      gradient = half * pace * angle.sin()
      bend = half * pace * pace * angle.cos() / (1.0 + gradient * gradient)
      return Contour { height: height + half * (1.0 - angle.cos()), gradient, bend }
    }

    height += slope.rise
    start += width
  }

  Contour { height: 0.0 }
}

fn measure_step(slopes: [Slope], index: Int) -> Step {
  (from, to) = (meters(index * step_length), meters((index + 1) * step_length))
  drop = millimeters(contour_of(slopes, from).height) - millimeters(contour_of(slopes, to).height)
  bend = (contour_of(slopes, (from + to) / 2.0).bend * 1000.0).round().to_int(-1000, 1000)
  Step { drop, bend: bend else panic("a slope bends too sharply") }
}
