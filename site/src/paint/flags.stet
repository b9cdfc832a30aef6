// The flags that show where the dummies failed, on the slide and on its plan. They're drawn in
// meters.
import ../rules/ride { Ride, Trousers }
import ../rules/slide { meters }
import ./dummy { cloth_color }
import ./pen { Pen, Point, cream, line, polygon }

const pennant_width = 0.85

// `left` is where the pennant meets its pole.
data Flag { trousers: Trousers, foot: Point, left: F64 }

// Each flag's foot is where a ride went wrong. If its pennant would run into the next one, the pole
// leans back up the slide, which is away from any card.
fn plant(rides: [Ride], foot_at: fn(F64) -> Point) -> List<Flag> {
  var flags = List<Flag>()
  for ride in rides.filter(ride => ride.ending != :passed).sorted_by(ride => -ride.reach()) {
    foot = foot_at(meters(ride.reach()))
    left = if flags.last() is some(next) { min(foot.0, next.left - pennant_width) } else { foot.0 }
    flags.push(Flag { trousers: ride.trousers, foot, left })
  }

  flags
}

// A pennant in the color of each dummy that failed. `foot_at` takes meters along the slide.
pub fn draw(pen: Pen, rides: [Ride], foot_at: fn(F64) -> Point) {
  planted = plant(rides, foot_at)
  for flag in planted {
    (x, y) = flag.foot
    line(pen, cream, 0.08, [(x, y + 0.3), (flag.left, y + 1.1), (flag.left, y + 1.7)])
  }

  for flag in planted {
    (x, y) = (flag.left, flag.foot.1)
    corners = [(x, y + 1.75), (x + pennant_width, y + 1.42), (x, y + 1.1)]
    polygon(pen, cloth_color(flag.trousers), corners)
  }
}
