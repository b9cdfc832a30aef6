// A test dummy's ride down a slide. It's worked out in whole numbers, so the same surface gives the
// same verdict in every browser.
//
// A dummy's speed is kept as its *head*: the height in millimeters that the speed could lift it by.
import ./slide { Bend, Slide, step_length }
import ./ride_laws { follows, is_below, is_judged }
import ./surface { Surface }

// `cling` is the cloth's friction, as a percentage of denim's.
pub table Trousers | label: Str    | cling: Int {
  trunks           | "Damp trunks" | 118
  corduroy         | "Corduroy"    | 111
  denim            | "Denim"       | 100
  tracksuit        | "Tracksuit"   | 92
  satin            | "Satin"       | 85
}

// Every dummy gets the same shove at the top.
const first_head = 700

// Forces are in millionths of the dummy's weight.
const weight = 1_000_000

// In km/h.
pub type SpeedLimit = Int where it > 0

pub type Ending = stuck | flew_off | too_fast | passed

// `heads` has the head at the top, and then after each step that the dummy took.
pub type Ride {
  pub readonly trousers: Trousers,
  pub readonly heads: List<Int>,
  pub readonly ending: Ending,
}
  claim @heads.size > 0

pub fn Ride.new(
  slide: Slide,
  surface: Surface,
  trousers: Trousers,
  speed_limit: SpeedLimit,
) -> Ride {
  claim result.trousers == trousers and follows(result.heads, slide, surface, trousers)
  claim is_judged(result, slide, speed_limit)

  // The speed that the player is told never contradicts the judgment.
  claim if result.ending == :passed { result.last_speed() < speed_limit * 10 }
  claim if result.ending == :too_fast { result.last_speed() >= speed_limit * 10 }

  // No surface gives a dummy more speed than it would get by falling.
  claim every i in 0..result.heads.size - 1 {
    result.heads[i + 1] <= max(result.heads[i] + slide.steps[i].drop, 0)
  }

  var heads: List<Int> = [first_head], head = first_head
  for index, step in slide.steps {
    invariant heads.size == index + 1 and head == heads[index] and head > 0

    // The ride has kept to the laws so far.
    invariant follows(heads, slide, surface, trousers)

    if pressure(head, step.bend) < 0 { return Ride { trousers, heads, ending: :flew_off } }
    friction = surface.friction_at(index * step_length) * trousers.cling / 100
    head = max(head + step.drop - loss(head, step.bend, friction), 0)
    heads.push(head)
    if head == 0 { return Ride { trousers, heads, ending: :stuck } }
  }

  is_slow = speed_of(head) < speed_limit * 10
  Ride { trousers, heads, ending: if is_slow { :passed } else { :too_fast } }
}

// How far the dummy got, in millimeters.
pub fn Ride.reach(self) -> Int { (@heads.size - 1) * step_length }

// The speed at which it stuck, left the slide or arrived, in tenths of a km/h.
pub fn Ride.last_speed(self) -> Int { speed_of(@heads[@heads.size - 1]) }

// Its speed at the end of a step, in tenths of a km/h, or none if it didn't get there still moving.
pub fn Ride.speed_at(self, place: Int) -> Int? {
  require place >= 0 and place % step_length == 0
  claim (result is none) == (@reach() < place or @heads[place / step_length] <= 0)
  claim if result is some(speed) { speed == speed_of(@heads[place / step_length]) }

  head = try @heads.get(place / step_length)
  if head > 0 { speed_of(head) } else { none }
}

// In tenths of a km/h. It's rounded down, so a speed that reads below the limit is below it.
pub fn speed_of(head: Int) -> Int {
  require head >= 0
  claim every limit: SpeedLimit { (result < limit * 10) == is_below(head, limit) }

  (head * 2_542_752 / 100_000).isqrt()
}

// How hard a dummy presses on the slide. Speed makes it heavier in a dip, which is why a dull dip
// brakes the fast ones most, and lighter on a hump. Below zero, it's in the air.
fn pressure(head: Int, bend: Bend) -> Int { weight + 2 * head * bend }

// The head that rubbing and the air take in one step, to the nearest millimeter. Halves go up.
fn loss(head: Int, bend: Bend, friction: Int) -> Int {
  millimeter = weight * 1000 / step_length
  (friction * pressure(head, bend) + 20_000 * head + millimeter / 2) / millimeter
}
