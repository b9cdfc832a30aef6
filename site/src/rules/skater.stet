// How the apprentice moves. Speeds are in meters a second, and are positive toward the finish.
import ./slide { Contour, Slide, meters, millimeters, panel_length }
import ./surface { Surface, friction_of }

pub const ticks_per_second = 120
const tick = 1.0 / F64(ticks_per_second)
const gravity = 9.81

// A push does less the faster she's already going, and nothing at this speed.
const fastest_stride = 7.0
const crouch_boost = 3.5

// Meeting the slide or a bumper faster than this knocks her off her feet.
const hardest_knock = 5.0
const ticks_to_get_up = 110

// The bumpers stop her this many millimeters short of each end.
const bumper = 400

pub type Direction = back | onward

pub fn Direction.sign(self) -> F64 {
  if self == :onward { 1.0 } else { -1.0 }
}

pub data Controls { push: Direction? = none, is_crouching: Bool = false, is_scuffing: Bool = false }

pub type Posture =
  | upright
  | crouching
  | scuffing
  | sprawled(ticks_left: Int)
  | airborne(height: F64, climb: F64)

// `place` is where her slippers are. `speed` is along the slide, or along the ground if she's in
// the air.
pub data Skater {
  place: Int = 450,
  speed: F64 = 0.0,
  facing: Direction = :onward,
  posture: Posture = :upright,
}

pub fn Skater.x(self) -> F64 { meters(@place) }

pub fn Skater.height(self, slide: Slide) -> F64 {
  if @posture is :airborne(height, _) { height } else { slide.height(@x()) }
}

// Moves her on by one tick.
pub fn Skater.advance(edit self, slide: Slide, surface: Surface, controls: Controls) {
  claim 0 <= @place < slide.length()

  // On her feet she does as she's told, and a scuff overrides a crouch.
  spec was_flying = (old @posture) is :airborne(_, _)
  claim match @posture {
    :scuffing => not was_flying and controls.is_scuffing
    :crouching => not was_flying and controls.is_crouching and not controls.is_scuffing
    :upright => was_flying or not (controls.is_crouching or controls.is_scuffing)
    :sprawled(_) | :airborne(_, _) => true
  }

  // On the slide, she meets its slope where she stands, and the friction of the panel that she's
  // on, as a dummy in denim would.
  claim Skater.skate.calls.size == if was_flying { 0 } else { 1 }
  claim before Skater.skate(_, contour, friction, push) {
    identical(contour, slide.contour(meters(old @place)))
      and identical(friction, F64(friction_of(surface.coats[old @place / panel_length])) / 1000.0)
      and push == controls.push
  }

  if @posture is :airborne(height, climb) {
    @fly(slide, height, climb)
  } else {
    @obey(controls)
    @skate(slide.contour(@x()), F64(surface.friction_at(@place)) / 1000.0, controls.push)
  }

  @stay_between(bumper, slide.length() - bumper)
}

fn Skater.obey(edit self, controls: Controls) {
  if @posture is :sprawled(ticks_left) and ticks_left > 1 {
    @posture = :sprawled(ticks_left - 1)
    return
  }

  @facing = controls.push else @facing
  @posture = if controls.is_scuffing {
    :scuffing
  } else if controls.is_crouching {
    :crouching
  } else {
    :upright
  }
}

fn Skater.skate(edit self, contour: Contour, friction: F64, push: Direction?) {
  angle = contour.gradient.atan()
  pressure = (gravity + @speed * @speed * contour.bend) * angle.cos()
  if pressure < 0.0 {
    @posture = :airborne(height: contour.height, climb: @speed * angle.sin())
    @speed *= angle.cos()
    return
  }

  @speed += (@effort(friction, push) - gravity * angle.sin()) * tick

  // Friction and drag can stop her, but never send her back.
  slowing = (friction * pressure + @drag()) * tick
  @speed = max(@speed.abs() - slowing, 0.0).copysign(@speed)
  @place += millimeters(@speed * angle.cos() * tick)
}

// The acceleration from her own legs. Her slippers push and brake by the same friction that slows
// the dummies, so each coat leaves her less control.
fn Skater.effort(self, friction: F64, push: Direction?) -> F64 {
  if @posture is :sprawled(_) { return 0.0 }
  heading = if @speed == 0.0 { @facing.sign() } else { @speed.sign() }
  boost = if @posture == :crouching { crouch_boost * heading } else { 0.0 }
  sign = push?.sign() else return boost
  grip = 2.0 + 60.0 * friction
  boost + sign * grip * (1.0 - sign * @speed / fastest_stride).clamp(0.0, 1.0)
}

fn Skater.drag(self) -> F64 {
  wind = @speed * @speed
  match @posture {
    :crouching => 0.025 * wind
    :scuffing | :sprawled(_) => 0.09 * wind
    else => 0.05 * wind
  }
}

fn Skater.fly(edit self, slide: Slide, height: F64, climb: F64) {
  @place += millimeters(@speed * tick)
  (next_height, next_climb) = (height + climb * tick, climb - gravity * tick)
  ground = slide.contour(@x())
  if next_height > ground.height {
    @posture = :airborne(next_height, next_climb)
    return
  }

  angle = ground.gradient.atan()
  knock = @speed * angle.sin() - next_climb * angle.cos()
  @speed = @speed * angle.cos() + next_climb * angle.sin()
  @posture = if knock > hardest_knock { :sprawled(ticks_to_get_up) } else { :upright }
}

fn Skater.stay_between(edit self, first: Int, last: Int) {
  if first <= @place <= last { return }
  @place = @place.clamp(first, last)
  if @speed.abs() > hardest_knock and @posture is not :airborne(_, _) {
    @posture = :sprawled(ticks_to_get_up)
  }

  @speed *= -0.35
}
