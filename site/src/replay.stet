// Acts out the rides that the rules have already judged. Up to its ending, a dummy is where its
// ride says, at the speed that it says. What happens after that is just for show.
import ./camera { mat_length, sea_level }
import ./rules/ride { Ride }
import ./rules/slide { Slide, meters, step_length }

const gravity = 9.81
const seconds_between_dummies = 1.1

// How long the camera stays with a dummy after its ending.
const encore = 2.2

// A dummy that's all but stopped is shown at this speed, so that nobody has to wait for it.
const slowest_crawl = 0.9

pub type Act = sliding | sulking | cheering | tumbling | parachuting | floating(seconds: F64)

pub data Pose { x: F64, y: F64, tilt: F64 = 0.0, act: Act }

// `order` is the dummy's place in the queue, and `times` has when it reaches each of its heads.
pub type Run { pub readonly ride: Ride, order: Int, times: List<F64> }

pub fn Run.new(slide: Slide, take ride: Ride, order: Int) -> Run {
  var time = F64(order + 1) * seconds_between_dummies
  var times: List<F64> = [time]
  for step in 0..ride.heads.size - 1 {
    path = meters(step_length).hypot(meters(slide.steps[step].drop))
    speed = (speed_from(ride.heads[step]) + speed_from(ride.heads[step + 1])) / 2.0
    time += path / max(speed, slowest_crawl)
    times.push(time)
  }

  Run { ride, order, times }
}

fn speed_from(head: Int) -> F64 { (2.0 * gravity * meters(head)).sqrt() }

fn Run.ending_time(self) -> F64 { @times[@times.size - 1] }

pub fn Run.has_ended(self, time: F64) -> Bool { time >= @ending_time() }

// When there's nothing more worth watching.
pub fn Run.curtain_time(self) -> F64 { @ending_time() + encore }

pub fn Run.pose(self, slide: Slide, time: F64) -> Pose {
  if not @has_ended(time) { return seated(slide, @x_at(time), :sliding) }
  (x, since) = (meters(@ride.reach()), time - @ending_time())
  speed = speed_from(@ride.heads[@ride.heads.size - 1])
  match @ride.ending {
    :stuck => seated(slide, slip_back(slide, x, @order, since), :sulking)
    :flew_off => fly_away(slide, x, speed, since)
    :too_fast => overshoot(slide, speed, @order, since)
    :passed => seated(slide, x + come_to_rest(speed, @order, since), :cheering)
  }
}

fn Run.x_at(self, time: F64) -> F64 {
  next = @times.partition_point(reached => reached <= time)
  if next == 0 {
    place_in_queue = -0.5 - 0.5 * F64(@order)
    return max((time - @times[0]) * speed_from(@ride.heads[0]), place_in_queue)
  }

  share = (time - @times[next - 1]) / (@times[next] - @times[next - 1])
  (F64(next - 1) + share) * meters(step_length)
}

fn seated(slide: Slide, x: F64, act: Act) -> Pose {
  contour = slide.contour(x)
  Pose { x, y: contour.height, tilt: contour.gradient.atan(), act }
}

// A dummy that stops on a climb rocks to rest in the dip behind it.
fn slip_back(slide: Slide, x: F64, order: Int, since: F64) -> F64 {
  if slide.contour(x).gradient < 0.1 { return x }
  dip = slide.dips().last_where(dip => dip < x) else return x
  rest = dip + 1.2 - 0.8 * F64(order)
  swing = max(since - 0.5, 0.0) * 1.3
  rest + (x - rest) * (-0.6 * swing).exp() * (swing.cos() + 0.6 * swing.sin())
}

fn fly_away(slide: Slide, x: F64, speed: F64, since: F64) -> Pose {
  start = seated(slide, x, :tumbling)
  (across, up) = (speed * start.tilt.cos(), speed * start.tilt.sin() + 5.0)
  (flight, drift) = (min(since, 0.8), max(since - 0.8, 0.0))
  y = start.y + up * flight - gravity * flight * flight / 2.0 - drift * 1.3
  drifted_x = x + across * (flight + (1.0 - (-1.5 * drift).exp()) / 1.5)
  if y <= sea_level { return afloat(drifted_x, (sea_level - y) / 1.3) }
  if drift == 0.0 {
    return Pose { ..start, x: drifted_x, y, tilt: start.tilt + flight * 7.8 }
  }

  Pose { x: drifted_x, y, tilt: 0.2 * (drift * 2.5).sin(), act: :parachuting }
}

// The mat can't stop a dummy that's over the limit, so it goes off the end of the pier.
fn overshoot(slide: Slide, speed: F64, order: Int, since: F64) -> Pose {
  (finish, time_to_fall) = (meters(slide.length()), (-2.0 * sea_level / gravity).sqrt())
  falling = since - mat_length / speed
  if falling <= 0.0 { return seated(slide, finish + speed * since, :sliding) }
  x = finish + mat_length + (4.5 - F64(order)) * min(falling, time_to_fall)
  if falling >= time_to_fall { return afloat(x, falling - time_to_fall) }
  Pose { x, y: -gravity * falling * falling / 2.0, tilt: -falling * 5.0, act: :tumbling }
}

fn afloat(x: F64, seconds: F64) -> Pose {
  Pose { x, y: sea_level, tilt: 0.1 * (seconds * 2.0).sin(), act: :floating(seconds) }
}

// How far along the mat it has slid. Each dummy stops behind the one before.
fn come_to_rest(speed: F64, order: Int, since: F64) -> F64 {
  room = mat_length - 2.2 - 1.1 * F64(order)
  room * (1.0 - (-since * speed / room).exp())
}
