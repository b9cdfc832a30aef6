import ./helpers { coated }
import ./jobs { Job, JobName }
import ./slide { Slope }
import ./surface { Coats }

fn one_hump() -> Slide {
  Slide([
    Slope { panels: 7, rise: -7.0 },
    Slope { panels: 5, rise: 2.1 },
    Slope { panels: 7, rise: -3.5 },
    Slope { panels: 3, rise: 0.0 },
  ])
}

fn shiny_hump() -> Surface {
  coated(one_hump(), panel => if 8 <= panel < 14 { 2 } else { 0 })
}

// A fall of 5 m gives the square root of 2 * 9.81 * 5, which is 9.9045 m/s or 35.656 km/h.
expect speed_of(5000) == 356

test "on the level, each step costs the friction and a little for the air" {
  slide = Slide([Slope { panels: 4, rise: 0.0 }])
  ride = Ride(slide, Surface.dull(4), :denim, 20)

  // That's 18% of 250 mm, and 0.5% of the head: 48.5 mm, and then 48.255 mm.
  expect ride.heads[..3] == [700, 651, 603]
  expect ride.ending == :stuck and ride.last_speed() == 0
  expect ride.reach() == 3750
}

// These lose 48.495, 48.5, 48.505 and 49 mm.
expect [699, 700, 701, 800].map(head => loss(head, 0, 180)) == [48, 49, 49, 49]

// Rubbing takes 31.25 mm and the air 0.25 mm, and it's their sum that's rounded.
expect loss(50, 0, 125) == 32

test "a dummy sticks on a dull hump, and clears a shiny one" {
  stuck = Ride(one_hump(), Surface.dull(22), :denim, 18)
  expect stuck.ending == :stuck and 10_500 < stuck.reach() <= 18_000
  expect Ride(one_hump(), shiny_hump(), :denim, 18).ending == :passed
}

test "a dummy flies off the hump if the way there is all mirror" {
  ride = Ride(one_hump(), coated(one_hump(), _ => 3), :denim, 99)
  expect ride.ending == :flew_off and 15_000 < ride.reach() <= 18_000
}

test "arriving at just the marked speed is too fast" {
  slide = Slide([Slope { panels: 1, rise: 0.0 }])
  surface = coated(slide, _ => 3)

  // Six steps leave a head of 628 mm in denim, or 12.6 km/h.
  expect Ride(slide, surface, :denim, 13).ending == :passed
  expect Ride(slide, surface, :denim, 12).ending == :too_fast

  level = Ride(one_hump(), coated(one_hump(), _ => 1), :denim, 22)
  expect level.last_speed() == 220 and level.ending == :too_fast
}

test "slicker trousers arrive faster" {
  speeds = Trousers.all.map(trousers => Ride(one_hump(), shiny_hump(), trousers, 99).last_speed())
  expect every i in 1..speeds.size { speeds[i - 1] < speeds[i] }
}

// Newton's laws along the curve, in meters and seconds, a centimeter at a time. Gives the speed
// squared at the end, and the least speed squared and pressure on the way.
fn ride_by_newton(slide: Slide, surface: Surface, trousers: Trousers) -> (F64, F64, F64) {
  var speed_squared = 2.0 * 9.81 * 0.7, slowest = speed_squared, lightest = 9.81
  for place in 0..slide.length() by 10 {
    x = F64(place) / 1000.0
    (behind, here, ahead) = (slide.height(x - 0.01), slide.height(x), slide.height(x + 0.01))
    angle = (ahead - here).atan2(0.01)
    path = 0.01 / angle.cos()
    curvature = (angle - (here - behind).atan2(0.01)) / path
    normal = 9.81 * angle.cos() + speed_squared * curvature
    friction = F64(surface.friction_at(place) * trousers.cling) / 100_000.0
    speed_squared -= 2.0 * (9.81 * angle.sin() + friction * normal) * path + 0.0002 * speed_squared
    (slowest, lightest) = (min(slowest, speed_squared), min(lightest, normal))
  }

  (speed_squared, slowest, lightest)
}

test "rides agree with Newton's laws" (pattern: [Coats; 22], trousers: Trousers) {
  slide = one_hump()
  surface = coated(slide, panel => pattern[panel])
  ride = Ride(slide, surface, trousers, 22)
  (arrival, slowest, lightest) = ride_by_newton(slide, surface, trousers)
  speed = arrival.sqrt() * 3.6
  match ride.ending {
    :stuck => expect slowest < 1.5
    :flew_off => expect lightest < 0.5
    :too_fast | :passed => {
      expect if ride.ending == :passed { speed < 23.0 } else { speed > 21.0 }
      expect slowest > -1.5 and lightest > -0.5
      expect speed.is_near(F64(ride.last_speed()) / 10.0, 1.0)
    }
  }
}

type Change { panel: u8, coats: Coats }

// Wholly random polish nearly always flies off the first hump, so this starts from the chalk.
test "on every job, rides near the chalk agree with Newton's laws" (changes: List<Change>) {
  job = Job(each(JobName.all))
  surface = coated(job.slide, panel => {
    changes.last_where(it => Int(it.panel) % job.slide.panel_count == panel)?.coats
      else job.coats_wanted(panel)
  })

  expect_newtons_rides(job, surface)
}

// A search found these. The first two end furthest above and below Newton's head, and on the others
// a dummy sticks or stays on the slide where Newton's just doesn't.
test "the rides that stray furthest from Newton's laws are within the margins too" {
  (name, pattern) = each(
    (JobName.leviathan, "0131001100000001300113001002320012311010113301333311010033333333"),
    (JobName.sea_serpent, "11033100133200001101011210003310213100011300103"),
    (JobName.red_herring, "2000020001000030000300000000003130331132"),
    (JobName.sea_serpent, "23131000011321003210020333030300101200021311011"),
  )
  job = Job(name)
  expect_newtons_rides(job, coated(job.slide, panel => Int(pattern[panel] - '0')))
}

// How far a dummy's head may be above or below Newton's, in millimeters. Losses round both ways,
// but a cloth's friction is rounded down, so there's a little more room above.
const most_above = 60.0
const most_below = 50.0

// How far the two may differ, either way, on how hard a dummy presses as it lifts off, in m/s².
const lift_margin = 0.25

fn expect_newtons_rides(job: Job, surface: Surface) {
  for ride in job.send_dummies(surface) {
    (arrival, slowest, lightest) = ride_by_newton(job.slide, surface, ride.trousers)
    match ride.ending {
      :stuck => expect head_of(slowest) < most_below
      :flew_off => expect lightest < lift_margin
      :too_fast | :passed => {
        expect head_of(slowest) > -most_above and lightest > -lift_margin
        expect -most_below < F64(ride.heads[ride.heads.size - 1]) - head_of(arrival) < most_above
      }
    }
  }
}

fn head_of(speed_squared: F64) -> F64 { speed_squared / (2.0 * 9.81) * 1000.0 }
