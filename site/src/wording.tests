import ./rules/helpers { Patch, at_par, coated, night_with }
import ./rules/jobs { JobName }
import ./rules/slide { Slope }
import ./rules/surface { Coats }

fn told(job: Job, coats: fn(Int) -> Int) -> List<Text> {
  job.send_dummies(coated(job.slide, coats)).map(ride => outcome(job, ride))
}

test "an outcome names the hump or the speed" {
  camel = Job(:camel)
  expect told(camel, _ => 0) == ["Arrived at 13.2 km/h", "Stuck on hump 1", "Stuck on hump 1"]
  expect told(camel, panel => if panel < 3 { 1 } else { 0 })[1] == "Stuck on hump 2"
  expect told(camel, _ => 1)[0] == "Too fast, at 25.8 km/h"
  expect told(camel, _ => 2)[0] == "Flew off hump 1"
  expect told(Job(:sea_serpent), _ => 1)[0] == "Flew off hump 2"
}

test "a dummy that stops beyond the last hump isn't said to be on one" {
  level = Job { ..Job(:tiddler), slide: Slide([Slope { panels: 9, rise: 0.0 }]) }
  expect told(level, _ => 0)[0] == "Stopped short of the end"
}

// Counts from one, and goes up by one halfway between each crest and the next.
fn nearest_hump(slide: Slide, x: F64) -> Int {
  crests = slide.crests()
  1 + List
    .filled_by(crests.size - 1, i => (crests[i] + crests[i + 1]) / 2.0)
    .count(half => half < x)
}

test "a dummy that failed on a hump is said to be on the nearest one" (pattern: [Coats; 64]) {
  job = Job(each(JobName.all))
  lighter = each(0, 1, 2)
  for ride in job.send_dummies(coated(job.slide, panel => pattern[panel] - lighter)) {
    x = meters(ride.reach())
    hump = nearest_hump(job.slide, x)
    if ride.ending == :flew_off { expect outcome(job, ride) == "Flew off hump {hump}" }
    if ride.ending == :stuck {
      is_near_the_end = x > meters(job.slide.length()) - 9.0
      expect outcome(job, ride)
        == if is_near_the_end { "Stopped short of the end" } else { "Stuck on hump {hump}" }
    }
  }
}

fn over_the_humps(name: JobName, patches: [Patch]) -> Text {
  shift = night_with(name, patches)
  hump_speeds(shift.job.slide, shift.rides[shift.rides.size - 1])
}

test "the last dummy's speed is given over each hump, or a dash if it didn't get there" {
  expect JobName.all.map(name => over_the_humps(name, at_par(name))) == [
    "10.6", "10.5, 7.3", "11.6, 10.3", "10.5, 6.5, 13.2", "11.2, 7.0, 16.5", "6.2, 8.0, 7.8, 9.5",
  ]

  expect over_the_humps(:tiddler, [(1, 8, 1)]) == "10.8"
  expect over_the_humps(:tiddler, [(6, 8, 1)]) == "6.8"
  expect over_the_humps(:tiddler, [(7, 7, 1)]) == "—"
  expect over_the_humps(:camel, [(6, 9, 1)]) == "9.2, —"
}

test "a dummy that stops on the very top has a dash, and one that flies off there has its speed" {
  (tiddler, herring) = (Job(:tiddler), Job(:red_herring))
  stuck = tiddler.send_dummies(coated(tiddler.slide, _ => 0))[0]
  expect stuck.ending == :stuck and stuck.reach() == 18_000
  expect hump_speeds(tiddler.slide, stuck) == "—"

  flown = herring.send_dummies(coated(herring.slide, panel => if panel < 11 { 1 } else { 0 }))[0]
  expect flown.ending == :flew_off and flown.reach() == 22_500
  expect hump_speeds(herring.slide, flown) == "{in_km_per_hour(flown.last_speed())}, —"
}
