import ./rules/helpers { coated }
import ./rules/slide { Slope }

fn told(job: Job, coats: fn(Int) -> Int) -> List<Text> {
  job.send_dummies(coated(job.slide, coats)).map(ride => outcome(job, ride))
}

test "an outcome names the hump or the speed" {
  camel = Job(:camel)
  expect told(camel, _ => 0) == ["Arrived at 13.9 km/h", "Stuck on hump 2", "Stuck on hump 1"]
  expect told(camel, _ => 1)[0] == "Too fast, at 26.1 km/h"
  expect told(camel, _ => 2)[0] == "Flew off hump 1"
  expect told(Job(:sea_serpent), _ => 1)[0] == "Flew off hump 2"
}

test "a dummy that stops beyond the last hump isn't said to be on one" {
  level = Job { ..Job(:tiddler), slide: Slide([Slope { panels: 9, rise: 0.0 }]) }
  expect told(level, _ => 0)[0] == "Stopped short of the end"
}
