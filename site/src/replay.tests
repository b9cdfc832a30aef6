import ./rules/helpers { coated }
import ./rules/jobs { Job, JobName }
import ./rules/slide { Slope }
import ./rules/surface { Coats }

fn run_on(slide: Slide, coats: Int) -> Run {
  Run(slide, Ride(slide, coated(slide, _ => coats), :denim, 18), 0)
}

test "a dummy waits its turn, and then moves at its ride's speed" {
  slide = Slide([Slope { panels: 1, rise: 0.0 }])
  run = run_on(slide, 3)
  expect run.pose(slide, 0.0).x == -0.5 and run.pose(slide, 1.1).x == 0.0

  // It slows from 3.71 to 3.51 m/s, so 1.5 m takes it 0.416 s.
  expect run.pose(slide, 1.3).x.is_near(0.73, 0.01)
  expect not run.has_ended(1.51) and run.has_ended(1.52)
}

test "each ending is acted out, with no jump from one moment to the next" {
  (coats, acts) =
    each((0, "sulking"), (1, "tumbling floating"), (3, "tumbling parachuting floating"))
  slide = Job(:tiddler).slide
  run = run_on(slide, coats)
  var last = run.pose(slide, 0.0), seen = List<Text>()
  for frame in 1..2000 {
    pose = run.pose(slide, F64(frame) / 100.0)
    expect (pose.x - last.x).hypot(pose.y - last.y) < 0.15
    if name_of(pose.act) != name_of(last.act) { seen.push(name_of(pose.act)) }
    last = pose
  }

  expect seen.join(" ") == acts
}

table name_of(act: Act) -> Str {
  :sliding     => "sliding"
  :sulking     => "sulking"
  :cheering    => "cheering"
  :tumbling    => "tumbling"
  :parachuting => "parachuting"
  :floating(_) => "floating"
}

test "dummies that pass line up on the mat" {
  slide = Slide([Slope { panels: 1, rise: 0.0 }])
  ride = run_on(slide, 3).ride
  poses = List.filled_by(5, order => Run(slide, ride, order).pose(slide, 60.0))
  expect poses.all(pose => pose.act == :cheering)
  expect poses.map(pose => pose.x.to_fixed(1)) == ["6.3", "5.2", "4.1", "3.0", "1.9"]
}

test "on any polish, a dummy is shown on the slide up to its ending, and cheers just if it passed" (
  pattern: [Coats; 64],
) {
  job = Job(each(JobName.all))
  lighter = each(0, 2)
  for order, ride in job.send_dummies(coated(job.slide, panel => pattern[panel] - lighter)) {
    run = Run(job.slide, ride, order)
    for step, time in run.times {
      pose = run.pose(job.slide, time)
      expect pose.x.is_near(0.25 * F64(step), 0.001)
        and pose.y.is_near(job.slide.height(pose.x), 0.001)
    }

    expect (run.pose(job.slide, run.curtain_time()).act == :cheering) == (ride.ending == :passed)
  }
}
