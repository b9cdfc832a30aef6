import test_tabs { BrowserTab, wait }
import ../camera { Camera, Screen }
import ../page_helpers {
  open_game, outcomes, polish_patches, scuff_onward, start_game, start_job, start_night,
  whistle_and_skip,
}
import ../rules/helpers { coated }
import ../rules/jobs { Job, JobName }
import ../rules/skater { Skater }
import ../rules/surface { Coats }
import ./pixels { Overview, current_overview, overview_of, owner_of, plan_color, scene_color }

with test_tabs

fn flags_on_camel(tab: BrowserTab, places: [F64]) -> List<Text> {
  wait(200ms)
  places.map(x => owner_of(plan_color(tab, Job(:camel).slide, x, 31.0, right: 6.0)))
}

fn flag_at(overview: Overview, x: F64) -> Text {
  fall = overview.slide.height(x) - overview.slide.height(x + 0.3)
  owner_of(overview.color(x + 0.3, 1.62 + fall))
}

test "the flags move to where the dummies last failed, and go back on starting over" {
  // These are two places on the first hump, one on the second, and the finish, which the tracksuit
  // always reaches.
  places = [18.25, 20.0, 36.25, 52.5]
  tab = start_job(:camel)
  expect flags_on_camel(tab, places) == ["corduroy", "denim", "nobody", "nobody"]

  // With a coat on the first fall, denim gets down and corduroy gets one hump further.
  scuff_onward(tab, 2500ms)
  whistle_and_skip(tab)
  tab.click("Touch it up")
  expect flags_on_camel(tab, places) == ["nobody", "nobody", "corduroy", "nobody"]

  tab.click("Pause")
  tab.click("Start over")
  expect flags_on_camel(tab, places) == ["corduroy", "denim", "nobody", "nobody"]
}

test "a flag goes up where a dummy flew off, and none for one that passed" {
  set_time_limit(120s)
  tab = start_job(:red_herring)
  scuff_onward(tab, 3300ms)
  whistle_and_skip(tab)
  overview = overview_of(tab, :red_herring)
  expect [22.5, 42.5, 60.0].map(x => flag_at(overview, x)) == ["satin", "corduroy", "nobody"]
}

// The cloths that are met, from left to right, going through these colors.
fn cloths_in(colors: [Text]) -> List<Text> {
  var owners = colors.map(color => owner_of(color)).filter(owner => owner != "nobody")
  owners.dedup()
  owners
}

test "two dummies fly off at one place, and both their flags can be seen at 1280 by 720" {
  set_time_limit(120s)
  tab = start_job(:red_herring)
  polish_patches(tab, :red_herring, [(1, 15, 1)])
  whistle_and_skip(tab)
  expect outcomes(tab)[0..2] == ["Flew off hump 1", "Flew off hump 1"]

  // They both leave at 22.5 m.
  overview = overview_of(tab, :red_herring, width: 1280, height: 720)
  y = overview.slide.height(22.5) + 1.62
  across = List.filled_by(40, i => overview.color_at(20.5 + 0.1 * F64(i), y))
  expect cloths_in(across) == ["denim", "satin"]
}

test "on the plan of the longest slide, flags that are close together all show" {
  set_time_limit(120s)
  tab = start_job(:leviathan)
  wait(200ms)
  job = Job(:leviathan)
  for ride in job.send_dummies(coated(job.slide, _ => 0)).filter(ride => ride.ending != :passed) {
    across = List.filled_by(45, i => {
      plan_color(tab, job.slide, meters(ride.reach()), 31.0, right: 18.0 - 2.0 * F64(i))
    })

    expect cloths_in(across).has(ride.trousers.name)
  }
}

test "each failed dummy has a flag where it failed, and no two pennants overlap" (
  pattern: [Coats; 64],
) {
  job = Job(each(JobName.all))
  rides = job.send_dummies(coated(job.slide, panel => pattern[panel]))
  (failed, planted) = (rides.filter(ride => ride.ending != :passed), plant(rides, x => (x, 0.0)))
  expect planted.size == failed.size
  for ride in failed {
    expect planted.any(
      flag => flag.trousers == ride.trousers and flag.foot.0 == meters(ride.reach())
    )
  }

  for flag in planted {
    expect planted.all(other => other == flag or (other.left - flag.left).abs() > 0.849)
  }
}

test "on the first screen, a flag goes up where denim sticks on the untouched hump" {
  tab = open_game()
  wait(3s)
  overview = current_overview(tab, :tiddler)
  expect overview.color(18.55, 1.64) != "#4f8cf0"
  wait(5s)
  expect overview.color(18.55, 1.64) == "#4f8cf0"
}

test "the flags stay up while she works, on the plan and on the slide" {
  tab = start_game()
  wait(500ms)
  expect plan_color(tab, Job(:tiddler).slide, 18.3, 31.0) == "#4f8cf0"
  tab.resize(1400, 420)
  wait(4s)
  (screen, slide) = (Screen { width: 1400.0, height: 420.0 }, Job(:tiddler).slide)
  camera = Camera.following(screen, slide, Skater {})
  expect scene_color(tab, screen, camera, (18.3, slide.height(18.0) + 1.62)) == "#4f8cf0"
}

test "the flags stay up at night" {
  tab = start_night(:tiddler)
  wait(500ms)
  expect plan_color(tab, Job(:tiddler).slide, 18.3, 31.0) == "#4f8cf0"
  whistle_and_skip(tab)
  wait(4s)
  expect current_overview(tab, :tiddler).color(18.55, 1.64) == "#4f8cf0"
}
