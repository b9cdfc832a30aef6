import test_tabs { BrowserTab, wait }
import ../page_helpers { polish_the_hump, scuff_onward, start_game, start_job, whistle_and_skip }
import ../rules/jobs { Job }
import ./pixels { Overview, overview_of, plan_color }

with test_tabs

// Whose cloth is this color, or "nobody".
fn owner_of(color: Str) -> Text {
  Trousers.all.first_where(trousers => cloth_color(trousers) == color)?.name else "nobody"
}

fn flags_on_camel(tab: BrowserTab, places: [F64]) -> List<Text> {
  wait(200ms)
  places.map(x => owner_of(plan_color(tab, Job(:camel).slide, x, 31.0, right: 6.0)))
}

fn flag_at(overview: Overview, x: F64) -> Text {
  fall = overview.slide.height(x) - overview.slide.height(x + 0.3)
  owner_of(overview.color(x + 0.3, 1.62 + fall))
}

test "the flags move to where the dummies last failed, and go back on starting over" {
  // These are two places on the first hump, one on the second, and the finish, which the tracksuit
  // always reaches.
  places = [18.25, 20.0, 36.25, 52.5]
  tab = start_job(:camel)
  expect flags_on_camel(tab, places) == ["corduroy", "denim", "nobody", "nobody"]

  // With a coat on the first fall, denim gets down and corduroy gets one hump further.
  scuff_onward(tab, 2500ms)
  whistle_and_skip(tab)
  tab.click("Touch it up")
  expect flags_on_camel(tab, places) == ["nobody", "nobody", "corduroy", "nobody"]

  tab.click("Pause")
  tab.click("Start over")
  expect flags_on_camel(tab, places) == ["corduroy", "denim", "nobody", "nobody"]
}

test "a flag goes up where a dummy flew off, and none for one that passed" {
  set_time_limit(120s)
  tab = start_job(:red_herring)
  scuff_onward(tab, 3300ms)
  whistle_and_skip(tab)
  overview = overview_of(tab, :red_herring)
  expect [22.5, 42.5, 60.0].map(x => flag_at(overview, x)) == ["satin", "corduroy", "nobody"]
}

test "each dummy on the mat wears its own trousers" {
  set_time_limit(120s)
  tab = start_game()
  polish_the_hump(tab)
  whistle_and_skip(tab)
  overview = overview_of(tab, :tiddler)

  // They stop 4.8 and 3.7 m along it, and this looks at their seats.
  expect [37.8, 36.7].map(x => owner_of(overview.color(x - 0.18, 0.45))) == ["denim", "corduroy"]
}
