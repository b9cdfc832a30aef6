import test_tabs { wait }
import ../page_helpers { polish_the_hump, start_game, whistle_and_skip }
import ./pixels { current_overview, overview_of, owner_of }

with test_tabs

test "each dummy on the mat wears its own trousers" {
  set_time_limit(120s)
  tab = start_game()
  polish_the_hump(tab)
  whistle_and_skip(tab)
  wait(4s)

  // They stop 4.8 and 3.7 m along it. This looks at denim's knee, and then closer at their seats.
  expect current_overview(tab, :tiddler).color(38.15, 0.33) == "#4f8cf0"
  overview = overview_of(tab, :tiddler)
  expect [37.8, 36.7].map(x => owner_of(overview.color(x - 0.18, 0.45))) == ["denim", "corduroy"]
}
