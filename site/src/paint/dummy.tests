import test_tabs
import ../page_helpers { polish_the_hump, start_game, whistle_and_skip }
import ./pixels { overview_of, owner_of }

with test_tabs

test "each dummy on the mat wears its own trousers" {
  set_time_limit(120s)
  tab = start_game()
  polish_the_hump(tab)
  whistle_and_skip(tab)
  overview = overview_of(tab, :tiddler)

  // They stop 4.8 and 3.7 m along it, and this looks at their seats.
  expect [37.8, 36.7].map(x => owner_of(overview.color(x - 0.18, 0.45))) == ["denim", "corduroy"]
}
