import test_tabs { BrowserTab }
import ../page_helpers { open_game, pick }
import ../rules/jobs { JobName }
import ./pixels { overview_of }

with test_tabs

// `draw` is proved to write the limit. This sees that the writing shows, whatever the font.
test "every slide has a speed sign at its finish, with a number on it" {
  set_time_limit(120s)
  (tab, name) = (open_game(), each(JobName.all))
  pick(tab, name)
  overview = overview_of(tab, name)
  sign = meters(overview.slide.length()) + 0.2
  expect overview.color(sign, 4.6) == red and overview.color(sign, 4.35) == "#ffffff"

  // There's a digit on each side of the middle.
  for side in [-1.0, 1.0] {
    strokes = List.filled_by(14, i => overview.color(sign + side * 0.035 * F64(i + 1), 3.74))
    expect strokes.has(ink)
  }
}
