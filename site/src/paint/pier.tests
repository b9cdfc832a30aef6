import test_tabs { BrowserTab }
import ../page_helpers { open_game, pick }
import ../rules/jobs { JobName }
import ./digits { read_number }
import ./pixels { overview_of }

with test_tabs

// `draw` is proved to write the limit. This reads what shows.
test "every slide has a speed sign at its finish, which reads as its limit" {
  set_time_limit(120s)
  (name, limit) = each(
    (JobName.tiddler, "18"),
    (JobName.camel, "21"),
    (JobName.red_herring, "23"),
    (JobName.sea_serpent, "23"),
    (JobName.kraken, "24"),
    (JobName.leviathan, "26"),
  )
  tab = open_game()
  pick(tab, name)
  overview = overview_of(tab, name)
  sign = meters(overview.slide.length()) + 0.2
  expect overview.color(sign, 4.6) == red and overview.color(sign, 4.35) == "#ffffff"

  // There's a digit on each side of the middle.
  for side in [-1.0, 1.0] {
    strokes = List.filled_by(14, i => overview.color(sign + side * 0.035 * F64(i + 1), 3.74))
    expect strokes.has(ink)
  }

  expect read_number(overview, sign - 0.72, sign + 0.72, 4.14, 3.34) == limit
}
