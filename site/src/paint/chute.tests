import test_tabs
import ../page_helpers { open_game, pick }
import ../rules/jobs { JobName }
import ./pixels { Overview, middle_of, overview_of }

with test_tabs

// The chalk under each panel: the coats that it asks for, "?" if those are hidden, "=" to keep it
// dull, and "." for no chalk.
table chalk_on(name: JobName) -> Str {
  :tiddler     => "...=====222222..======"
  :camel       => "....====1111111..====222222...====="
  :red_herring => ".......==========.......3333333....====="
  :sea_serpent => "........222222...====111111..====333333........"
  :kraken      => "........??????....==========.......??????...====="
  :leviathan   => "........???????......??????....==========........???????...====="
}

const bulb_offsets = [-0.4, 0.0, 0.4]

// A ring is only a pixel or two wide, so this looks for its green, which the red around it lacks.
fn rings_on(overview: Overview, panel: Int) -> Int {
  bulb_offsets.count(bulb => [0.12, 0.15].any(radius => {
    overview.color(middle_of(panel) + bulb, radius - 0.77)[3..5] > "78"
  }))
}

fn read_chalk(overview: Overview, panel: Int) -> Text {
  stripe = overview.color(middle_of(panel), -1.17)
  rings = rings_on(overview, panel)
  if rings > 0 {
    return if stripe == gold { "{rings}" } else { "!" }
  }

  if stripe == gold { "?" } else if stripe == chalk_blue { "=" } else { "." }
}

test "every slide shows its chalk, with a ring for each coat, but the last two have no rings" {
  set_time_limit(120s)
  (tab, name) = (open_game(), each(JobName.all))
  pick(tab, name)
  overview = overview_of(tab, name)
  shown = List.filled_by(overview.slide.panel_count, panel => read_chalk(overview, panel))
  expect shown.join("") == chalk_on(name)
}
