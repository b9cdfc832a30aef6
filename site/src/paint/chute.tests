import test_tabs
import test_tabs { wait }
import ../page_helpers { hold, open_game, pick, start_job, start_night, whistle_and_skip }
import ../rules/helpers { after_ticks }
import ../rules/jobs { JobName }
import ../rules/shift { Shift }
import ../rules/skater { Controls, Direction }
import ./pixels { Overview, chalk_on, coats_colored, plan_color, middle_of, overview_of }

with test_tabs

const bulb_offsets = [-0.4, 0.0, 0.4]

// Every slide in a window that shows each bulb on the longest, and the shortest in an ordinary one.
const slides_in_windows =
  JobName.all.map(name => (name, 3600, 1400)) + [(JobName.tiddler, 900, 600)]

// A ring is only a pixel or two wide, so this looks for its green, which the red around it lacks.
fn rings_on(overview: Overview, panel: Int) -> Int {
  ringed = bulb_offsets.filter(bulb => [0.11, 0.135, 0.16].any(radius => {
    overview.color(middle_of(panel) + bulb, radius - 0.77)[3..5] > "78"
  }))

  // The rings start from the left, as the coats do.
  expect ringed == bulb_offsets[..ringed.size]
  ringed.size
}

fn read_chalk(overview: Overview, panel: Int) -> Text {
  stripe = overview.color(middle_of(panel), -1.17)
  rings = rings_on(overview, panel)
  if rings > 0 {
    return if stripe == gold { "{rings}" } else { "!" }
  }

  if stripe == gold { "?" } else if stripe == chalk_blue { "=" } else { "." }
}

test "every slide shows its chalk, with a ring for each coat, but the last two have no rings" {
  set_time_limit(120s)
  (name, width, height) = each(slides_in_windows)
  tab = open_game()
  pick(tab, name)
  overview = overview_of(tab, name, width: width, height: height)
  shown = List.filled_by(overview.slide.panel_count, panel => read_chalk(overview, panel))
  expect shown.join("") == chalk_on(name)
}

test "at night no slide shows a stripe, a ring or a slate, and a coat still lights its bulb" {
  set_time_limit(120s)
  job = Job(each(JobName.all))
  tab = start_night(job.name)
  tab.press("space")
  wait(200ms)
  whistle_and_skip(tab)
  overview = overview_of(tab, job.name)
  shown = List.filled_by(job.slide.panel_count - 1, i => read_chalk(overview, i + 1))
  expect shown.all(chalk => chalk == ".")
  expect overview.color(middle_of(0) - 0.4, -0.77) == "#fff6c2"
  expect slates_on(overview, job) == 0

  tab.click("All slides")
  expect slates_on(overview_of(tab, job.name), job) == job.marks.size
}

// Looks for the dark face of a slate below each of the day's marks, over its lettering.
fn slates_on(overview: Overview, job: Job) -> Int {
  job.marks.count(mark => {
    x = F64(mark.from + mark.to) * 0.75
    lowest = min(job.slide.height(x - 1.6), min(job.slide.height(x), job.slide.height(x + 1.6)))
    [-1.0, 0.0, 1.0].all(side => {
      overview.color(x + side, lowest - 1.82 - job.slide.height(x + side)) == ink
    })
  })
}

// She scuffs all the while, and doubles back, so that there's every number of coats. The long one
// leaves none of the Tiddler bare, so its second turn, in the ordinary window, has the short one.
const long_shuttle: List<(Direction, Int)> = [(:onward, 8), (:back, 3), (:onward, 2)]
const short_shuttle: List<(Direction, Int)> = [(:onward, 4), (:back, 3), (:onward, 2)]

test "on every slide, the plan, the boards and the bulbs show the polish that the rules give" {
  set_time_limit(120s)
  (name, width, height) = each(slides_in_windows)
  shuttle = if width == 900 { short_shuttle } else { long_shuttle }
  var shift = Shift(Job(name))
  tab = start_job(name)
  tab.set_frame_rate(4)
  tab.key_down("space")
  for (push, seconds) in shuttle {
    shift = after_ticks(shift, Controls { push, is_scuffing: true }, seconds * 120)
    hold(tab, if push == :onward { "right" } else { "left" }, 1s * seconds)
  }

  tab.key_up("space")
  (slide, coats) = (shift.job.slide, shift.surface.coats.map(coats => Int(coats)))
  expect coats.has(3)
  if shuttle == short_shuttle { expect [0, 1, 2].all(count => coats.has(count)) }
  middles = List.filled_by(slide.panel_count, middle_of)
  expect middles.map(x => coats_colored(plan_color(tab, slide, x, -2.0))) == coats

  whistle_and_skip(tab)
  wait(8s)  // Dummies that flew off drift down in front of the slide.
  overview = overview_of(tab, name, width: width, height: height)
  expect middles.map(x => coats_colored(overview.color(x, -0.33))) == coats
  expect middles.map(x => bulb_offsets.count(bulb => overview.color(x + bulb, -0.77) == "#fff6c2"))
    == coats
}
