import test_tabs { BrowserTab, wait }
import ../page_helpers { start_job, start_night }
import ../rules/jobs { Job, JobName }
import ./pixels { chalk_on, plan_chalk_color }

with test_tabs

// The color under each panel of the plan.
fn stripe_on(tab: BrowserTab, name: JobName) -> List<Text> {
  wait(200ms)
  slide = Job(name).slide
  List.filled_by(slide.panel_count, panel => plan_chalk_color(tab, slide, panel))
}

test "every plan shows where the chalk is, but not how many coats it wants" {
  name = each(JobName.all)
  chalk = chalk_on(name)
  shown = stripe_on(start_job(name), name)
  expect shown == List.filled_by(chalk.size, panel => Text(match chalk[panel] {
    '.' => "#000000"
    '=' => "#9fdcff"
    else => "#ffd257"
  }))
}

test "at night no plan shows any chalk" {
  name = each(JobName.all)
  expect stripe_on(start_night(name), name).all(color => color == "#000000")
}
