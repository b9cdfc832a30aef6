import test_tabs { BrowserTab, wait }
import ../page_helpers { start_job, start_night }
import ../rules/jobs { JobName }
import ./pen { chalk_blue, gold }
import ./pixels { chalk_on, hex_at, middle_of }

with test_tabs

// The color under each panel of the plan.
fn stripe_on(tab: BrowserTab, panel_count: Int) -> List<Text> {
  wait(200ms)
  List.filled_by(panel_count, panel => {
    across = 24.0 + 672.0 * middle_of(panel) / (1.5 * F64(panel_count))
    hex_at(tab, "Plan of the whole slide", across / 2.0, 58.0)
  })
}

test "every plan shows where the chalk is, but not how many coats it wants" {
  name = each(JobName.all)
  chalk = chalk_on(name)
  shown = stripe_on(start_job(name), chalk.size)
  expect shown == List.filled_by(chalk.size, panel => Text(match chalk[panel] {
    '.' => "#000000"
    '=' => chalk_blue
    else => gold
  }))
}

test "at night no plan shows any chalk" {
  name = each(JobName.all)
  expect stripe_on(start_night(name), chalk_on(name).size).all(color => color == "#000000")
}
