import test_tabs { wait }
import ../page_helpers { start_job }
import ../rules/jobs { JobName }
import ./pen { chalk_blue, gold }
import ./pixels { chalk_on, hex_at, middle_of }

with test_tabs

test "every plan shows where the chalk is, but not how many coats it wants" {
  name = each(JobName.all)
  tab = start_job(name)
  wait(200ms)
  chalk = chalk_on(name)
  shown = List.filled_by(chalk.size, panel => {
    across = 24.0 + 672.0 * middle_of(panel) / (1.5 * F64(chalk.size))
    hex_at(tab, "Plan of the whole slide", across / 2.0, 58.0)
  })

  expect shown == List.filled_by(chalk.size, panel => Text(match chalk[panel] {
    '.' => "#000000"
    '=' => chalk_blue
    else => gold
  }))
}
