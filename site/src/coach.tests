import ./rules/helpers { careful_controls, chalked }
import ./rules/jobs { Job, JobName }
import ./rules/skater { Controls }

// The tips that are given while the chalk is followed, in the order that each first comes up.
fn tips_heard(name: JobName) -> List<Tip> {
  var shift = Shift(Job(name)), heard = List<Tip>()
  wanted = chalked(shift.job)
  while shift.is_working {
    _ = shift.tick(careful_controls(shift, wanted) else break)
    if not heard.has(tip_for(shift)) { heard.push(tip_for(shift)) }
  }

  heard
}

test "the tips lead through the first job" {
  expect tips_heard(:tiddler).filter(tip => tip != :crouch)
    == [:find_chalk, :keep_dull, :scuff_here, :come_back, :enough, :finished]
}

test "the tips don't give away numbers that the rain washed off" {
  heard = tips_heard(each(:kraken, :leviathan))
  expect heard.has(:your_call) and not heard.any(tip => tip is :enough | :come_back | :finished)
}

test "a player who only pushes is told to crouch once the slide is too shiny to climb" {
  var shift = Shift(Job(:camel))
  wanted = List.filled_by(35, panel => if 3 <= panel < 14 { 3 } else { 0 })
  while shift.is_working and tip_for(shift) != :crouch {
    controls = careful_controls(shift, wanted) else break
    _ = shift.tick(Controls { ..controls, is_crouching: false })
  }

  expect tip_for(shift) == :crouch
}
