import ./rules/helpers {
  at_par, careful_controls, chalked, chalked_and, exact_controls, mirrored, patched, work,
}
import ./rules/jobs { Job, JobName }
import ./rules/skater { Controls, Direction }

// The tips that are given while just these coats are put on, in the order that each first comes up.
fn tips_heard(take shift: Shift, wanted: [Int]) -> List<Tip> {
  var heard = List<Tip>()
  while shift.awaits_whistle {
    _ = shift.tick(exact_controls(shift, wanted, 1) else break)
    if not heard.has(tip_for(shift)) { heard.push(tip_for(shift)) }
  }

  expect shift.surface.coats.map(coats => Int(coats)) == wanted
  heard
}

fn said_of_all_the_chalk(job: Job, wanted: [Int]) -> List<Text> {
  tips_heard(Shift(job), wanted)
    .map(tip => tip.text())
    .filter(text => text.contains("all the chalk") or text.contains("extra"))
}

test "the tips lead through the first job" {
  job = Job(:tiddler)
  expect tips_heard(Shift(job), chalked(job)).filter(tip => tip != :crouch)
    == [:find_chalk, :keep_dull, :scuff_here, :come_back, :enough, :finished]
}

test "the tips don't give away numbers that the rain washed off" {
  job = Job(each(:kraken, :leviathan))
  heard = tips_heard(Shift(job), chalked_and(job, each([], [21, 22, 23])))
  expect heard.has(:your_call)
  expect not heard.any(tip => tip is :enough | :come_back | :finished | :overdone(_))
}

test "with just the chalk's coats, the foreman says to blow the whistle" {
  job = Job(each(:tiddler, :camel, :red_herring, :sea_serpent))
  expect said_of_all_the_chalk(job, chalked(job)) == ["That's all the chalk. Blow the whistle!"]
}

test "he counts the extra coats on unmarked, blue and yellow panels" {
  (panels, extra) = each(([1], "1 coat"), ([6, 7], "2 coats"), ([1, 1, 5, 9], "4 coats"))
  job = Job(:tiddler)
  expect said_of_all_the_chalk(job, chalked_and(job, panels)).last()
    == "That's all the chalk, and {extra} extra. Fingers crossed!"
}

test "his count goes up with each coat after the chalk's last, right to the finish" {
  job = Job(:tiddler)
  expect said_of_all_the_chalk(job, chalked_and(job, [16, 22])) == [
    "That's all the chalk. Blow the whistle!",
    "That's all the chalk, and 1 coat extra. Fingers crossed!",
    "That's all the chalk, and 2 coats extra. Fingers crossed!",
  ]
}

test "three coats on all the Camel's yellow are 20 extra" {
  job = Job(:camel)
  expect said_of_all_the_chalk(job, mirrored(job)).last()
    == "That's all the chalk, and 20 coats extra. Fingers crossed!"
}

test "an extra coat on one panel doesn't make up for one that's missing from another" {
  job = Job(:tiddler)
  var wanted = chalked_and(job, [1])
  wanted[8] = 1
  expect wanted.sum() == 12 and said_of_all_the_chalk(job, wanted) == []
}

test "a player who only pushes is told to crouch once the slide is too shiny to climb" {
  var shift = Shift(Job(:camel))
  wanted = List.filled_by(35, panel => if 3 <= panel < 14 { 3 } else { 0 })
  while shift.awaits_whistle and tip_for(shift) != :crouch {
    controls = careful_controls(shift, wanted) else break
    _ = shift.tick(Controls { ..controls, is_crouching: false })
  }

  expect tip_for(shift) == :crouch
}

test "at night, he says where a coat does most in place of every tip about the chalk" {
  name = each(JobName.all)
  heard = tips_heard(Shift.at_night(Job(name)), patched(name, at_par(name)))
  expect heard.filter(tip => tip is not :crouch | :airborne | :brake).map(tip => tip.text())
    == ["A coat does most in a dip."]
}

test "at night he still says to crouch, until the tin is empty" {
  var shift = Shift.at_night(Job(:leviathan)), heard = List<Tip>()
  wanted = patched(:leviathan, [(4, 14, 3), (15, 15, 1)])
  while shift.awaits_whistle and tip_for(shift) != :tin_empty {
    controls = careful_controls(shift, wanted) else break
    _ = shift.tick(Controls {
      ..controls,
      is_crouching: controls.is_crouching and heard.has(:crouch),
    })

    if not heard.has(tip_for(shift)) { heard.push(tip_for(shift)) }
  }

  expect heard.filter(tip => tip is not :airborne | :brake) == [:try_a_dip, :crouch, :tin_empty]
}

test "with the tin empty, he says so whenever she's on her feet, and keeps his tips for a fall" {
  var shift = Shift.at_night(Job(:red_herring)), heard = List<Tip>()
  work(edit shift, patched(:red_herring, [(7, 11, 3)]))

  // She goes back up, for a run at the polished dip that takes her off the hump.
  for push in [Direction.back, Direction.onward] {
    for _ in 0..1200 {
      _ = shift.tick(Controls { push, is_crouching: true })
      if not heard.has(tip_for(shift)) { heard.push(tip_for(shift)) }
    }
  }

  expect heard.size == 3 and [Tip.tin_empty, Tip.airborne, Tip.brake].all(tip => heard.has(tip))
}
