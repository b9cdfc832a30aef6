import ./helpers { chalked, work }
import ./jobs { JobName }

const scuffing = Controls { is_scuffing: true }

fn hold(edit shift: Shift, controls: Controls, ticks: Int) {
  for _ in 0..ticks { _ = shift.tick(controls) }
}

test "a panel gets one coat a pass, however long or often she scuffs it" {
  var shift = Shift(Job(:tiddler))
  for _ in 0..3 {
    hold(edit shift, scuffing, 30)
    hold(edit shift, Controls {}, 5)
  }

  expect shift.surface.coats == [1] + List.filled(21, 0)

  while shift.skater.place < 1600 { _ = shift.tick(Controls { push: :onward }) }
  while shift.skater.place > 1400 { _ = shift.tick(Controls { push: :back }) }
  expect shift.tick(scuffing) == some(0)
  expect shift.surface.coats == [2] + List.filled(21, 0)
}

test "every job can be done by the controls, in two thirds of its time" {
  job = Job(each(JobName.all))
  var shift = Shift(job)
  work(edit shift, chalked(job))
  expect shift.is_working and shift.seconds_left() * 3 >= job.name.seconds
  shift.blow_whistle()
  expect shift.verdict() == some(:approved) and shift.stars() == 3
}

test "the whistle blows by itself when the time is up, and just once" {
  var shift = Shift(Job(:tiddler))
  hold(edit shift, Controls {}, 60 * ticks_per_second - 1)
  expect shift.verdict() is none and shift.seconds_left() == 1
  hold(edit shift, Controls {}, 50)
  shift.blow_whistle()
  expect shift.verdict() == some(:needs_shine)
  expect shift.whistles_blown == 1 and shift.seconds_left() == 0
  shift.touch_up()
  expect shift.is_working and shift.seconds_left() == 30
}

test "each whistle that fails costs a star" {
  failures = each(1, 2)
  var shift = Shift(Job(:tiddler))
  for _ in 0..failures {
    shift.blow_whistle()
    expect shift.stars() == 0
    shift.touch_up()
  }

  expect shift.seconds_left() == 60
  work(edit shift, chalked(Job(:tiddler)))
  shift.blow_whistle()
  expect shift.stars() == 3 - failures
}

test "there's no fourth whistle" {
  var shift = Shift(Job(:tiddler))
  for _ in 0..4 {
    shift.blow_whistle()
    shift.touch_up()
  }

  expect shift.verdict() == some(:out_of_whistles) and shift.whistles_blown == 3
}

test "a slide that's too slick can't be touched up" {
  var shift = Shift(Job(:tiddler))
  work(edit shift, List.filled(22, 1))
  shift.blow_whistle()
  shift.touch_up()
  expect shift.verdict() == some(:too_slick)
}

test "one dummy flying off ruins a slide on any whistle, even if another stuck" {
  var shift = Shift(Job(:red_herring))
  for _ in 0..each(0, 1, 2) {
    shift.blow_whistle()
    shift.touch_up()
  }

  work(edit shift, List.filled_by(40, panel => if panel < 11 { 1 } else { 0 }))
  shift.blow_whistle()
  expect shift.rides.map(ride => ride.ending) == [:flew_off, :passed, :stuck]
  shift.touch_up()
  expect shift.verdict() == some(:too_slick) and shift.stars() == 0
}

test "a touch-up puts her back at the top, standing still, with her polish" {
  var shift = Shift(Job(:tiddler))
  _ = shift.tick(scuffing)
  hold(edit shift, Controls { push: :onward, is_crouching: true }, 150)
  expect shift.skater.place > 3000 and shift.skater.speed > 3.0
  shift.blow_whistle()
  shift.touch_up()
  expect shift.skater == Skater { place: 450, speed: 0.0, facing: :onward, posture: :upright }
  expect shift.surface.coats == [1] + List.filled(21, 0)
}

test "a touch-up begins a new pass, even on the panel that she had just polished" {
  var shift = Shift(Job(:tiddler))
  hold(edit shift, scuffing, 5)
  shift.blow_whistle()
  shift.touch_up()
  hold(edit shift, scuffing, 5)
  expect shift.surface.coats == [2] + List.filled(21, 0)
}

test "a coat on the very last tick is there for the dummies" {
  var shift = Shift(Job(:tiddler))
  untouched = shift.job.send_dummies(shift.surface)
  hold(edit shift, Controls {}, 60 * ticks_per_second - 1)
  expect shift.tick(scuffing) == some(0) and not shift.is_working
  expect shift.rides[0].heads[1] > untouched[0].heads[1]
}
