import ./helpers { after_ticks, at_par, careful_controls, chalked, night_with, patched, work }
import ./jobs { JobName }

const scuffing = Controls { is_scuffing: true }

test "a panel gets one coat a pass, however long or often she scuffs it" {
  var shift = Shift(Job(:tiddler))
  for _ in 0..3 {
    shift = after_ticks(shift, scuffing, 30)
    shift = after_ticks(shift, Controls {}, 5)
  }

  expect shift.surface.coats == [1] + List.filled(21, 0)

  while shift.skater.place < 1600 { _ = shift.tick(Controls { push: :onward }) }
  while shift.skater.place > 1400 { _ = shift.tick(Controls { push: :back }) }
  expect shift.tick(scuffing) == some(0)
  expect shift.surface.coats == [2] + List.filled(21, 0)
}

test "every job can be done by the controls, in two thirds of its time" {
  job = Job(each(JobName.all))
  var shift = Shift(job)
  work(edit shift, chalked(job))
  expect shift.awaits_whistle and shift.seconds_left() * 3 >= job.name.seconds
  shift.blow_whistle()
  expect shift.verdict() == some(:approved) and shift.stars() == 3
}

test "the whistle blows by itself when the time is up, and just once" {
  var shift = Shift(Job(:tiddler))
  shift = after_ticks(shift, Controls {}, 60 * ticks_per_second - 1)
  expect shift.verdict() is none and shift.seconds_left() == 1
  shift = after_ticks(shift, Controls {}, 50)
  shift.blow_whistle()
  expect shift.verdict() == some(:needs_shine)
  expect shift.whistles_blown == 1 and shift.seconds_left() == 0
  shift.touch_up()
  expect shift.awaits_whistle and shift.seconds_left() == 30
}

test "each whistle that fails costs a star" {
  failures = each(1, 2)
  var shift = Shift(Job(:tiddler))
  for _ in 0..failures {
    shift.blow_whistle()
    expect shift.stars() == 0
    shift.touch_up()
  }

  expect shift.seconds_left() == 60
  work(edit shift, chalked(Job(:tiddler)))
  shift.blow_whistle()
  expect shift.stars() == 3 - failures
}

test "there's no fourth whistle" {
  var shift = Shift(Job(:tiddler))
  for _ in 0..4 {
    shift.blow_whistle()
    shift.touch_up()
  }

  expect shift.verdict() == some(:out_of_whistles) and shift.whistles_blown == 3
}

test "a slide that's too slick can't be touched up" {
  var shift = Shift(Job(:tiddler))
  work(edit shift, List.filled(22, 1))
  shift.blow_whistle()
  shift.touch_up()
  expect shift.verdict() == some(:too_slick)
}

test "one dummy flying off ruins a slide on any whistle, even if another stuck" {
  var shift = Shift(Job(:red_herring))
  for _ in 0..each(0, 1, 2) {
    shift.blow_whistle()
    shift.touch_up()
  }

  work(edit shift, List.filled_by(40, panel => if panel < 11 { 1 } else { 0 }))
  shift.blow_whistle()
  expect shift.rides.map(ride => ride.ending) == [:flew_off, :passed, :stuck]
  shift.touch_up()
  expect shift.verdict() == some(:too_slick) and shift.stars() == 0
}

test "a touch-up puts her back at the top, standing still, with her polish" {
  var shift = Shift(Job(:tiddler))
  _ = shift.tick(scuffing)
  shift = after_ticks(shift, Controls { push: :onward, is_crouching: true }, 150)
  expect shift.skater.place > 3000 and shift.skater.speed > 3.0
  shift.blow_whistle()
  shift.touch_up()
  expect shift.skater == Skater { place: 450, speed: 0.0, facing: :onward, posture: :upright }
  expect shift.surface.coats == [1] + List.filled(21, 0)
}

test "a touch-up begins a new pass, even on the panel that she had just polished" {
  var shift = Shift(Job(:tiddler))
  shift = after_ticks(shift, scuffing, 5)
  shift.blow_whistle()
  shift.touch_up()
  shift = after_ticks(shift, scuffing, 5)
  expect shift.surface.coats == [2] + List.filled(21, 0)
}

test "a coat on the very last tick is there for the dummies" {
  var shift = Shift(Job(:tiddler))
  untouched = shift.job.send_dummies(shift.surface)
  shift = after_ticks(shift, Controls {}, 60 * ticks_per_second - 1)
  expect shift.tick(scuffing) == some(0) and not shift.awaits_whistle
  expect shift.rides[0].heads[1] > untouched[0].heads[1]
}

fn last_speeds(shift: Shift) -> List<Int> { shift.rides.map(ride => ride.last_speed()) }

test "scuffing all the way down at night coats the first eight panels, and empties the tin" {
  var shift = Shift.at_night(Job(:tiddler)), readings: List<Int?> = [8]
  while shift.skater.place < 32_000 {
    _ = shift.tick(Controls { push: :onward, is_scuffing: true })
    if readings.last() != some(shift.tin) { readings.push(shift.tin) }
  }

  expect readings == [8, 7, 6, 5, 4, 3, 2, 1, 0]
  expect shift.surface.coats == List.filled(8, 1) + List.filled(14, 0)
  expect shift.night_score() is none
  shift.blow_whistle()
  expect last_speeds(shift) == [153, 105] and shift.night_score() == 8 and shift.stars() == 0
}

test "scuffing a mirror, or a panel that has had its coat for this pass, takes nothing from the tin" {
  var shift = Shift.at_night(Job(:tiddler))
  for left in [7, 6, 5, 5] {
    shift = after_ticks(shift, scuffing, 30)
    expect shift.tin == left
    while shift.skater.place < 1600 { _ = shift.tick(Controls { push: :onward }) }
    while shift.skater.place > 600 { _ = shift.tick(Controls { push: :back }) }
  }
}

test "with the tin empty, scuffing still moves her as a scuff does" {
  var shift = Shift.at_night(Job(:tiddler))
  work(edit shift, patched(:tiddler, [(1, 8, 1)]))
  (controls, surface) = (Controls { push: :onward, is_scuffing: true }, shift.surface)
  var skater = copy shift.skater
  for _ in 0..240 { skater.advance(shift.job.slide, surface, controls) }
  later = after_ticks(shift, controls, 240)
  expect later.skater == skater and skater.posture == :scuffing and later.surface == surface
}

test "a touch-up doesn't refill the tin, and a pass on the second whistle counts every coat" {
  var shift = night_with(:tiddler, [(7, 7, 1)])
  expect shift.verdict() == some(:needs_shine) and shift.night_score() is none
  expect last_speeds(shift) == [111, 0]
  shift.touch_up()
  expect shift.tin == 7
  work(edit shift, patched(:tiddler, [(6, 8, 1)]))
  shift.blow_whistle()
  expect last_speeds(shift) == [137, 76] and shift.night_score() == 3 and shift.stars() == 0
}

test "stuck dummies and an empty tin are out of polish, unless it was the last whistle" {
  (failures, verdict) =
    each((0, Verdict.out_of_polish), (1, Verdict.out_of_polish), (2, Verdict.out_of_whistles))
  var shift = Shift.at_night(Job(:tiddler))
  for _ in 0..failures {
    shift.blow_whistle()
    shift.touch_up()
  }

  work(edit shift, patched(:tiddler, [(19, 22, 2)]))
  shift.blow_whistle()
  shift.touch_up()
  expect shift.rides.map(ride => ride.ending) == [:stuck, :stuck]
  expect shift.verdict() == some(verdict) and shift.night_score() is none
}

test "one coat left in the tin is enough for a touch-up" {
  var shift = night_with(:tiddler, [(19, 21, 2), (22, 22, 1)])
  shift.touch_up()
  expect shift.awaits_whistle and shift.tin == 1
}

test "a slide that's too slick is called that, even with the tin empty" {
  shift = night_with(:tiddler, [(6, 9, 2)])
  expect shift.tin == 0 and shift.verdict() == some(:too_slick)
  expect last_speeds(shift)[0] == 187 and shift.night_score() is none
}

test "every slide can be passed at night with exactly par, by the controls and in its time" {
  name = each(JobName.all)
  expect night_with(name, at_par(name)).night_score() == name.par
}

test "a day has no tin, so all 19 of the Camel's coats go on, for stars and no score" {
  var shift = Shift(Job(:camel))
  work(edit shift, chalked(Job(:camel)))
  shift.blow_whistle()
  expect shift.surface.total_coats() == 19 and shift.tin is none
  expect shift.stars() == 3 and shift.night_score() is none
}

test "a day starts with all of its chalk's coats to go, unless the slide hides them" {
  expect JobName.all.map(name => Shift(Job(name)).coats_to_go())
    == [some(12), some(19), some(21), some(36), none, none]
}

test "a night has no coats to go" {
  expect Shift.at_night(Job(each(JobName.all))).coats_to_go() is none
}

test "a coat too many doesn't make up for one that's missing, nor does one off the yellow" {
  (patch, to_go) = each(((9, 11, 3), 6), ((1, 8, 1), 12), ((15, 22, 2), 12), ((8, 15, 1), 6))
  var shift = Shift(Job(:tiddler))
  work(edit shift, patched(:tiddler, [patch]))
  expect shift.surface.coats.map(coats => Int(coats)) == patched(:tiddler, [patch])
  expect shift.coats_to_go() == to_go
}

test "the coats to go fall by one in the very tick that a short panel gets a coat, and in no other" {
  job = Job(each(:tiddler, :camel, :red_herring, :sea_serpent))
  var shift = Shift(job), asked = chalked(job)

  // One coat too many wherever there's room for it.
  wanted = asked.map(coats => min(coats + 1, 3))
  while shift.awaits_whistle {
    polished = shift.tick(careful_controls(shift, wanted) else break)
    if polished is some(panel) and asked[panel] > 0 { asked[panel] -= 1 }
    expect shift.coats_to_go() == asked.sum()
  }

  expect shift.coats_to_go() == 0
}
