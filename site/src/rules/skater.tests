import ./helpers { coated }
import ./jobs { Job, JobName }
import ./slide { Slope }
import ./surface { Coats }

const pushing_on = Controls { push: :onward }

fn level() -> Slide { Slide([Slope { panels: 60, rise: 0.0 }]) }

fn after(ticks: Int, start: Skater, slide: Slide, coats: Int, controls: Controls) -> Skater {
  surface = coated(slide, _ => coats)
  var skater = start
  for _ in 0..ticks { skater.advance(slide, surface, controls) }
  skater
}

test "she stands still until she pushes, and then goes the way that she pushed" {
  start = Skater { place: 30_000 }
  expect after(120, start, level(), 0, Controls {}) == start
  expect after(120, start, level(), 0, pushing_on).place > 32_000
  back = after(120, start, level(), 0, Controls { push: :back })
  expect back.place < 28_000 and back.facing == :back
}

test "crouching gathers speed, and scuffing costs some" {
  (coats, start) = (each(0..=3), Skater { speed: 4.0 })
  upright = after(120, start, level(), coats, Controls {})
  expect after(120, start, level(), coats, Controls { is_crouching: true }).speed > 5.0
  expect after(120, start, level(), coats, Controls { is_scuffing: true }).speed < upright.speed
  expect upright.speed < 4.0
}

test "each coat makes her slower to start, slower to brake and further to coast" {
  coats = each(1..=3)
  (still, moving, braking) = (Skater {}, Skater { speed: 6.0 }, Controls { push: :back })
  expect after(30, still, level(), coats, pushing_on).speed
    < after(30, still, level(), coats - 1, pushing_on).speed
  expect after(30, moving, level(), coats, braking).speed
    > after(30, moving, level(), coats - 1, braking).speed
  expect after(600, moving, level(), coats, Controls {}).place
    > after(600, moving, level(), coats - 1, Controls {}).place
}

test "only the panel that she's on slows her" {
  surface = coated(level(), panel => if panel == 1 { 3 } else { 0 })
  speeds = [1400, 1500, 2900, 3000].map(place => {
    var skater = Skater { place, speed: 1.0 }
    skater.advance(level(), surface, Controls {})
    skater.speed.to_fixed(4)
  })

  // A tick takes (0.18 * 9.81 + 0.05) / 120 on a dull panel, and has 0.035 for 0.18 on a mirror.
  expect speeds == ["0.9849", "0.9967", "0.9967", "0.9849"]
}

test "taking a hump too fast puts her in the air, where she can't scuff, and she lands hard" {
  slide = Job(:tiddler).slide
  (start, scuffing) = (Skater { place: 17_000, speed: 11.0 }, Controls { is_scuffing: true })
  flying = after(70, start, slide, 0, scuffing)
  expect flying.posture is :airborne(_, _) and flying.height(slide) > slide.height(flying.x()) + 1.0
  expect after(190, start, slide, 0, scuffing).posture is :sprawled(_)
}

test "a bumper knocks her down for a moment if she hits it fast" {
  hit = after(10, Skater { place: 600, speed: -8.0 }, level(), 0, pushing_on)
  expect hit.posture is :sprawled(_) and hit.speed > 0.0
  expect after(120, hit, level(), 0, pushing_on).posture == :upright
  expect after(10, Skater { place: 420, speed: -2.0 }, level(), 0, Controls {}).posture == :upright
}

test "it takes a crouch to get out of a dip that's all mirror" {
  (slide, start) = (Job(:tiddler).slide, Skater { place: 10_500 })
  expect after(600, start, slide, 3, pushing_on).place < 18_000
  expect after(600, start, slide, 3, Controls { ..pushing_on, is_crouching: true }).place > 18_000
}

test "she can climb any dull slide from the bottom to the top" {
  slide = Job(each(JobName.all)).slide
  start = Skater { place: slide.length() - 1000 }
  expect after(40 * ticks_per_second, start, slide, 0, Controls { push: :back }).place < 1000
}

test "no way of skating takes her through the slide, or to a wild speed" (moves: [Controls; 12]) {
  slide = Job(each(JobName.all)).slide
  var skater = Skater {}
  for index, controls in moves {
    surface = coated(slide, _ => index % 4)
    for _ in 0..90 {
      skater.advance(slide, surface, controls)
      expect skater.height(slide) >= slide.height(skater.x()) and skater.speed.abs() < 25.0
    }
  }
}

test "even a crouch down a whole slide of mirror is never wild enough to miss a panel" {
  slide = Job(each(JobName.all)).slide
  surface = coated(slide, _ => 3)
  var skater = Skater {}
  for _ in 0..20 * ticks_per_second {
    before = skater.place
    skater.advance(slide, surface, Controls { ..pushing_on, is_crouching: true })
    expect (skater.place - before).abs() < panel_length
    expect skater.height(slide) >= slide.height(skater.x())
  }
}

// The tests of how she handles all head for the finish, and this carries them over to the way back.
test "she skates back just as she skates onward" (moves: [Controls; 6], coats: Coats) {
  var there = Skater { place: 45_000 }, back = Skater { place: 45_000, facing: :back }
  for controls in moves {
    opposite = controls.push.map(push => if push == :onward { Direction.back } else { :onward })
    there = after(60, there, level(), coats, controls)
    back = after(60, back, level(), coats, Controls { ..controls, push: opposite })
    expect back.speed == -there.speed and back.place - 45_000 == 45_000 - there.place
  }
}

test "a crouch gathers speed on every panel of every slide, either way" {
  slide = Job(each(JobName.all)).slide
  (coats, speed) = (each(0..=3), each(-2.0, 2.0))
  for place in 750..slide.length() by panel_length {
    upright = after(1, Skater { place, speed }, slide, coats, Controls {})
    crouched = after(1, Skater { place, speed }, slide, coats, Controls { is_crouching: true })
    expect crouched.speed.abs() > upright.speed.abs()
  }
}
