// What a ride has to be, written apart from the code that works one out, and what follows from it.
// Nothing here is built into the page.
import ./ride { Ride, SpeedLimit, Trousers }
import ./slide { Slide, Step, steps_per_panel }
import ./surface { Surface, friction_of }

// A rider leaves a hump when following its curve would take more than gravity.
spec fn lifts_off(head: Int, step: Step) -> Bool { 2 * head * -step.bend > 1_000_000 }

spec fn friction_on(surface: Surface, index: Int, trousers: Trousers) -> Int {
  friction_of(surface.coats[index / steps_per_panel]) * trousers.cling / 100
}

// A loss is worked out in four-millionths of a millimeter, and halves go up.
spec fn nearest_millimeter(loss: Int) -> Int {
  claim if loss >= 0 { -2_000_000 < result * 4_000_000 - loss <= 2_000_000 }

  (loss + 2_000_000) / 4_000_000
}

spec fn head_after(head: Int, step: Step, friction: Int) -> Int {
  rubbing = friction * (1_000_000 + 2 * head * step.bend)
  max(head + step.drop - nearest_millimeter(rubbing + 20_000 * head), 0)
}

// The dummy started with the usual shove. It began each step moving and on the slide, and was
// slowed by the polish of the panel that it was on.
pub spec fn follows(heads: [Int], slide: Slide, surface: Surface, trousers: Trousers) -> Bool {
  1 <= heads.size <= slide.steps.size + 1 and heads[0] == 700 and every i in 0..heads.size - 1 {
    heads[i] > 0
      and not lifts_off(heads[i], slide.steps[i])
      and heads[i + 1] == head_after(heads[i], slide.steps[i], friction_on(surface, i, trousers))
  }
}

// A speed squared is twice gravity times its head, and 1 m/s is 3.6 km/h.
pub spec fn is_below(head: Int, speed_limit: Int) -> Bool {
  2 * 981 * head * 36 * 36 < speed_limit * speed_limit * 10_000_000
}

// A dummy passes just when it reaches the end and is below the limit there. One that follows the
// slide to its end has never left it.
pub spec fn is_judged(ride: Ride, slide: Slide, speed_limit: Int) -> Bool {
  taken = ride.heads.size - 1
  last = ride.heads[taken]
  match ride.ending {
    :passed => taken == slide.steps.size and last > 0 and is_below(last, speed_limit)
    :too_fast => taken == slide.steps.size and last > 0 and not is_below(last, speed_limit)
    :flew_off => taken < slide.steps.size and last > 0 and lifts_off(last, slide.steps[taken])
    :stuck => last == 0
  }
}

pub spec fn is_shinier(slide: Slide, duller: Surface, shinier: Surface) -> Bool {
  duller.coats.size == slide.panel_count
    and shinier.coats.size == slide.panel_count
    and every i in 0..slide.panel_count { duller.coats[i] <= shinier.coats[i] }
}

// Polish can't be taken off, so the page tells the player to start over once a dummy has been too
// quick. This shows that the advice is right.
pub proof fn more_polish_never_saves_a_quick_dummy(
  slide: Slide,
  duller: Surface,
  shinier: Surface,
  speed_limit: SpeedLimit,
  before: Ride,
  after: Ride,
) {
  require is_shinier(slide, duller, shinier) and before.trousers == after.trousers
  require follows(before.heads, slide, duller, before.trousers)
    and is_judged(before, slide, speed_limit)
  require follows(after.heads, slide, shinier, after.trousers)
    and is_judged(after, slide, speed_limit)
  claim if before.ending is :flew_off | :too_fast { after.ending is :flew_off | :too_fast }

  taken = min(before.heads.size, after.heads.size) - 1
  is_never_behind(slide, duller, shinier, before.trousers, before.heads, after.heads, taken)
  if taken < slide.steps.size {
    lifts_off_too(before.heads[taken], after.heads[taken], slide.steps[taken])
  }
}

proof fn lifts_off_too(slow: Int, fast: Int, step: Step) {
  require 0 <= slow <= fast
  claim if lifts_off(slow, step) { lifts_off(fast, step) }
}

proof fn is_never_behind(
  slide: Slide,
  duller: Surface,
  shinier: Surface,
  trousers: Trousers,
  slower: [Int],
  faster: [Int],
  taken: Int,
) {
  require is_shinier(slide, duller, shinier) and 0 <= taken < min(slower.size, faster.size)
  require follows(slower, slide, duller, trousers) and follows(faster, slide, shinier, trousers)
  claim slower[taken] <= faster[taken]

  if taken > 0 {
    last = taken - 1
    is_never_behind(slide, duller, shinier, trousers, slower, faster, last)
    (rough, smooth) = (friction_on(duller, last, trousers), friction_on(shinier, last, trousers))
    stays_ahead(slower[last], faster[last], slide.steps[last], rough, smooth)
  }
}

// A dummy that's faster into a step, and has less friction there, is faster out of it.
proof fn stays_ahead(slow: Int, fast: Int, step: Step, rough: Int, smooth: Int) {
  require 0 <= slow <= fast and 0 <= smooth <= rough <= 250 and not lifts_off(slow, step)
  claim head_after(slow, step, rough) <= head_after(fast, step, smooth)
}
