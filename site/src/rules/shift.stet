// One go at a job: the apprentice works against the clock, and the whistle sends the dummies down.
// Only the functions here can change a shift, so their claims hold whatever the page does.
import ./jobs { Job }
import ./ride { Ride }
import ./ride_laws { follows, is_judged, is_shinier, more_polish_never_saves_a_quick_dummy }
import ./skater { Controls, Skater, ticks_per_second }
import ./slide { panel_length }
import ./surface { Surface, panel_at }

pub const whistles_allowed = 3
pub const overtime_seconds = 30

pub type Stars = Int where 0 <= it <= 3

// How a whistle turned out.
pub type Verdict = approved | needs_shine | too_slick | out_of_whistles | out_of_polish

// A shift awaits a whistle from when it's made, and again after a touch-up. `rides` are from the
// latest whistle. `just_polished` is the panel that she's on, once she's given it a coat on this
// pass. `tin` has the coats that are left at night, and is none by day.
pub type Shift {
  pub readonly job: Job,
  pub readonly surface: Surface,
  pub readonly skater: Skater = Skater {},
  pub readonly ticks_left: Int,
  pub readonly awaits_whistle: Bool = true,
  pub readonly whistles_blown: Int = 0,
  pub readonly rides: List<Ride> = [],
  pub readonly just_polished: Int? = none,
  pub readonly tin: Int? = none,
}
  claim @surface.coats.size == @job.slide.panel_count and 0 <= @skater.place < @job.slide.length()
  claim if @awaits_whistle {
    0 <= @whistles_blown < whistles_allowed and @ticks_left > 0
  } else {
    0 < @whistles_blown <= whistles_allowed and @ticks_left >= 0
  }
  // After a whistle, every dummy has ridden the very surface that the apprentice left.
  claim if not @awaits_whistle { are_fair(@rides, @job, @surface) }
  // At night, the coats on the slide and those that are left make one full tin.
  claim if @tin is some(left) { left >= 0 and coats_on(@surface) + left == @job.name.tin }
  // A night has no chalk, so there's none for the page to draw or the foreman to go by.
  claim if @tin is not none { @job.marks.is_empty() }

spec fn coats_on(surface: Surface) -> Int { surface.coats.sum(coats => Int(coats)) }

spec fn are_fair(rides: [Ride], job: Job, surface: Surface) -> Bool {
  rides.size == job.dummies.size and every i, ride in rides {
    ride.trousers == job.dummies[i]
      and follows(ride.heads, job.slide, surface, job.dummies[i])
      and is_judged(ride, job.slide, job.name.speed_limit)
  }
}

// She's standing still on the first panel, and can give it a coat.
spec fn is_at_the_top(shift: Shift) -> Bool {
  shift.skater.place < panel_length
    and shift.skater.speed == 0.0
    and shift.skater.posture == :upright
    and shift.just_polished is none
}

pub fn Shift.new(take job: Job) -> Shift {
  claim every coats in result.surface.coats { coats == 0 }
  claim identical(result.job, job) and is_at_the_top(result)
  claim result.awaits_whistle and result.whistles_blown == 0 and result.tin is none
  claim result.ticks_left == job.name.seconds * ticks_per_second

  surface = Surface.dull(job.slide.panel_count)
  Shift { surface, ticks_left: job.name.seconds * ticks_per_second, job }
}

// The same job, with no chalk and one tin of polish.
pub fn Shift.at_night(take job: Job) -> Shift {
  claim every coats in result.surface.coats { coats == 0 }
  claim identical(result.job, Job { ..job, marks: [] }) and is_at_the_top(result)
  claim result.awaits_whistle and result.whistles_blown == 0 and result.tin == some(job.name.tin)
  claim result.ticks_left == job.name.seconds * ticks_per_second

  Shift { ..Shift(Job { ..job, marks: [] }), tin: job.name.tin }
}

pub fn Shift.is_night(self) -> Bool { @tin is not none }

pub fn Shift.is_tin_empty(self) -> Bool { @tin == some(0) }

// Lets one tick pass, and returns the panel that got a coat, if any did.
pub fn Shift.tick(edit self, controls: Controls) -> Int? {
  // One panel gains one whole coat, or else nothing changes.
  claim @surface.coats.size == old @surface.coats.size
  claim every i in 0..@surface.coats.size {
    @surface.coats[i] == old @surface.coats[i] + (if result == some(i) { 1 } else { 0 })
  }

  // That panel is the one under her slippers, which are down and scuffing.
  claim if result is some(panel) {
    panel * panel_length <= @skater.place < (panel + 1) * panel_length
      and @skater.posture == :scuffing
      and controls.is_scuffing
  }

  // Scuffing always works, unless the panel is a mirror or has had its coat for this pass, or the
  // tin is empty.
  claim if old @awaits_whistle and @skater.posture == :scuffing and result is none {
    @surface.coats[@skater.place / panel_length] == 3
      or (old @just_polished) == some(@skater.place / panel_length)
      or (old @tin) == some(0)
  }

  // Each coat takes one from the tin, and nothing else does. A day never has a tin.
  claim match old @tin {
    some(left) => @tin == some(if result is none { left } else { left - 1 })
    none => @tin is none
  }

  // A panel only counts as done for this pass if she gave it a coat, and hasn't left it since.
  claim if old @awaits_whistle and @just_polished is some(panel) {
    panel == @skater.place / panel_length
      and (result == some(panel) or (old @just_polished) == some(panel))
  }

  // Once a panel has had a coat, it gets no other until she has left it.
  claim if result is some(panel) { @just_polished == some(panel) }
  claim if (old @just_polished) == some(@skater.place / panel_length) {
    result is none and @just_polished == old @just_polished
  }

  // The clock runs down, and blows one whistle as it reaches zero.
  claim if old @awaits_whistle {
    @ticks_left == old @ticks_left - 1
      and @awaits_whistle == (@ticks_left > 0)
      and @whistles_blown == old @whistles_blown + (if @awaits_whistle { 0 } else { 1 })
  }

  claim if not old @awaits_whistle { identical(self, old self) }
  claim identical(@job, old @job)

  // She makes one move, on the slide and the surface that the dummies will ride.
  claim Skater.advance.calls.size == if old @awaits_whistle { 1 } else { 0 }
  claim before Skater.advance(skater, slide, underfoot, obeyed) {
    identical(skater, old @skater)
      and identical(slide, old @job.slide)
      and underfoot == old @surface
      and obeyed == controls
  }

  claim every Skater.advance(moved, _, _, _) returned _ { identical(moved, @skater) }

  if not @awaits_whistle { return none }
  @skater.advance(@job.slide, @surface, controls)
  polished = @scuff()
  if @ticks_left == 1 { @blow_whistle() }
  @ticks_left -= 1
  polished
}

fn Shift.scuff(edit self) -> Int? {
  proved require @awaits_whistle

  panel = panel_at(@skater.place)
  if @just_polished == some(panel) { return none }
  @just_polished = none
  if @skater.posture == :scuffing and not @is_tin_empty() and @surface.polish(panel) {
    @just_polished = panel
    @tin = @tin.map(left => left - 1)
  }

  @just_polished
}

pub fn Shift.blow_whistle(edit self) {
  claim not @awaits_whistle and @surface == old @surface and @tin == old @tin
  claim @whistles_blown == old @whistles_blown + (if old @awaits_whistle { 1 } else { 0 })
  claim @ticks_left == old @ticks_left and identical(@job, old @job)

  if not @awaits_whistle { return }
  @rides = @job.send_dummies(@surface)
  @whistles_blown += 1
  @awaits_whistle = false
}

// This is none until the whistle.
pub fn Shift.verdict(self) -> Verdict? {
  spec all_passed = every ride in @rides { ride.ending == :passed }
  spec is_ruined = any ride in @rides { ride.ending is :flew_off | :too_fast }
  claim (result is none) == @awaits_whistle
  claim (result == some(:approved)) == (not @awaits_whistle and all_passed)
  claim (result == some(:too_slick)) == (not @awaits_whistle and is_ruined)
  spec could_try_again =
    not @awaits_whistle and not all_passed and not is_ruined and @whistles_blown < 3
  claim (result == some(:needs_shine)) == (could_try_again and @tin != some(0))
  claim (result == some(:out_of_polish)) == (could_try_again and @tin == some(0))

  if @awaits_whistle { return none }
  if @rides.all(ride => ride.ending == :passed) { return :approved }
  if @rides.any(ride => ride.ending is :flew_off | :too_fast) { return :too_slick }
  if @whistles_blown >= whistles_allowed { return :out_of_whistles }
  if @is_tin_empty() { :out_of_polish } else { :needs_shine }
}

// Nobody is told that a slide is too slick if more polish could still have got it approved.
pub proof fn too_slick_is_beyond_saving(ruined: Shift, later: Shift) {
  require identical(ruined.job, later.job)
  require is_shinier(ruined.job.slide, ruined.surface, later.surface)
  claim if ruined.verdict() == some(:too_slick) and not later.awaits_whistle {
    later.verdict() == some(:too_slick)
  }

  if ruined.awaits_whistle or later.awaits_whistle { return }
  (slide, limit) = (ruined.job.slide, ruined.job.name.speed_limit)
  if ruined.rides.find_where(ride => ride.ending is :flew_off | :too_fast) is some(i) {
    more_polish_never_saves_a_quick_dummy(
      slide,
      ruined.surface,
      later.surface,
      limit,
      ruined.rides[i],
      later.rides[i],
    )
  }
}

// Goes back to work on the same surface, with some overtime, if more polish could still help.
pub fn Shift.touch_up(edit self) {
  claim @surface == old @surface and @tin == old @tin
  claim @whistles_blown == old @whistles_blown and identical(@job, old @job)
  claim if old @verdict() == some(:needs_shine) {
    @awaits_whistle
      and is_at_the_top(self)
      and @ticks_left == max(old @ticks_left, 30 * ticks_per_second)
  } else {
    identical(self, old self)
  }

  if @verdict() != some(:needs_shine) { return }
  @skater = Skater {}
  @just_polished = none
  @ticks_left = max(@ticks_left, overtime_seconds * ticks_per_second)
  @awaits_whistle = true
}

// Three for passing on the first whistle, two on the second and one on the third. A night earns
// none.
pub fn Shift.stars(self) -> Stars {
  claim (result > 0)
    == (@tin is none and not @awaits_whistle and every ride in @rides { ride.ending == :passed })
  claim if result > 0 { result == [3, 2, 1][@whistles_blown - 1] }

  if @is_night() { return 0 }
  if @verdict() == some(:approved) { whistles_allowed + 1 - @whistles_blown } else { 0 }
}

// The coats with which the slide passed, if it did and this is a night.
pub fn Shift.night_score(self) -> Int? {
  claim (result is not none)
    == (@tin is not none
      and not @awaits_whistle
      and every ride in @rides { ride.ending == :passed })
  claim if result is some(coats) { coats == coats_on(@surface) and coats <= @job.name.tin }

  if @is_night() and @verdict() == some(:approved) { @surface.total_coats() } else { none }
}

// The coats that the yellow chalk still asks for, over the whole slide. A night has no chalk, and
// where the chalk hides its numbers, this count would give them away.
pub fn Shift.coats_to_go(self) -> Int? {
  spec coats = @surface.coats
  claim (result is not none) == (@tin is none and @job.shows_coats)
  claim if result is some(to_go) {
    to_go == range_list(0, coats.size).sum(i => max(@job.coats_wanted(i) - coats[i], 0))
  }

  // She's never shown 0 while a panel is short, however much polish is on the others.
  claim if result is some(to_go) {
    (to_go == 0) == every i in 0..coats.size { coats[i] >= @job.coats_wanted(i) }
  }

  if @is_night() or not @job.shows_coats { return none }
  var missing = 0
  for panel, has in @surface.coats { missing += max(@job.coats_wanted(panel) - has, 0) }
  missing
}

// The coats beyond what the chalk asks for. Blue and unmarked panels ask for none, so all of theirs
// count.
pub fn Shift.extra_coats(self) -> Int {
  var extra = 0
  for panel, has in @surface.coats { extra += max(has - @job.coats_wanted(panel), 0) }
  extra
}

// Coats on panels that already have all that the chalk asks for leave the count just as it was.
// That includes blue and unmarked panels, which ask for none.
pub proof fn extra_coats_never_count(earlier: Shift, later: Shift) {
  require identical(earlier.job, later.job) and earlier.tin is none and later.tin is none
  require every i, coats in earlier.surface.coats {
    later.surface.coats[i] == coats or earlier.job.coats_wanted(i) <= coats < later.surface.coats[i]
  }

  claim later.coats_to_go() == earlier.coats_to_go()
}

pub fn Shift.seconds_left(self) -> Int { @ticks_left.ceil_div(ticks_per_second) }

pub fn Shift.coats_underfoot(self) -> Int { @surface.coats[panel_at(@skater.place)] }
