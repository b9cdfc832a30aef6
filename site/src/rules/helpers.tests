import ./jobs { Job, JobName }
import ./shift { Shift }
import ./skater { Controls, Direction }
import ./slide { Slide }
import ./surface { Surface, panel_at }

pub fn coated(slide: Slide, coats: fn(Int) -> Int) -> Surface {
  var surface = Surface.dull(slide.panel_count)
  for panel in 0..slide.panel_count {
    for _ in 0..coats(panel) { _ = surface.polish(panel) }
  }

  surface
}

// Plays as a careful apprentice would. She sweeps over each mark in turn, and turns round when
// there's nothing left to polish ahead of her, or she meets the bumper. `wanted` gives the coats
// for each panel.
pub fn careful_controls(shift: Shift, wanted: [Int]) -> Controls? {
  (skater, coats) = (shift.skater, shift.surface.coats)
  first = try List.filled_by(wanted.size, i => i).first_where(i => coats[i] < wanted[i])
  var last = first
  while last + 1 < wanted.size and wanted[last + 1] > 0 { last += 1 }
  while coats[last] >= wanted[last] { last -= 1 }

  here = panel_at(skater.place)
  must_turn = here > last or skater.place > shift.job.slide.length() - 600
  push: Direction = if here < first { :onward } else if must_turn { :back } else { skater.facing }
  is_needed = coats[here] < wanted[here] and shift.just_polished != some(here)
  is_struggling = coats[here] > 0 and 0.0 <= push.sign() * skater.speed < 2.0
  Controls { push, is_scuffing: is_needed, is_crouching: is_struggling }
}

// As `careful_controls`, but for controls that are held for some ticks, and looking ahead so that
// no panel gets a coat too many.
pub fn exact_controls(shift: Shift, wanted: [Int], ticks: Int) -> Controls? {
  controls = try careful_controls(shift, wanted)
  coats = after_ticks(shift, controls, ticks).surface.coats
  is_safe = coats.size.all_below(i => coats[i] <= wanted[i])
  Controls { ..controls, is_scuffing: controls.is_scuffing and is_safe }
}

pub fn after_ticks(take shift: Shift, controls: Controls, ticks: Int) -> Shift {
  for _ in 0..ticks { _ = shift.tick(controls) }
  shift
}

pub fn chalked(job: Job) -> List<Int> {
  List.filled_by(job.slide.panel_count, panel => Int(job.coats_wanted(panel)))
}

// The chalk, and one more coat on each of these panels. They're counted from 1 at the top.
pub fn chalked_and(job: Job, panels: [Int]) -> List<Int> {
  var coats = chalked(job)
  for panel in panels { coats[panel - 1] += 1 }
  coats
}

// Three coats on all the yellow, and none elsewhere.
pub fn mirrored(job: Job) -> List<Int> {
  chalked(job).map(coats => if coats > 0 { 3 } else { 0 })
}

// The first and last panels of a stretch, counted from 1 at the top, and the coats on each.
pub type Patch = (Int, Int, Int)

// The coats for each panel of a slide that's bare but for these patches.
pub fn patched(name: JobName, patches: [Patch]) -> List<Int> {
  List.filled_by(Job(name).slide.panel_count, panel => {
    patches.sum(((first, last, coats)) => if first <= panel + 1 <= last { coats } else { 0 })
  })
}

// A way to pass each slide with exactly par.
pub table at_par(name: JobName) -> List<Patch> {
  :tiddler     => [(7, 8, 2)]
  :camel       => [(6, 10, 1), (19, 23, 1)]
  :red_herring => [(21, 25, 2)]
  :sea_serpent => [(7, 10, 1), (19, 21, 1), (32, 36, 2)]
  :kraken      => [(7, 10, 2), (34, 36, 2)]
  :leviathan   => [(6, 9, 1), (20, 25, 1), (50, 55, 3)]
}

// Puts on these patches by the controls, at night, and blows the whistle.
pub fn night_with(name: JobName, patches: [Patch]) -> Shift {
  var shift = Shift.at_night(Job(name))
  work(edit shift, patched(name, patches))
  expect shift.awaits_whistle
  expect shift.surface.coats.map(coats => Int(coats)) == patched(name, patches)
  shift.blow_whistle()
  shift
}

pub fn work(edit shift: Shift, wanted: [Int]) {
  while shift.awaits_whistle { _ = shift.tick(careful_controls(shift, wanted) else return) }
}
