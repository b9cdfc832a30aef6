// The foreman's running advice while the apprentice works.
import ./rules/jobs { Mark }
import ./rules/shift { Shift }
import ./rules/surface { panel_at }

pub type Tip =
  | push_off
  | find_chalk
  | scuff_here
  | come_back
  | enough
  | your_call
  | keep_dull
  | crouch
  | airborne
  | brake
  | finished
  | overdone(extra_coats: Int)
  | try_a_dip
  | tin_empty

pub fn Tip.text(self) -> Text {
  claim (result == "That's all the chalk. Blow the whistle!") == (self == :finished)
  claim (result == "The tin's empty. Blow the whistle!") == (self == :tin_empty)

  match self {
    :push_off => "The clock waits until you move."
    :find_chalk => "Skate to the yellow chalk."
    :scuff_here => "Hold Scuff along the yellow chalk."
    :come_back => "One coat a pass. Turn back for another."
    :enough => "That's enough coats here."
    :your_call => "Shine this stretch. How much is up to you."
    :keep_dull => "No scuffing on the blue chalk."
    :crouch => "Slippery, isn't it? Crouch to gather speed."
    :airborne => "You can't polish from up there!"
    :brake => "Oof. Push the other way to brake."
    :finished => "That's all the chalk. Blow the whistle!"
    :overdone(extra) =>
      "That's all the chalk, and {extra.with_noun("coat")} extra. Fingers crossed!"
    :try_a_dip => "A coat does most in a dip."
    :tin_empty => "The tin's empty. Blow the whistle!"
  }
}

pub fn tip_for(shift: Shift) -> Tip {
  // Each of these tips would tell her whether she has the number of coats that the chalk hides.
  claim shift.job.shows_coats
    or result is not :scuff_here | :come_back | :enough | :finished | :overdone(_)

  // At night he only speaks of skating, dips and the tin, and by day never of the last two.
  claim if shift.tin is none {
    result is not :try_a_dip | :tin_empty
  } else {
    result is :crouch | :airborne | :brake | :try_a_dip | :tin_empty
  }

  spec is_on_her_feet = shift.skater.posture is :upright | :crouching | :scuffing
  claim (result == :tin_empty) == (is_on_her_feet and shift.tin == some(0))

  // By day, he speaks of all the chalk just when she's on her feet, and no panel is short of a
  // coat.
  spec coats = shift.surface.coats
  claim (result is :finished | :overdone(_))
    == (shift.tin is none
      and shift.job.shows_coats
      and is_on_her_feet
      and every i in 0..coats.size { coats[i] >= shift.job.coats_wanted(i) })

  // He never tells her to blow the whistle unless every panel is just as the chalk asks.
  claim if result == :finished {
    every i in 0..coats.size { coats[i] == shift.job.coats_wanted(i) }
  }

  claim if result is :overdone(extra) {
    extra > 0
      and extra == range_list(0, coats.size).sum(i => max(coats[i] - shift.job.coats_wanted(i), 0))
  }

  (job, skater) = (shift.job, shift.skater)
  if skater.posture is :sprawled(_) { return :brake }
  if skater.posture is :airborne(_, _) { return :airborne }
  if shift.is_tin_empty() { return :tin_empty }
  if shift.coats_to_go() == some(0) {
    extra = shift.extra_coats()
    return if extra == 0 { :finished } else { :overdone(extra) }
  }

  if is_slipping(shift) { return :crouch }
  if shift.is_night() { return :try_a_dip }

  panel = panel_at(skater.place)
  mark = job.mark_at(panel) else return :find_chalk
  if mark.coats == 0 { return :keep_dull }
  if not job.shows_coats { return :your_call }
  if shift.coats_underfoot() >= mark.coats { return :enough }
  if shift.just_polished == some(panel) { :come_back } else { :scuff_here }
}

// Where the coats are hidden, the tips would be just the same if the chalk wanted other numbers.
pub proof fn tips_keep_the_coats_hidden(one: Shift, other: Shift) {
  require not one.job.shows_coats and not other.job.shows_coats
  require identical(one.job.slide, other.job.slide) and identical(one.skater, other.skater)
  require one.surface == other.surface and look_alike(one.job.marks, other.job.marks)
  require one.tin == other.tin
  claim tip_for(one) == tip_for(other)
}

spec fn look_alike(marks: [Mark], others: [Mark]) -> Bool {
  marks.size == others.size and every i, mark in marks {
    mark.from == others[i].from
      and mark.to == others[i].to
      and (mark.coats == 0) == (others[i].coats == 0)
  }
}

// She's facing up a shiny slope, and barely getting anywhere.
fn is_slipping(shift: Shift) -> Bool {
  (skater, sign) = (shift.skater, shift.skater.facing.sign())
  shift.coats_underfoot() >= 2
    and skater.posture != :crouching
    and shift.job.slide.contour(skater.x()).gradient * sign > 0.2
    and skater.speed * sign < 1.5
}
