// The page's state, and everything that changes it.
import storage
import ./input { Input, Move, Source }
import ./notice
import ./replay { Run }
import ./rules/jobs { Job, JobName }
import ./rules/progress { Progress }
import ./rules/shift { Shift }
import ./rules/skater { ticks_per_second }
import ./rules/slide { meters }
import ./sound
import ./sparks

// The dummies are shown a little faster than life.
const replay_pace = 1.3

// The clock only runs while she's `working`. It's `waiting` for her to move, both at the start and
// after a pause.
pub type Phase = briefing | waiting | working | watching | judged

live saved = storage.slot("progress", Progress(), shows_notice: false)
pub live progress = @saved.value

pub var phase = Phase.briefing
pub var shift = Shift(Job(@progress.next_job()))
pub var input = Input()
pub var shows_help = false

// The dummies' latest rides, and how many seconds of them have played. Until the first whistle,
// these are on the untouched slide, which shows the player what's wrong with it.
pub var runs = runs_on(@shift)
pub var replay_time = 0.0

// Whether the latest pass at night set its slide's record.
pub var is_new_record = false

// The part of a tick that has passed since the last whole one.
var spare_ticks = 0.0

pub live is_on_the_job = @phase is :waiting | :working

pub live latest_rides = @runs.map(run => run.ride)
live curtain_time = @runs.map(run => run.curtain_time()).max() else 0.0
pub live have_ended = @runs.map(run => run.has_ended(@replay_time))

// The rules know the verdict at the whistle, but the player isn't told until they've watched.
pub live verdict = if @phase == :judged { @shift.verdict() } else { none }

// However the whistle was blown, the page has moved on to the rides that the shift was judged by.
tested claim @shift.awaits_whistle == (@phase is :briefing | :waiting | :working)
tested claim if not @shift.awaits_whistle { @latest_rides == @shift.rides }

// The orders are always the day's.
pub fn show_orders(name: JobName) {
  replace_shift(Shift(Job(name)))
  @phase = :briefing
}

// Each of these three starts the slide that's showing, with no polish on it.
pub fn start_by_day() { start_shift(Shift(Job(@shift.job.name))) }

pub fn start_at_night() { start_shift(Shift.at_night(Job(@shift.job.name))) }

pub fn start_over() {
  if @shift.is_night() { start_at_night() } else { start_by_day() }
}

fn start_shift(take fresh: Shift) {
  replace_shift(fresh)

  // Some browsers only allow sound if the first one comes straight from a click.
  sound.play(:tick)
  hide_notice_and_wait()
}

fn replace_shift(take fresh: Shift) {
  @shift = fresh
  restart_replay()
  @shows_help = false
}

pub fn touch_up() {
  @shift.touch_up()
  if @shift.awaits_whistle { hide_notice_and_wait() }
}

// The player has seen any notice by now, and needs the room.
fn hide_notice_and_wait() {
  notice.hide()
  wait_for_a_move()
}

fn wait_for_a_move() {
  @input = Input()
  @phase = :waiting
}

pub fn open_help() {
  pause()
  @shows_help = true
}

pub fn close_help() {
  @shows_help = false
  if @is_on_the_job { hide_notice_and_wait() }
}

fn pause() {
  if @is_on_the_job { wait_for_a_move() }
}

pub fn blow_whistle() {
  if not @is_on_the_job { return }
  @shift.blow_whistle()
  restart_replay()
  @phase = :watching
  sound.play(:whistle)

  // Saving now means that leaving in the middle of the ride loses nothing.
  if @shift.verdict() == some(:approved) { save_pass() }
}

// Saves a night's coats or a day's stars, and has the notice say so if it can't. They're compared
// with the newest save, which may be another tab's.
fn save_pass() {
  job = @shift.job.name
  if @shift.night_score() is some(coats) {
    @is_new_record = @saved.change(it => it.try_for_record(job, coats))
  } else {
    stars = @shift.stars()
    @saved.change(it => it.award_stars(job, stars))
  }

  notice.report(:progress, @saved.has_failed)
}

fn restart_replay() {
  @runs = runs_on(@shift)
  @replay_time = 0.0
}

fn runs_on(shift: Shift) -> List<Run> {
  rides = if shift.awaits_whistle { shift.job.send_dummies(shift.surface) } else { shift.rides }
  List.filled_by(rides.size, order => Run(shift.job.slide, rides[order], order))
}

pub fn skip_to_verdict() {
  if @phase != :watching { return }
  @replay_time = @curtain_time
  @phase = :judged
}

pub fn press(take source: Source, move: Move) {
  if not @is_on_the_job or @shows_help { return }
  @input.press(source, move)
  @phase = :working
}

pub fn release(source: Source) { @input.release(source) }

pub fn advance(seconds: F64) {
  match @phase {
    :waiting => {}
    :working => work(seconds)
    :watching => watch(seconds)
    :judged => @replay_time += seconds * replay_pace
    :briefing =>
      @replay_time = (@replay_time + seconds * replay_pace).floor_mod(@curtain_time + 5.0)
  }

  sparks.advance(seconds)
}

fn watch(seconds: F64) {
  before = @replay_time
  @replay_time += seconds * replay_pace
  for run in @runs {
    if run.has_ended(@replay_time) and not run.has_ended(before) {
      sound.play(:ride(run.ride.ending))
    }
  }

  if @replay_time >= @curtain_time { @phase = :judged }
}

// The rules run in ticks of one length, so they're the same at any frame rate.
fn work(seconds: F64) {
  @spare_ticks += seconds * F64(ticks_per_second)
  while @spare_ticks >= 1.0 {
    @spare_ticks -= 1.0
    tick()
  }

  if not @shift.awaits_whistle { blow_whistle() }
}

fn tick() {
  was_down = @shift.skater.posture is :sprawled(_)
  seconds_before = @shift.seconds_left()
  polished = @shift.tick(@input.next_controls())

  (x, y) = (@shift.skater.x(), @shift.skater.height(@shift.job.slide))
  if polished is not none {
    sound.play(:coat(@shift.coats_underfoot()))
    sparks.glitter(x, y)
  }

  if not was_down and @shift.skater.posture is :sprawled(_) {
    sound.play(:tumble)
    sparks.dust(x, y)
  }

  if @shift.seconds_left() < seconds_before <= 6 { sound.play(:tick) }
}

task celebrate {
  run while @verdict == some(:approved)

  sound.play(:fanfare)

  // A night has no stars, and gets as many fireworks as one would.
  for _ in 0..4 * max(@shift.stars(), 1) {
    sparks.firework(meters(@shift.job.slide.length()), @shift.job.slide.height(0.0))
    await sleep(400ms)
  }
}

// This also lets go of the keys, since one that comes up elsewhere is never reported. A page that's
// kept for Back and Forward is hidden without losing the focus.
task pause_on_leaving {
  loop {
    await Window.wait_for(["blur", "visibilitychange", "pagehide"])
    pause()
  }
}
