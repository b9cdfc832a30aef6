// The page's state, and everything that changes it.
import storage
import ./input { Input, Move, Source }
import ./notice
import ./replay { Run }
import ./rules/jobs { Job, JobName }
import ./rules/progress { Progress }
import ./rules/shift { Shift }
import ./rules/skater { ticks_per_second }
import ./rules/slide { meters }
import ./sound
import ./sparks

// The dummies are shown a little faster than life.
const replay_pace = 1.3

// The clock waits at `ready` until the apprentice moves, both at the start and after a pause.
pub type Phase = briefing | ready | working | watching | judged

live saved = storage.slot("progress", Progress(), shows_notice: false)
pub live progress = @saved.value

pub var phase = Phase.briefing
pub var shift = Shift(Job(@progress.next_job()))
pub var input = Input()
pub var shows_help = false

// The dummies' latest rides, and how many seconds of them have played. Until the first whistle,
// these are on the untouched slide, which shows the player what's wrong with it.
pub var runs = runs_on(@shift)
pub var replay_time = 0.0

// Whether the latest whistle set a night's record.
pub var is_new_record = false

// The part of a tick that has passed since the last whole one.
var spare_ticks = 0.0

pub live is_on_the_job = @phase is :ready | :working

pub live latest_rides = @runs.map(run => run.ride)
live curtain_time = @runs.map(run => run.curtain_time()).max() else 0.0
pub live have_ended = @runs.map(run => run.has_ended(@replay_time))

// The rules know the verdict at the whistle, but the player isn't told until they've watched.
pub live verdict = if @phase == :judged { @shift.verdict() } else { none }

// However the whistle was blown, the page has moved on to the rides that the shift was judged by.
tested claim @shift.awaits_whistle == (@phase is :briefing | :ready | :working)
tested claim if not @shift.awaits_whistle { @latest_rides == @shift.rides }

// The orders are always the day's.
pub fn choose(name: JobName) {
  set_up(Shift(Job(name)))
  @phase = :briefing
}

fn set_up(take fresh: Shift) {
  @shift = fresh
  send_dummies()
  @shows_help = false
}

// Starts this slide afresh. A day stays a day, and a night a night.
pub fn start() {
  if @shift.is_night() { start_at_night() } else { begin(Shift(Job(@shift.job.name))) }
}

pub fn start_at_night() { begin(Shift.at_night(Job(@shift.job.name))) }

fn begin(take fresh: Shift) {
  set_up(fresh)

  // Some browsers only allow sound if the first one comes straight from a click.
  sound.play(:tick)
  go_to_work()
}

pub fn touch_up() {
  @shift.touch_up()
  if @shift.awaits_whistle { go_to_work() }
}

// The player has seen any notice by now, and needs the room.
fn go_to_work() {
  notice.hide()
  get_ready()
}

fn get_ready() {
  @input = Input()
  @phase = :ready
}

pub fn open_help() {
  pause()
  @shows_help = true
}

pub fn close_help() {
  @shows_help = false
  if @is_on_the_job { go_to_work() }
}

fn pause() {
  if @is_on_the_job { get_ready() }
}

pub fn blow_whistle() {
  if not @is_on_the_job { return }
  @shift.blow_whistle()
  send_dummies()
  @phase = :watching
  sound.play(:whistle)

  // Saving now means that leaving in the middle of the ride loses nothing.
  (job, stars, score) = (@shift.job.name, @shift.stars(), @shift.night_score())
  if stars > 0 { @saved.change(it => it.record(job, stars)) }

  // It's compared with the newest save, which may be another tab's.
  @is_new_record = score is some(coats) and @saved.change(it => it.record_night(job, coats))
  if stars > 0 or score is not none { notice.report(:progress, @saved.has_failed) }
}

fn send_dummies() {
  @runs = runs_on(@shift)
  @replay_time = 0.0
}

fn runs_on(shift: Shift) -> List<Run> {
  rides = if shift.awaits_whistle { shift.job.send_dummies(shift.surface) } else { shift.rides }
  List.filled_by(rides.size, order => Run(shift.job.slide, rides[order], order))
}

pub fn skip_to_verdict() {
  if @phase != :watching { return }
  @replay_time = @curtain_time
  @phase = :judged
}

pub fn press(take source: Source, move: Move) {
  if not @is_on_the_job or @shows_help { return }
  @input.press(source, move)
  @phase = :working
}

pub fn release(source: Source) { @input.release(source) }

pub fn advance(seconds: F64) {
  match @phase {
    :ready => {}
    :working => work(seconds)
    :watching => watch(seconds)
    :judged => @replay_time += seconds * replay_pace
    :briefing =>
      @replay_time = (@replay_time + seconds * replay_pace).floor_mod(@curtain_time + 5.0)
  }

  sparks.advance(seconds)
}

fn watch(seconds: F64) {
  before = @replay_time
  @replay_time += seconds * replay_pace
  for run in @runs {
    if run.has_ended(@replay_time) and not run.has_ended(before) {
      sound.play(:ride(run.ride.ending))
    }
  }

  if @replay_time >= @curtain_time { @phase = :judged }
}

// The rules run in ticks of one length, so they're the same at any frame rate.
fn work(seconds: F64) {
  @spare_ticks += seconds * F64(ticks_per_second)
  while @spare_ticks >= 1.0 {
    @spare_ticks -= 1.0
    tick()
  }

  if not @shift.awaits_whistle { blow_whistle() }
}

fn tick() {
  was_down = @shift.skater.posture is :sprawled(_)
  seconds_before = @shift.seconds_left()
  polished = @shift.tick(@input.next_controls())

  (x, y) = (@shift.skater.x(), @shift.skater.height(@shift.job.slide))
  if polished is not none {
    sound.play(:coat(@shift.coats_underfoot()))
    sparks.glitter(x, y)
  }

  if not was_down and @shift.skater.posture is :sprawled(_) {
    sound.play(:tumble)
    sparks.dust(x, y)
  }

  if @shift.seconds_left() < seconds_before <= 6 { sound.play(:tick) }
}

task celebrate {
  run while @verdict == some(:approved)

  sound.play(:fanfare)

  // A night has no stars, and gets as many fireworks as one would.
  for _ in 0..4 * max(@shift.stars(), 1) {
    sparks.firework(meters(@shift.job.slide.length()), @shift.job.slide.height(0.0))
    await sleep(400ms)
  }
}

// This also lets go of the keys, since one that comes up elsewhere is never reported. A page that's
// kept for Back and Forward is hidden without losing the focus.
task pause_on_leaving {
  loop {
    await Window.wait_for(["blur", "visibilitychange", "pagehide"])
    pause()
  }
}
