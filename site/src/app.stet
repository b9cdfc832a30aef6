// Polish as You Go: a game of tuning a giant slide while skating on it.
import widgets/tooltips { Tooltips }
import ./commands
import ./game
import ./input { move_for }
import ./notice { Notice }
import ./rules/jobs { Job }
import ./rules/progress { Progress }
import ./rules/shift { Shift }
import ./sound
import ./taps
import ./views/briefing { Briefing }
import ./views/dashboard { Coach, Gauges, Pads, Plan, Tools }
import ./views/help { Help }
import ./views/report { Report }
import ./views/stage { Stage }

// The only stars that a job is awarded are ones that a day on that job has earned.
claim before Progress.award_stars(_, job, stars) {
  any Shift.stars(shift) returned earned {
    shift.job.name == job and shift.tin is none and earned == stars
  }
}

// The only coats that can become a job's record are ones that a night on that job has passed with.
claim before Progress.try_for_record(_, job, coats) {
  any Shift.night_score(shift) returned score {
    shift.job.name == job and shift.tin is not none and score == some(coats)
  }
}

// Nothing on the page asks how many coats a panel wants, on a slide that hides them.
claim before Job.coats_wanted(job, _) { job.shows_coats }

// Only a whistle and the sound's switch save anything.
claim never uses Storage.set except [game.blow_whistle, sound.toggle]

fn key_down(event: KeyEvent) {
  if commands.key_down(event) { return }
  if not game.is_on_the_job or event.ctrl or event.meta or event.alt { return }
  move = move_for(event.code) else return
  event.prevent_default()
  game.press(:key(event.code), move)
}

fn key_up(event: KeyEvent) {
  // Some browsers would click the focused button as Space comes up. Unlike a keydown, this is heard
  // from the pause screen too, where that click is wanted.
  is_skating = game.is_on_the_job and not game.shows_help
  if is_skating and move_for(event.code) is not none { event.prevent_default() }
  game.release(:key(event.code))
}

view Page() {
  <main class="dark" on.mount={taps.listen()} on.keydown={key_down(event)} on.keyup={key_up(event)}>
    <Stage/>
    if game.is_on_the_job {
      // views/stage.stet finds these by `.top` and `.bottom`, to keep her in view between them.
      <header class="top"><Gauges/><Plan/><Tools/></header>
      <footer class="bottom">
        if not game.shows_help { <Notice/> }
        <Coach/>
        <Pads/>
      </footer>
    } else {
      <div class="cards">
        if game.phase == :briefing { <Briefing/> } else { <Report/> }
        if not game.shows_help { <Notice/> }
      </div>
    }
    if game.shows_help { <Help/> }
    // A tooltip takes Escape for itself, and that key has to stop a running clock.
    if game.phase != :working { <Tooltips/> }
  </main>
}
