// How each dummy did, and what the player can do next.
import icons { Icon }
import ../game
import ../rules/jobs { JobName }
import ../rules/shift { Verdict, whistles_allowed }
import ../wording
import ./badges { StarRow, Swatch }

// This fills in while the dummies ride, and gives the verdict once they're done.
pub view Report() {
  // stage.stet finds this card by `.sheet`, to keep the slide and the dummies clear of it.
  <section
    class="sheet panel report"
    class.is-watching={game.phase == :watching}
    class.is-night={game.shift.is_night()}
    aria-label="The test"
  >
    <hgroup>
      <p class="eyebrow">
        "{game.shift.job.name.title} · whistle {game.shift.whistles_blown} of {whistles_allowed}"
      </p>
      <h2 aria-live="polite">
        if game.verdict is some(verdict) { {wording.headline(verdict)} } else { "Here they come…" }
      </h2>
    </hgroup>
    // This is above the outcomes, so that "Start over" never comes up under a finger meant for it.
    if game.verdict is none {
      <button class="small" on.click={game.skip_to_verdict()}>"Skip to the verdict"</button>
    } else if game.shift.stars() > 0 {
      <p class="award">
        <StarRow stars={game.shift.stars()}/>
        <small>"{game.progress.total_stars()} of {JobName.all.size * 3} on the pier"</small>
      </p>
    } else if game.shift.night_score() is some(coats) {
      <p class="score">
        <span>"{coats.with_noun("coat")} used · par {game.shift.job.name.par}"</span>
        if game.is_new_record { <strong>"New record!"</strong> }
      </p>
    }
    <Outcomes/>
    if game.verdict is some(verdict) {
      if game.shift.is_night() { <HumpSpeeds/> }
      <p class="explanation">{wording.explanation(verdict, game.shift.is_night())}</p>
      <NextSteps verdict={verdict}/>
    }
  </section>
}

view Outcomes() {
  <ul class="outcomes">
    for i, ride in game.shift.rides key i {
      <li>
        <Swatch trousers={ride.trousers}/>
        if not game.have_ended[i] {
          <span class="outcome">"…"</span>
        } else {
          has_passed = ride.ending == :passed
          <span class="outcome" class.has-passed={has_passed} class.has-failed={not has_passed}>
            {wording.outcome(game.shift.job, ride)}
            <Icon name={if has_passed { icons.circle_check } else { icons.circle_x }}/>
          </span>
        }
      </li>
    }
  </ul>
}

// The last dummy is the slowest, so any speed that it has over a hump is polish to spare.
view HumpSpeeds() {
  ride = game.shift.rides.last() else return

  <p class="hump-speeds">
    <span>"{ride.trousers.label} over each hump, in km/h:"</span>
    " "
    <b>{wording.hump_speeds(game.shift.job.slide, ride)}</b>
  </p>
}

view NextSteps(verdict: Verdict) {
  <div class="actions">
    if verdict == :needs_shine {
      <button class="primary" autofocus on.click={game.touch_up()}>"Touch it up"</button>
      <button on.click={game.start_over()}>"Start over"</button>
    } else if verdict != :approved {
      <button class="primary" autofocus on.click={game.start_over()}>"Start over"</button>
    } else if game.shift.job.name.next() is some(next) {
      <button class="primary" autofocus on.click={game.show_orders(next)}>"Next slide"</button>
      <button on.click={game.start_over()}>"Play again"</button>
    } else {
      <button class="primary" autofocus on.click={game.start_over()}>"Play again"</button>
    }
    <button on.click={game.show_orders(game.shift.job.name)}>"All slides"</button>
  </div>
}
