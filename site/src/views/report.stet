// How each dummy did, and what the player can do next.
import icons { Icon }
import ../game
import ../paint/dummy { cloth_color }
import ../rules/ride { Trousers }
import ../rules/shift { Verdict, whistles_allowed }
import ../wording

// This fills in while the dummies ride, and gives the verdict once they're done.
pub view Report() {
  <section
    class="sheet panel report"
    class.is-watching={game.phase == :watching}
    aria-label="The test"
  >
    <hgroup>
      <p class="eyebrow">
        "{game.shift.job.name.title} · whistle {game.shift.whistles_blown} of {whistles_allowed}"
      </p>
      <h2 aria-live="polite">
        if game.verdict is some(verdict) { {wording.headline(verdict)} } else { "Here they come…" }
      </h2>
    </hgroup>
    <Outcomes/>
    if game.verdict is some(verdict) {
      <p class="explanation">{wording.explanation(verdict)}</p>
      <NextSteps verdict={verdict}/>
    } else {
      <button class="small" on.click={game.skip_to_verdict()}>"Skip to the verdict"</button>
    }
  </section>
}

view Outcomes() {
  <ul class="outcomes">
    for i, ride in game.shift.rides key i {
      <li>
        <Swatch trousers={ride.trousers}/>
        if not game.have_ended[i] {
          <span class="outcome">"…"</span>
        } else {
          has_passed = ride.ending == :passed
          <span class="outcome" class.has-passed={has_passed} class.has-failed={not has_passed}>
            {wording.outcome(game.shift.job, ride)}
            <Icon name={if has_passed { icons.circle_check } else { icons.circle_x }}/>
          </span>
        }
      </li>
    }
  </ul>
}

pub view Swatch(trousers: Trousers) {
  <span class="swatch">
    <svg viewBox="0 0 12 14" width="15" aria-hidden="true" fill={cloth_color(trousers)}>
      if trousers == :trunks {
        <path d="M2 3h8l1.5 7h-4.5l-1-3-1 3h-4.5z"/>
      } else {
        <path d="M2 0h8l1.5 14h-4l-1.5-9-1.5 9h-4z"/>
      }
    </svg>
    {trousers.label}
  </span>
}

view NextSteps(verdict: Verdict) {
  <div class="actions">
    if verdict == :needs_shine {
      <button class="primary" autofocus on.click={game.touch_up()}>"Touch it up"</button>
      <button on.click={game.start()}>"Start over"</button>
    } else {
      <button class="primary" autofocus on.click={game.start()}>"Start over"</button>
    }
  </div>
}
