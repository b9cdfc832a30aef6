// Polish as You Go: a game of tuning a giant slide while skating on it.
import ./game
import ./input { move_for }
import ./views/briefing { Briefing }
import ./views/dashboard { Coach, Gauges, Pads, Plan }
import ./views/report { Report }
import ./views/stage { Stage }

fn key_down(event: KeyEvent) {
  if not game.is_on_the_job or event.ctrl or event.meta or event.alt { return }
  move = move_for(event.code) else return
  event.prevent_default()
  game.press(:key(event.code), move)
}

fn key_up(event: KeyEvent) {
  // Some browsers would click the focused button as Space comes up.
  if game.is_on_the_job and move_for(event.code) is not none { event.prevent_default() }
  game.release(:key(event.code))
}

view Page() {
  <main class="dark" on.keydown={key_down(event)} on.keyup={key_up(event)}>
    <Stage/>
    if game.is_on_the_job {
      <header class="top">
        <Gauges/>
        <Plan/>
        <div class="tools">
          <button class="primary" on.click={game.blow_whistle()}>"Whistle"</button>
        </div>
      </header>
      <footer class="bottom"><Coach/><Pads/></footer>
    } else if game.phase != :briefing {
      <Report/>
    } else {
      <Briefing/>
    }
  </main>
}
