// What's on the screen while the apprentice works: her gauges, and the buttons to skate with.
import browser
import icons { Icon }
import ../coach { Tip, tip_for }
import ../game
import ../input { Move }
import ../paint/plan
import ../rules/surface { Coats }

table shine_name(coats: Coats) -> Str {
  0    => "Dull"
  1    => "Buffed"
  2    => "Glossy"
  else => "Mirror"
}

pub view Gauges() {
  live seconds = game.shift.seconds_left()
  live coats = game.shift.coats_underfoot()

  <dl class="gauges panel">
    <div class="clock" class.is-urgent={@seconds <= 10}>
      <dt>"Time"</dt>
      <dd>"{@seconds / 60}:{(@seconds % 60).zero_pad(2)}"</dd>
    </div>
    <div class="speed">
      <dt>"km/h"</dt>
      <dd>{(game.shift.skater.speed.abs() * 3.6).to_fixed(0)}</dd>
    </div>
    <div class="underfoot">
      <dt>"Underfoot"</dt>
      <dd>{shine_name(@coats)}</dd>
    </div>
    if game.shift.tin is some(left) {
      <div class="tin" class.is-urgent={left == 0}>
        <dt>"Tin"</dt>
        <dd>{left}</dd>
      </div>
    }
    if game.shift.coats_to_go() is some(to_go) {
      <div class="to-go">
        <dt>"To go"</dt>
        <dd>{to_go}</dd>
      </div>
    }
  </dl>
}

pub view Plan() {
  <div class="plan panel">
    <canvas
      width={plan.width}
      height={plan.height}
      role="img"
      aria-label="Plan of the whole slide"
      on.mount={await paint_plan(element)}
    ></canvas>
  </div>
}

fn paint_plan(canvas: HTMLCanvasElement) {
  pen = canvas.get_context("2d") else return
  loop {
    plan.draw(pen, game.shift, game.latest_rides)
    _ = await Window.next_frame()
  }
}

pub view Tools() {
  <div class="tools">
    <button
      class="primary"
      data-tip="Send the dummies down"
      data-tip-keys="T"
      on.click={game.blow_whistle()}
    >
      <Icon name={icons.megaphone}/>
      "Whistle"
    </button>
    <button
      class="icon panel"
      aria-label="Pause"
      data-tip="Pause"
      data-tip-keys="Esc"
      on.click={game.open_help()}
    >
      <Icon name={icons.pause}/>
    </button>
  </div>
}

pub view Coach() {
  live tip = if game.phase == :waiting { Tip.push_off } else { tip_for(game.shift) }

  // stage.stet finds this by `.tip`, to keep her in view above it.
  <p class="tip panel" class.is-good-news={@tip == :finished}>{@tip.text()}</p>
}

pub view Pads() {
  <div class="pads">
    for move in Move.all { <Pad move={move}/> }
  </div>
}

// The empty handler for moves keeps the pointer with this button until it's lifted. The keyboard
// has keys of its own, so Tab passes these by.
view Pad(move: Move) {
  <button
    class="pad pad-{move.name}"
    tabindex="-1"
    aria-label={move.label}
    aria-pressed={game.input.is_held(move)}
    on.pointerdown={if event.button == 0 { game.press(:pointer(event.id), move) }}
    on.pointermove={}
    on.pointerup={game.release(:pointer(event.id))}
    on.pointercancel={game.release(:pointer(event.id))}
    on.contextmenu={event.prevent_default()}
  >
    match move {
      :back => <Icon name={icons.chevrons_left}/>
      :onward => <Icon name={icons.chevrons_right}/>
      :crouch => <Icon name={icons.wind}/>
      :scuff => <Icon name={icons.sparkles}/>
    }
    <span>{move.label}</span>
    <kbd>{move.keys}</kbd>
  </button>
}
