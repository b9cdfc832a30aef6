// The instructions, which are also the pause screen.
import icons { Icon }
import widgets/dialog { Dialog }
import widgets/shortcuts
import ../commands
import ../game
import ../notice { Notice }
import ../rules/shift { overtime_seconds }
import ../sound

pub view Help() {
  live title = if game.is_on_the_job { "Paused" } else { "How to play" }

  <Dialog
    class="help"
    aria-label={@title}
    on.close={game.close_help()}
    on.keydown={_ = commands.key_down(event)}
  >
    <h2>{@title}</h2>
    <ul>
      <li>
        <b>"Skate"</b> " with " <kbd>"←"</kbd> " " <kbd>"→"</kbd> ", and " <b>"crouch"</b> " with "
        <kbd>"↓"</kbd> " to gather speed. A, D and S work too."
      </li>
      <li>
        <b>"Scuff"</b>
        " with "
        <kbd>"Space"</kbd>
        ". Each panel takes one coat a pass, up to three, "
        "and lights a bulb for each. Polish never comes off, and it's as slippery for you as for them."
      </li>
      <li>
        <b>"The chalk"</b>
        " is yellow where riders need a shine, and blue where they need slowing. "
        "Flags show where the dummies last came to grief."
      </li>
      <li>
        <b>"The “To go” gauge"</b>
        " counts the coats that the yellow chalk still asks for over the whole slide, "
        "wherever the chalk gives its numbers."
      </li>
      <li>
        <b>"A dummy passes"</b>
        " if it reaches the end without leaving the slide, and arrives below "
        "the speed on the sign."
      </li>
      <li>
        <b>"You have three whistles,"</b>
        " and each one that fails costs a star. If the dummies only "
        "stuck, you get at least {overtime_seconds} seconds to touch up."
      </li>
      <li>
        <b>"The night shift"</b>
        " opens once a slide has a star. There's no chalk, no stars are won or lost, and each coat "
        "comes out of one tin, which a touch-up doesn't refill. Pass with as few coats as you can. "
        "The fewest is your record, and par or better earns a moon."
      </li>
    </ul>
    <shortcuts.Sheet commands={commands.all}/>
    <div class="help-foot">
      <Notice/>
      <div class="actions">
        <button class="primary" autofocus on.click={game.close_help()}>
          if game.is_on_the_job { "Back to work" } else { "Got it" }
        </button>
        if game.is_on_the_job {
          <button on.click={game.start_over()}>"Start over"</button>
          <button on.click={game.show_orders(game.shift.job.name)}>"All slides"</button>
        }
        <button aria-pressed={not sound.is_muted} on.click={sound.toggle()}>
          <Icon name={if sound.is_muted { icons.volume_x } else { icons.volume_2 }}/>
          "Sound"
        </button>
      </div>
    </div>
  </Dialog>
}
