// The keys that do something once, as opposed to those that are held to skate.
import widgets/shortcuts { Command }
import ./game
import ./sound

pub type Action = whistle | pause | mute

// The whistle is well away from the skating keys, since blowing it by mistake costs a star.
pub live all: List<Command<Action>> = [
  Command { id: :whistle, label: "Whistle for the test", keys: "t" },
  Command { id: :pause, label: "Pause", keys: "escape" },
  Command { id: :mute, label: "Sound on or off", keys: "m" },
]

var listener = shortcuts.Listener()

// Runs this key's command, and returns whether it has one. A dialog keeps its keys from the page,
// so both call this.
pub fn key_down(event: KeyEvent) -> Bool {
  // A key that's still down from an earlier screen mustn't press the button that now has the focus.
  if event.repeat and event.key is " " | "Enter" { event.prevent_default() }
  action = command_for(event) else return false
  if not event.repeat { run(action) }
  true
}

// This is apart from `key_down` so that the proof about stars needn't look into the listener.
fn command_for(event: KeyEvent) -> Action? { @listener.press(event, @all) }

fn run(action: Action) {
  match action {
    :whistle => if not game.shows_help { game.blow_whistle() }
    :pause => if game.shows_help {
      game.close_help()
    } else if game.is_on_the_job {
      game.open_help()
    }
    :mute => sound.toggle()
  }
}
