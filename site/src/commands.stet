// The keys that do something once, as opposed to those that are held to skate.
import widgets/shortcuts { Command }
import ./game
import ./sound

pub type Action = whistle | pause | mute

// The whistle is well away from the skating keys, since blowing it by mistake costs a star.
pub const all: List<Command<Action>> = [
  Command { id: :whistle, label: "Whistle for the test", keys: "t" },
  Command { id: :pause, label: "Pause", keys: "escape" },
  Command { id: :mute, label: "Sound on or off", keys: "m" },
]

pub fn run(action: Action) {
  match action {
    :whistle => game.blow_whistle()
    :pause => if game.is_on_the_job { game.open_help() }
    :mute => sound.toggle()
  }
}
