// The keys that do something once, as opposed to those that are held to skate.
import widgets/shortcuts { Command }
import ./game

pub type Action = whistle | pause

// The whistle is well away from the skating keys, since blowing it by mistake costs a star.
pub const all: List<Command<Action>> = [
  Command { id: :whistle, label: "Whistle for the test", keys: "t" },
  Command { id: :pause, label: "Pause", keys: "escape" },
]

pub fn run(action: Action) {
  match action {
    :whistle => game.blow_whistle()
    :pause => game.open_help()
  }
}
