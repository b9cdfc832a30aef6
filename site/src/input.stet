// Turns the keys and fingers that are down into the apprentice's controls.
import ./rules/skater { Controls, Direction }

pub table Move | label: Str | keys: Str {
  back         | "Back"     | "←"
  onward       | "Onward"   | "→"
  crouch       | "Crouch"   | "↓"
  scuff        | "Scuff"    | "Space"
}

// A code names a key by its place on an American keyboard, whatever is printed on it. So on a
// French one it's Q that skates back, and A does nothing.
pub table move_for(key_code: Str) -> Move? {
  "ArrowLeft" or "KeyA"  => :back
  "ArrowRight" or "KeyD" => :onward
  "ArrowDown" or "KeyS"  => :crouch
  "Space"                => :scuff
  else                   => none
}

pub type Source = key(code: Text) | pointer(id: Int)

// `held` is in the order of pressing. A press also goes in `fresh`, so that one which is over
// before the next tick still counts.
pub type Input { held: List<(Source, Move)>, fresh: List<Move> }

pub fn Input.new() -> Input { Input { held: [], fresh: [] } }

pub fn Input.press(edit self, take source: Source, move: Move) {
  if @held.any(((other, _)) => other == source) { return }
  @held.push((source, move))
  @fresh.push(move)
}

pub fn Input.release(edit self, source: Source) { @held.retain(((other, _)) => other != source) }

pub fn Input.is_held(self, move: Move) -> Bool { @held.any(((_, other)) => other == move) }

// The controls for one tick. If both directions are held, the later one wins.
pub fn Input.next_controls(edit self) -> Controls {
  moves = @held.map(((_, move)) => move) + @fresh
  @fresh.clear()
  Controls {
    push: moves.filter_map(direction_of).last(),
    is_crouching: moves.has(:crouch),
    is_scuffing: moves.has(:scuff),
  }
}

table direction_of(move: Move) -> Direction? {
  :back   => :back
  :onward => :onward
  else    => none
}

test "the later of two directions wins, until it's let go" {
  var input = Input()
  input.press(:key("ArrowRight"), :onward)
  input.press(:key("ArrowLeft"), :back)
  input.press(:key("ArrowRight"), :onward)  // A held key repeats.
  expect input.next_controls() == Controls { push: :back }
  input.release(:key("ArrowLeft"))
  expect input.next_controls() == Controls { push: :onward }
}

test "a move lasts while any key or finger holds it" {
  var input = Input()
  input.press(:key("Space"), :scuff)
  input.press(:pointer(1), :scuff)
  _ = input.next_controls()
  input.release(:key("Space"))
  expect input.next_controls().is_scuffing
  input.release(:pointer(1))
  expect input.next_controls() == Controls {}
}

test "a tap between two ticks counts for one" {
  var input = Input()
  input.press(:key("Space"), :scuff)
  input.release(:key("Space"))
  expect input.next_controls().is_scuffing
  expect not input.next_controls().is_scuffing
}
