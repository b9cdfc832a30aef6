// A browser only makes a click of a finger that's alone on the screen, and this game is played with
// two thumbs. So this clicks any button that's tapped while another finger is down.
import browser

// A finger that strays further than this many pixels is no longer tapping.
const slack = 16.0

// A finger that's down on a button. It's shared if another has been on the screen meanwhile.
data Tap { finger: Int, x: F64, y: F64, button: HTMLElement, is_shared: Bool = false }

var taps: List<Tap> = []

// The tap that was last made into a click, for as long as another could double it.
var latest: Tap? = none

fn Tap.is_near(self, x: F64, y: F64) -> Bool { (x - @x).hypot(y - @y) <= slack }

pub fn listen() {
  document.on_touchstart(event => put_down(event))
  document.on_touchmove(event => drop_strays(event))
  document.on_touchend(event => lift(event))
}

// The skating buttons are held and not tapped, and hear each finger by themselves.
fn button_under(touch: Touch) -> HTMLElement? {
  element = try document.element_from_point(touch.client_x, touch.client_y)
  (try element.closest("button:not(.pad)")).as<HTMLElement>()
}

fn put_down(event: TouchEvent) {
  // Not every finger is heard to lift, and its number may be used again.
  (down, landed) = (fingers(event.touches), fingers(event.changed_touches))
  @taps.retain(tap => down.has(tap.finger) and not landed.has(tap.finger))

  for touch in event.changed_touches {
    button = button_under(touch) else continue
    @taps.push(Tap { finger: touch.identifier, x: touch.client_x, y: touch.client_y, button })
  }

  if down.size > 1 {
    for edit tap in @taps { tap.is_shared = true }
  }
}

fn fingers(touches: [Touch]) -> List<Int> { touches.map(touch => touch.identifier) }

fn drop_strays(event: TouchEvent) {
  for touch in event.changed_touches {
    (finger, x, y) = (touch.identifier, touch.client_x, touch.client_y)
    @taps.retain(tap => tap.finger != finger or tap.is_near(x, y))
  }
}

fn lift(event: TouchEvent) {
  for touch in event.changed_touches {
    finger = touch.identifier
    tap = @taps.first_where(tap => tap.finger == finger and tap.is_shared) else continue

    // The button may have gone, or be behind a dialog by now.
    if not tap.button.is_same_node(button_under(touch)) { continue }

    // This keeps it to one click in any browser that would have made its own.
    if event.cancelable { event.prevent_default() }
    if not is_doubled(tap) { click(tap) }
  }
}

// As with a lone finger, a double tap doesn't press a button that its first half brought up.
fn is_doubled(tap: Tap) -> Bool {
  first = @latest else return false
  first.is_near(tap.x, tap.y) and not first.button.is_same_node(tap.button)
}

action click(take tap: Tap) {
  restart if running

  // A thumb that has been resting on another button doesn't press it as it lifts.
  @taps.clear()
  @latest = tap
  await tap.button.click()
  await sleep(500ms)
  @latest = none
}
