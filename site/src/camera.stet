// Which part of the pier is on the screen. The world is in meters, with y pointing up.
import ./rules/skater { Skater }
import ./rules/slide { Slide, meters, panel_length }

// The pier's deck, and the sea below it.
pub const deck_height = -1.8
pub const sea_level = -4.2

// How far the landing mat goes on after the finish. The pier ends there too.
pub const mat_length = 7.0

// The window, in CSS pixels, and the card that hides its top right corner if one is showing.
pub data Screen { width: F64, height: F64, card: Card? = none }
pub data Card { left: F64, bottom: F64 }

// A part of the screen that starts at its left edge and reaches its bottom.
data Room { width: F64, height: F64 }

// Each room has at least a pixel each way, even if the card fills the window.
fn Screen.beside_card(self) -> Room {
  Room { width: max(@card?.left else @width, 1.0), height: @height }
}

fn Screen.below_card(self) -> Room {
  Room { width: @width, height: max(@height - (@card?.bottom else 0.0), 1.0) }
}

// `x` and `y` are at the middle of the screen, and `scale` is in pixels to a meter.
pub data Camera { x: F64, y: F64, scale: F64 }

// The whole slide, in the bottom left corner, and as large as it can be without going behind the
// card.
pub fn Camera.overview(screen: Screen, slide: Slide) -> Camera {
  finish = meters(slide.length())
  (left, right, bottom) = (-5.0, finish + mat_length + 6.0, sea_level - 1.5)
  (beside, below) = (screen.beside_card(), screen.below_card())
  margin = below.height * (if screen.height > screen.width { 0.15 } else { 0.05 })
  var scale = min(screen.width / (right - left), screen.height / (slide.height(0.0) + 7.0 - bottom))
  for (x, y) in skyline(slide) {
    scale = min(scale, max(beside.width / (x - left), (below.height - margin) / (y - bottom)))
  }

  Camera {
    x: left + screen.width / 2.0 / scale,
    y: bottom + (screen.height / 2.0 - margin) / scale,
    scale,
  }
}

// Points that are clear of a flag on any panel, and of the speed sign and the mat at the finish.
fn skyline(slide: Slide) -> List<(F64, F64)> {
  over_panels = List.filled_by(slide.panel_count, panel => {
    (from, to) = (meters(panel * panel_length), meters((panel + 1) * panel_length))
    (to, max(slide.height(from), slide.height(to)) + 2.2)
  })

  over_panels + [(meters(slide.length()) + mat_length + 1.0, 5.0)]
}

pub fn Camera.screen_y(self, screen: Screen, y: F64) -> F64 {
  screen.height / 2.0 - (y - @y) * @scale
}

// The left and right edges of what shows.
pub fn Camera.edges(self, screen: Screen) -> (F64, F64) {
  reach = screen.width / 2.0 / @scale
  (@x - reach, @x + reach)
}

// A close view of the apprentice, which looks a little way ahead of her.
pub fn Camera.following(screen: Screen, slide: Slide, skater: Skater) -> Camera {
  scale = closest_scale(screen)
  lead = min(screen.width / scale * 0.15, 3.5)
  x = skater.x() + lead * (skater.speed / 6.0).clamp(-1.0, 1.0) + lead * 0.4
  Camera { x, y: (skater.height(slide) * 2.0 + slide.height(x)) / 3.0, scale }
}

// Takes in all of these points, with space around them, either beside the card or below it.
pub fn Camera.framing(screen: Screen, points: [(F64, F64)]) -> Camera? {
  (xs, ys) = (points.map(point => point.0), points.map(point => point.1))
  (left, right) = ((try xs.min()) - 5.0, (try xs.max()) + 8.0)
  (bottom, top) = ((try ys.min()) - 4.0, (try ys.max()) + 6.0)
  room = room_for_riders(screen)
  fit = min(room.width / (right - left), room.height / (top - bottom))
  scale = min(fit, closest_scale(screen))
  Camera {
    x: (left + right) / 2.0 + (screen.width - room.width) / 2.0 / scale,
    y: (bottom + top) / 2.0 + (screen.height - room.height) / 2.0 / scale,
    scale,
  }
}

// Riders spread about twice as far across as down. Going by that, and not by where they are now,
// keeps the view from swapping sides in the middle of a ride.
fn room_for_riders(screen: Screen) -> Room {
  (beside, below) = (screen.beside_card(), screen.below_card())
  if min(beside.width / 2.0, beside.height) > min(below.width / 2.0, below.height) {
    beside
  } else {
    below
  }
}

fn closest_scale(screen: Screen) -> F64 {
  min(max(screen.width / 28.0, 27.0), screen.height / 14.0)
}

// Eases part of the way to another view. Every edge goes the same share of its way, so whatever is
// clear of the card in both views stays clear between them.
pub fn Camera.approach(edit self, target: Camera, seconds: F64) {
  share = 1.0 - (-5.0 * seconds).exp()
  @x += (target.x - @x) * share
  @y += (target.y - @y) * share
  @scale = 1.0 / ((1.0 - share) / @scale + share / target.scale)
}

// The part of the screen between the gauges and the foreman's tip, in pixels from its top.
pub data Gap { top: F64, bottom: F64 }

// How far she reaches from her slippers, and how far the steepest panel reaches below them.
const her_reach = 2.5
const panel_reach = 2.7

// Any smaller than this, and she'd be a speck.
const least_scale = 10.0

// Moves no more than it takes to have her, and the panel under her, in the gap.
pub fn Camera.keep_in_view(edit self, screen: Screen, gap: Gap, slide: Slide, skater: Skater) {
  fit = (gap.bottom - gap.top) / (her_reach + panel_reach)
  @scale = min(@scale, max(fit, least_scale))

  (x, y) = (skater.x(), skater.height(slide))
  slack = max(screen.width / 2.0 / @scale - her_reach, 0.0)
  @x = @x.clamp(x - slack, x + slack)

  // If the gap is too small for both, she comes before her panel.
  middle = screen.height / 2.0
  @y = min(@y, y - panel_reach + (gap.bottom - middle) / @scale)
  @y = max(@y, y + her_reach + (gap.top - middle) / @scale)
}
