// Which part of the pier is on the screen. The world is in meters, with y pointing up.
import ./rules/skater { Skater }
import ./rules/slide { Slide, meters }

// The pier's deck, and the sea below it.
pub const deck_height = -1.8
pub const sea_level = -4.2

// How far the landing mat goes on after the finish. The pier ends there too.
pub const mat_length = 7.0

// The window, in CSS pixels.
pub data Screen { width: F64, height: F64 }

// `x` and `y` are at the middle of the screen, and `scale` is in pixels to a meter.
pub data Camera { x: F64, y: F64, scale: F64 }

// The whole slide, low on the screen, which leaves the sky for a card.
pub fn Camera.overview(screen: Screen, slide: Slide) -> Camera {
  (left, right) = (-5.0, meters(slide.length()) + mat_length + 6.0)
  bottom = sea_level - 1.5
  width = screen.width - room_for_card(screen)
  scale = min(width / (right - left), screen.height / (slide.height(0.0) + 7.0 - bottom))
  margin = screen.height * (if screen.height > width { 0.1 } else { 0.04 })
  Camera {
    x: (left + right) / 2.0 + room_for_card(screen) / 2.0 / scale,
    y: bottom + (screen.height / 2.0 - margin) / scale,
    scale,
  }
}

// A phone on its side has too little sky, so the card goes beside the slide. style.css sizes it.
fn room_for_card(screen: Screen) -> F64 {
  if screen.height <= 520.0 and screen.width > 700.0 { 380.0 } else { 0.0 }
}

pub fn Camera.screen_y(self, screen: Screen, y: F64) -> F64 {
  screen.height / 2.0 - (y - @y) * @scale
}

// The left and right edges of what shows.
pub fn Camera.edges(self, screen: Screen) -> (F64, F64) {
  reach = screen.width / 2.0 / @scale
  (@x - reach, @x + reach)
}

// A close view of the apprentice, which looks a little way ahead of her.
pub fn Camera.following(screen: Screen, slide: Slide, skater: Skater) -> Camera {
  scale = closest_scale(screen)
  lead = min(screen.width / scale * 0.15, 3.5)
  x = skater.x() + lead * (skater.speed / 6.0).clamp(-1.0, 1.0) + lead * 0.4
  Camera { x, y: (skater.height(slide) * 2.0 + slide.height(x)) / 3.0, scale }
}

// Takes in all of these points, with room around them.
pub fn Camera.framing(screen: Screen, points: [(F64, F64)]) -> Camera? {
  (xs, ys) = (points.map(point => point.0), points.map(point => point.1))
  (left, right) = ((try xs.min()) - 5.0, (try xs.max()) + 8.0)
  (bottom, top) = ((try ys.min()) - 4.0, (try ys.max()) + 6.0)
  fit = min(screen.width / (right - left), screen.height / (top - bottom))
  Camera {
    x: (left + right) / 2.0,
    y: (bottom + top) / 2.0,
    scale: min(fit, closest_scale(screen)),
  }
}

fn closest_scale(screen: Screen) -> F64 {
  min(max(screen.width / 28.0, 27.0), screen.height / 14.0)
}

// Eases part of the way to another view.
pub fn Camera.approach(edit self, target: Camera, seconds: F64) {
  share = 1.0 - (-5.0 * seconds).exp()
  @x += (target.x - @x) * share
  @y += (target.y - @y) * share
  @scale += (target.scale - @scale) * share * 0.7
}
