// Helpers for reading a canvas back.
import test_tabs { BrowserTab, css, role, wait }
import ../camera { Camera, Card, Screen }
import ../rules/jobs { Job, JobName }
import ../rules/ride { Trousers }
import ../rules/slide { Slide }
import ./dummy { cloth_color }
import ./pen { Point }

pub fn hex_at(tab: BrowserTab, canvas: Str, x: F64, y: F64) -> Text {
  color = tab.color_at(role(:img, canvas), x, y)
  "#{color.r.hex(2)}{color.g.hex(2)}{color.b.hex(2)}"
}

// Where a camera puts a place on the pier, in pixels from the window's top left corner.
pub fn pixel_of(screen: Screen, camera: Camera, place: Point) -> Point {
  (screen.width / 2.0 + (place.0 - camera.x) * camera.scale, camera.screen_y(screen, place.1))
}

// The color that the page has painted where this camera would put a place.
pub fn scene_color(tab: BrowserTab, screen: Screen, camera: Camera, place: Point) -> Text {
  (x, y) = pixel_of(screen, camera, place)
  hex_at(tab, "The slide", x, y)
}

// The window, with the card that it's showing now.
pub fn screen_with_card(tab: BrowserTab) -> Screen {
  (scene, box) = (tab.bounding_box(css(".scene")), tab.bounding_box(css(".sheet")))
  card = Card { left: box.x, bottom: box.y + box.height }
  Screen { width: scene.width, height: scene.height, card }
}

pub fn middle_of(panel: Int) -> F64 { F64(panel) * 1.5 + 0.75 }

// The chalk under each panel: the coats that it asks for, "?" if those are hidden, "=" to keep it
// dull, and "." for no chalk.
pub table chalk_on(name: JobName) -> Str {
  :tiddler     => "...=====222222..======"
  :camel       => "....====1111111..====222222...====="
  :red_herring => ".......==========.......3333333....====="
  :sea_serpent => "........222222...====111111..====333333........"
  :kraken      => "........??????....==========.......??????...====="
  :leviathan   => "........???????......??????....==========........???????...====="
}

pub table coats_colored(color: Str) -> Int {
  "#8b6f6b" => 0
  "#d1833f" => 1
  "#ffc23d" => 2
  "#fffbe6" => 3
  else      => -1
}

// The plan's 672 pixels of slide start 24 from its left, and it's shown at half size. `x` is in
// meters along the slide, and the rest are in the plan's own pixels.
fn plan_color_at(tab: BrowserTab, slide: Slide, x: F64, down: F64, right: F64 = 0.0) -> Text {
  across = right + 24.0 + 672.0 * x / (1.5 * F64(slide.panel_count))
  hex_at(tab, "Plan of the whole slide", across / 2.0, down / 2.0)
}

// `above` is from the plan's line of the slide.
pub fn plan_color(tab: BrowserTab, slide: Slide, x: F64, above: F64, right: F64 = 0.0) -> Text {
  down = 100.0 - 70.0 * slide.height(x) / slide.height(0.0) - above
  plan_color_at(tab, slide, x, down, right: right)
}

// The plan's chalk runs along its foot.
pub fn plan_chalk_color(tab: BrowserTab, slide: Slide, panel: Int) -> Text {
  plan_color_at(tab, slide, middle_of(panel), 116.0)
}

// A tab that shows the whole of a slide.
pub data Overview { tab: BrowserTab, slide: Slide, screen: Screen, camera: Camera }

// Reads the window as it is now. The camera has to have settled.
pub fn current_overview(tab: BrowserTab, name: JobName) -> Overview {
  (slide, screen) = (Job(name).slide, screen_with_card(tab))
  Overview { tab, camera: Camera.overview(screen, slide), slide, screen }
}

// Resizes the window, by default enough to make out each bulb on the longest slide, and waits for
// the camera to settle.
pub fn overview_of(
  tab: BrowserTab,
  name: JobName,
  width: Int = 3600,
  height: Int = 1400,
) -> Overview {
  tab.set_frame_rate(4)
  tab.resize(width, height)
  wait(4s)
  current_overview(tab, name)
}

// `above` is in meters from the middle of the surface.
pub fn Overview.color(self, x: F64, above: F64) -> Text { @color_at(x, @slide.height(x) + above) }

pub fn Overview.color_at(self, x: F64, y: F64) -> Text {
  scene_color(@tab, @screen, @camera, (x, y))
}

// Whose cloth is this color, or "nobody".
pub fn owner_of(color: Str) -> Text {
  Trousers.all.first_where(trousers => cloth_color(trousers) == color)?.name else "nobody"
}
