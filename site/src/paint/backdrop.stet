// The sky, the sea and the far shore, at sunset or at night. These are drawn in pixels, with y
// pointing down.
import browser
import math { tau }
import ../camera { Camera, Screen, deck_height }
import ./pen { Pen, Point, disc, gold, line, moved, oval, plate, polygon, ring, scatter }

const shore = "#6b4483"

pub fn draw(pen: Pen, screen: Screen, camera: Camera, is_night: Bool, time: F64) {
  // Far things move much less than the pier does.
  eye_level = screen.height * 0.62
  rise = (camera.screen_y(screen, deck_height) - eye_level) * 0.1
  horizon = min(eye_level + rise, screen.height * 0.8)
  unit = min(screen.height / 100.0, screen.width / 70.0)
  drift = camera.x * unit * 0.35

  sky(pen, screen, horizon)
  if not is_night { stars(pen, screen, horizon, time) }

  // The moon is higher than the sun, so it keeps to the left of the cards.
  light_x = screen.width * (if is_night { 0.36 } else { 0.56 }) - drift * 0.3
  if not is_night { sun(pen, light_x, horizon, unit) }
  clouds(pen, screen, horizon, unit, drift + time * unit * 0.4)
  moved(pen, (screen.width * 0.92 - drift, horizon), () => {
    pen.scale(unit, -unit)
    fairground(pen, time)
  })

  sea(pen, screen, horizon, light_x, unit, time)

  // Night dims all of that, and has its own lights in front.
  if is_night {
    pen.fill_style = "rgb(2 10 38 / 0.76)"
    pen.fill_rect(0, 0, screen.width, screen.height)
    stars(pen, screen, horizon, time)
    moon(pen, (light_x, horizon * 0.45), unit)
  }
}

fn sky(pen: Pen, screen: Screen, horizon: F64) {
  glow = pen.create_linear_gradient(0, 0, 0, horizon)
  glow.add_color_stop(0, "#232660")
  glow.add_color_stop(0.45, "#6a4a98")
  glow.add_color_stop(0.8, "#dc7f98")
  glow.add_color_stop(1, "#ffbd8e")
  pen.fill_style = glow
  pen.fill_rect(0, 0, screen.width, horizon + 1.0)
}

fn stars(pen: Pen, screen: Screen, horizon: F64, time: F64) {
  for star in 0..50 {
    depth = scatter(star + 100)
    brightness = (1.0 - depth) * (0.6 + 0.3 * (time * 1.5 + F64(star)).sin())
    place = (scatter(star) * screen.width, depth * horizon * 0.5)
    disc(pen, "rgb(255 255 255 / {brightness})", place, 0.7 + scatter(star + 200))
  }
}

fn sun(pen: Pen, x: F64, horizon: F64, unit: F64) {
  center = (x, horizon - 2.0 * unit)
  for radius in [22.0, 16.0, 11.5] { disc(pen, "rgb(255 214 150 / 0.13)", center, radius * unit) }
  disc(pen, "#ffe6b0", center, 8.0 * unit)
}

fn moon(pen: Pen, center: Point, unit: F64) {
  for radius in [9.0, 6.5] { disc(pen, "rgb(200 215 255 / 0.07)", center, radius * unit) }
  disc(pen, "#e6ecff", center, 4.5 * unit)
  for (x, y, radius) in [(-1.5, -1.0, 1.0), (1.6, 0.4, 0.7), (-0.3, 2.1, 0.55)] {
    disc(pen, "#c9d3f2", (center.0 + x * unit, center.1 + y * unit), radius * unit)
  }
}

fn clouds(pen: Pen, screen: Screen, horizon: F64, unit: F64, drift: F64) {
  span = screen.width + 60.0 * unit
  for cloud in 0..7 {
    x = (F64(cloud) / 7.0 * span - drift * (0.5 + scatter(cloud + 7))).floor_mod(span) - 30.0 * unit
    y = horizon * (0.35 + 0.5 * scatter(cloud + 31))
    width = (18.0 + 16.0 * scatter(cloud + 52)) * unit
    color = "rgb(255 200 190 / 0.16)"
    plate(pen, color, (x, y), width, 2.2 * unit, unit * 1.1)
    plate(pen, color, (x + 3.0 * unit, y - 2.2 * unit), width * 0.55, 2.2 * unit, unit * 1.1)
  }
}

fn fairground(pen: Pen, time: F64) {
  oval(pen, "#a4649a", (42.0, 0.0), 52.0, 10.0)
  oval(pen, shore, (22.0, 0.0), 50.0, 3.0)
  for x in [-17.0, 14.0, 23.0] {
    polygon(pen, shore, [(x - 3.5, 0.0), (x - 3.5, 4.5), (x, 8.0), (x + 3.5, 4.5), (x + 3.5, 0.0)])
    line(pen, shore, 0.25, [(x, 8.0), (x, 10.0), (x + 1.2, 9.6), (x, 9.2)])
    plate(pen, "#ffc98a", (x, 3.0), 1.0, 1.6, 0.5)
  }

  hub = (0.0, 14.0)
  line(pen, shore, 0.7, [(-5.0, 0.0), hub, (5.0, 0.0)])
  ring(pen, shore, 0.45, hub, 10.0)
  ring(pen, shore, 0.25, hub, 6.5)
  for spoke in 0..12 {
    angle = F64(spoke) * tau / 12.0 + time * 0.08
    (x, y) = (10.0 * angle.cos(), hub.1 + 10.0 * angle.sin())
    line(pen, shore, 0.22, [hub, (x, y)])
    plate(pen, shore, (x, y - 1.0), 1.8, 1.4, 0.6)
    disc(pen, gold, (x, y), 0.3)
  }
}

fn sea(pen: Pen, screen: Screen, horizon: F64, light_x: F64, unit: F64, time: F64) {
  water = pen.create_linear_gradient(0, horizon, 0, screen.height)
  water.add_color_stop(0, "#8a62a0")
  water.add_color_stop(0.35, "#494a8c")
  water.add_color_stop(1, "#222c62")
  pen.fill_style = water
  pen.fill_rect(0, horizon, screen.width, screen.height - horizon)
  for row in 0..14 {
    depth = F64(row) / 14.0
    x = light_x + (time * 0.8 + F64(row) * 2.4).sin() * unit * (0.5 + 3.0 * depth)
    width = (7.0 + 11.0 * scatter(row + 3)) * unit
    color = "rgb(255 214 160 / {0.55 * (1.0 - depth)})"
    plate(pen, color, (x, horizon + (0.8 + depth * 20.0) * unit), width, 0.5 * unit, unit * 0.25)
  }
}
