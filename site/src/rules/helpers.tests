import ./slide { Slide }
import ./surface { Surface }

pub fn coated(slide: Slide, coats: fn(Int) -> Int) -> Surface {
  var surface = Surface.dull(slide.panel_count)
  for panel in 0..slide.panel_count {
    for _ in 0..coats(panel) { _ = surface.polish(panel) }
  }

  surface
}
