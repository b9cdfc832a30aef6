// The numbers that the reports call the humps by. They're drawn in meters.
import ../rules/slide { Slide }
import ./pen { Pen, cream, ink, plate, words }

// Each is just past its hump's top, to be clear of the slates, and is large enough to read when the
// longest slide is all in view.
pub fn draw(pen: Pen, slide: Slide) {
  for index, crest in slide.crests() {
    (x, y) = (crest + 1.1, slide.height(crest) - 2.7)
    plate(pen, ink, (x, y - 0.17), 1.6, 2.2, 0.35)
    plate(pen, cream, (x, y - 0.17), 1.44, 2.04, 0.28)
    words(pen, ink, (x, y), 1.55, "{index + 1}")

    // Without this, the number could be taken for a count of coats.
    words(pen, ink, (x, y - 0.92), 0.34, "HUMP")
  }
}
