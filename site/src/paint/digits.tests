// Helpers for reading a number off the canvas, by the shapes of its digits.
import ./pixels { Overview }

// Each digit is stretched to fill its box. Some fonts curl the ends of 3, 6 and 9, so those come
// twice.
const labels = [0, 1, 2, 3, 4, 5, 6, 7, 8, 9, 3, 6, 9]

const shapes = [
  ".###. ###.. ####. ####. ...#. ##### .#### ##### .###. .###. .###. .###. .###.",
  "##.## ####. ...## ...## ..##. ##... ##... ...## ##.## ##.## ##.## ##.## ##.##",
  "##.## ..##. ...## ...## .###. ####. ####. ...#. ##.## ##.## ...## ##... ##.##",
  "##.## ..##. ..##. .###. .#.#. ...## ##.## ..##. .###. ##.## ..##. ##### #####",
  "##.## ..##. .##.. ...## ##.#. ...## ##.## ..#.. ##.## .#### ...## ##.## ...##",
  "##.## ..##. ##... ...## ##### ...## ##.## .##.. ##.## ...## ##.## ##.## ##.##",
  ".###. ##### ##### ####. ...#. ####. .###. .##.. .###. ####. .###. .###. .###.",
]

const shape_width = 5

// In meters. It's about a pixel on the longest slide.
const sample_spacing = 0.03

// Which of a column's samples are dark, from the top down.
type Column = List<Bool>

// Reads dark digits on a light ground, in a box whose edges are in meters.
pub fn read_number(overview: Overview, left: F64, right: F64, top: F64, bottom: F64) -> Text {
  columns = samples(left, right).map(x => {
    samples(bottom, top).reversed().map(y => overview.color_at(x, y)[1..3] < "90")
  })

  // A blank column comes between one digit and the next.
  var digits: List<List<Column>> = [[]]
  for column in columns {
    if column.has(true) { digits[digits.size - 1].push(column) } else { digits.push([]) }
  }

  digits.filter(digit => not digit.is_empty()).map(digit => "{read_digit(digit)}").join("")
}

fn samples(from: F64, to: F64) -> List<F64> {
  count = ((to - from) / sample_spacing).to_int() else panic("the box is too large")
  List.filled_by(count + 1, i => from + sample_spacing * F64(i))
}

// The digit whose shape differs from the ink in the fewest places.
fn read_digit(columns: [Column]) -> Int {
  inked_rows = List.filled_by(columns[0].size, y => y).filter(y => columns.any(column => column[y]))
  (top, bottom) = (inked_rows[0], inked_rows[inked_rows.size - 1])
  ink = columns.map(column => List.filled_by(bottom - top + 1, y => column[top + y]))
  nearest = List.filled_by(labels.size, shape => shape).min_by(shape => differences(ink, shape))
  labels[nearest else panic("there are no shapes")]
}

fn differences(ink: [Column], shape: Int) -> Int {
  var count = 0
  for x, column in ink {
    across = shape * (shape_width + 1) + (2 * x + 1) * shape_width / (2 * ink.size)
    for y, is_dark in column {
      down = (2 * y + 1) * shapes.size / (2 * column.size)
      if is_dark != (shapes[down][across] == '#') { count += 1 }
    }
  }

  count
}
