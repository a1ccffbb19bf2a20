// Reads a recipe's lengths and places.
import ./geometry { Bounds, Point, point }

// A kilometer. Within it, rounding stays far below `geometry.tolerance`.
const max_millimeters = 1_000_000.0

// A word that isn't what its position in the line calls for.
pub type BadWord { pub word: Text, pub expected: Text }

// Reads a length in millimeters.
pub fn length(word: Str) -> F64 {
  if word.to_float() is some(number) and 1.0 <= number <= max_millimeters { return number }
  fail BadWord { word, expected: "a length from 1 to 1000000 mm" }
}

// Reads a place such as `40,50%`, which is measured from the top left corner of `bundle`.
pub fn place(word: Str, bundle: Bounds) -> Point {
  if word.cut(',') is (across, some(down))
      and coordinate(across, bundle.extent().x) is some(x)
      and coordinate(down, bundle.extent().y) is some(y) {
    return bundle.low + point(x, y)
  }

  fail BadWord { word, expected: "a place such as 40,50% within 1000000 mm" }
}

fn coordinate(word: Str, whole: F64) -> F64? {
  millimeters = match word.strip_suffix("%") {
    some(percent) => (try percent.to_float()) / 100.0 * whole
    none => try word.to_float()
  }

  if millimeters.abs() <= max_millimeters { millimeters } else { none }
}

// Writes a measure to the nearest tenth.
pub fn tenths(measure: F64) -> Text { "{(measure * 10.0).round() / 10.0 + 0.0}" }

pub fn size_text(extent: Point) -> Text { "{tenths(extent.x)} x {tenths(extent.y)} mm" }
