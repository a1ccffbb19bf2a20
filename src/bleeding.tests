import ./geometry { point }

fn bled(doses: [Dose], grid: Grid, bleed: Bleed) -> List<Dose> {
  averages(doses, grid, Spread.new(bleed, grid))
}

const strip = Grid.new(point(5, 1), 5)

expect bled([90, 90, 0, 0, 0], strip, each(0.0, 0.999999999)) == [90, 90, 0, 0, 0]
expect bled([90, 90, 0, 0, 0], strip, each(1.0, 1.9)) == [90, 60, 30, 0, 0]
expect bled([90, 90, 0, 0, 0], strip, each(4.0, 20.0)) == [36, 36, 36, 36, 36]
expect bled([0, 0, 1, 0, 0], strip, 1.0) == [0, 1, 1, 1, 0]

test "even dye stays even, right up to the hems" {
  grid = Grid.new(point(30, 20), 9)
  doses = List<Dose>.filled(grid.count(), each(0, 7, 1 << 31))
  expect bled(doses, grid, each(4.0, 20.0)) == doses
}

test "a pixel that's exactly the bleed away is in the square, however the decimals round" {
  (side_tenths, count) = (each(10, 33, 100, 127, 3000, 6930), each(10, 100, 127, 330, 1200, 65_535))
  for hundredths in 0..=2000 {
    expect pixels_within(F64(hundredths) / 100.0, F64(side_tenths) / 10.0, count)
      == min(hundredths * count / (10 * side_tenths), count - 1)
  }
}

type Few = Int where 1 <= it <= 7
type Millimeters = Int where 1 <= it <= 60
type Tenths = Int where 0 <= it <= 200

test "the averages match a model that measures to every other pixel" (
  columns: Few,
  rows: Few,
  width: Millimeters,
  height: Millimeters,
  tenths: Tenths,
  drawn: [Dose; 49],
) {
  grid = Grid { cloth: point(F64(width), F64(height)), columns, rows }
  doses = drawn[..grid.count()]
  for pixel, found in bled(doses, grid, F64(tenths) / 10.0) {
    var square = List<Int>()
    for other, dose in doses {
      (across, down) = (other % columns - pixel % columns, other / columns - pixel / columns)
      if 10 * across.abs() * width <= tenths * columns
          and 10 * down.abs() * height <= tenths * rows {
        square.push(dose)
      }
    }

    expect found == square.sum().ceil_div(square.size)
    expect square.any(dose => dose >= found)
  }
}
