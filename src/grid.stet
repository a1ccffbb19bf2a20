// The pixels of the opened cloth, numbered row by row.
import ./geometry { Point, point }

// A pixel's number has to fit in 32 bits.
pub type Span = Int where 1 <= it <= 65_535

pub data Grid { cloth: Point, columns: Span, rows: Span }

// Returns a grid that has `size` pixels along the cloth's longer side.
pub fn Grid.new(cloth: Point, size: Span) -> Grid {
  scale = F64(size) / max(cloth.x, cloth.y)
  Grid {
    cloth,
    columns: (cloth.x * scale).round().to_int_clamped(1, size),
    rows: (cloth.y * scale).round().to_int_clamped(1, size),
  }
}

pub fn Grid.count(self) -> Size { @columns * @rows }

// Whether the cloth has a size that a recipe can give it.
pub spec fn Grid.has_real_cloth(self) -> Bool { 1.0 <= @cloth.x <= 1e6 and 1.0 <= @cloth.y <= 1e6 }

// The width and height of a pixel, in millimeters.
pub fn Grid.pitch(self) -> Point {
  claim if @has_real_cloth() { 1e-5 <= result.x <= 2e6 and 1e-5 <= result.y <= 2e6 }

  point(@cloth.x / F64(@columns), @cloth.y / F64(@rows))
}

// Returns the spot at the middle of a pixel.
pub fn Grid.spot(self, pixel: Int) -> Point {
  pitch = @pitch()
  point((F64(pixel % @columns) + 0.5) * pitch.x, (F64(pixel / @columns) + 0.5) * pitch.y)
}

// Returns the pixel that's nearest to a spot.
pub fn Grid.pixel(self, spot: Point) -> u32 { u32(@row(spot) * @columns + @column(spot)) }

pub fn Grid.column(self, spot: Point) -> Int {
  (spot.x / @pitch().x).floor().to_int_clamped(0, @columns - 1)
}

pub fn Grid.row(self, spot: Point) -> Int {
  (spot.y / @pitch().y).floor().to_int_clamped(0, @rows - 1)
}

expect Grid.new(point(300, 200), 30).rows == 20
expect Grid.new(point(1, 5000), 30).columns == 1

test "a pixel's spot is in that pixel" {
  grid = Grid.new(point(70, 33), 9)
  pixel = each(0..grid.count())
  expect grid.pixel(grid.spot(pixel)) == pixel
}
