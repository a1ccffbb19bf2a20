// Reads a sheet of folding steps back as a viewer would, for the diagram's tests.
import ./geometry { Bounds, Point, point }

// Returns the part of a sheet that has this in its title.
pub fn panel(text: Str, title: Str) -> Text {
  text.split_text("<g transform").first_where(part => part.contains(title))
    else panic("no panel has {title}")
}

pub fn titles(text: Str) -> List<Text> {
  title_lines(text)
    .filter_map(line => line.cut('>').1)
    .map(title => "{title.trim_suffix("</text>")}")
}

// Returns about how wide each title is drawn, at 0.6 of its size for each letter.
pub fn title_widths(text: Str) -> List<F64> {
  // A size there would override a title's own.
  expect text.contains(".title \{ font-weight: bold }")
  title_lines(text).map(line => {
    size = line.cut_text(`font-size="`).1?.cut('"').0 else panic("a title has a size")
    words = line.cut('>').1 else panic("its tag ends")
    0.6 * numbers(size)[0] * F64(words.trim_suffix("</text>").char_count())
  })
}

fn title_lines(text: Str) -> List<Str> {
  text.lines().filter(line => line.starts_with(`<text class="title"`))
}

// Returns one attribute of each path whose class begins with `class`.
pub fn attributes(text: Str, class: Str, name: Str) -> List<Text> {
  text.lines().filter(line => line.starts_with("<path class='{class}")).map(line => {
    rest = line.cut_text(" {name}='").1 else panic("a path has no {name}")
    "{rest.cut('\'').0}"
  })
}

// Returns the box around a panel's facets.
pub fn drawn_bundle(drawing: Str) -> Bounds {
  Bounds.around(attributes(drawing, "facet", "d").flat_map(path => loops(path)[0]))
}

// Returns the points of each crease or arrow.
pub fn strokes(drawing: Str, class: Str) -> List<List<Point>> {
  attributes(drawing, class, "d").map(path => loops(path.replace("Q", " "))[0])
}

// Returns the middle and the tint of each facet of the opened cloth.
pub fn tinted_middles(text: Str) -> List<(Point, F64)> {
  (paths, opacities) = (attributes(text, "opened", "d"), attributes(text, "opened", "fill-opacity"))
  List.filled_by(
    paths.size,
    at => (geometry.middle(loops(paths[at])[0]), numbers(opacities[at])[0]),
  )
}

// Reads a path as a viewer would. For each loop it returns the corners, or the ends and the middle
// of each arc.
pub fn loops(path: Str) -> List<List<Point>> {
  path.trim_prefix("M").trim_suffix("Z").split_text("ZM").map(outline => {
    parts = outline.split('A').list()
    var points = numbers(parts[0]).chunks(2).map(pair => point(pair[0], pair[1]))
    for arc in parts[1..] {
      [radius, other_radius, _, large, sweep, x, y] =
        numbers(arc) else panic("an arc has seven numbers")
      expect other_radius == radius
      points.push(
        arc_middle(points[points.size - 1], point(x, y), radius, large == 1.0, sweep == 1.0)
      )
      points.push(point(x, y))
    }

    points
  })
}

fn arc_middle(from: Point, to: Point, radius: F64, is_large: Bool, is_clockwise: Bool) -> Point {
  half = (to - from).length() / 2.0
  to_center = max(radius * radius - half * half, 0.0).sqrt()
  bulge = max(radius, half) + if is_large { to_center } else { -to_center }
  left = point(to.y - from.y, from.x - to.x) * (0.5 / half)
  (from + to) * 0.5 + left * if is_clockwise { bulge } else { -bulge }
}

fn numbers(text: Str) -> List<F64> {
  text.replace(",", " ").words().map(word => word.to_float() else panic("{word} isn't a number"))
}
