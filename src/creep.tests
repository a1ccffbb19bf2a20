import ./geometry { point }

const small = Grid { cloth: point(4, 3), columns: 4, rows: 3 }
const loose = Site { is_pinched: false, across: 3, down: 4, in_front: none, behind: none }

type Pixel = u32 where it < 12

test "dye goes around pinched cloth, and through to the layer that it touches" {
  var sites = List.filled(12, loose)
  for pixel in [1, 5] { sites[pixel].is_pinched = true }
  sources = [Arrival { pixel: 0, distance: 0 }]
  expect distances(small, sites, sources)[..3] == [0.0, none, 18.0]

  sites[9].is_pinched = true
  expect distances(small, sites, sources)[2] is none

  sites[4].behind = 2
  expect distances(small, sites, sources)[2] == 6.5
}

// Tries every pair of pixels, as many times as a path can be long.
fn plain_distances(sites: [Site], sources: [Arrival]) -> List<F64?> {
  var best = List.filled(12, F64.infinity())
  for source in sources {
    best[source.pixel] = min(best[source.pixel], source.distance)
  }

  for _ in 0..12 {
    for from, start in sites {
      for to, end in sites {
        if start.is_pinched { continue }
        (dx, dy) = (to % 4 - from % 4, to / 4 - from / 4)
        if dx.abs() <= 1 and dy.abs() <= 1 {
          step = point(F64(end.across) * F64(dx), F64(end.down) * F64(dy)).length()
          best[to] = min(best[to], best[from] + step)
        }

        if [start.in_front, start.behind].has(u32(to))
            or [end.in_front, end.behind].has(u32(from)) {
          best[to] = min(best[to], best[from] + 2.5)
        }
      }
    }
  }

  List<F64?>.filled_by(12, at => {
    if sites[at].is_pinched or best[at] == F64.infinity() { none } else { best[at] }
  })
}

test "the search finds the easiest way" (
  cells: [(Bool, u8, u8, Pixel?, Pixel?); 12],
  starts: List<(Pixel, u8)>,
) {
  sites = cells.map(((is_pinched, across, down, in_front, behind)) => {
    Site { is_pinched, across: F32(across), down: F32(down), in_front, behind }
  })

  sources =
    starts.first_items(3).map(((pixel, distance)) => Arrival { pixel, distance: F64(distance) })

  // On the larger cloth the bands are wider than some steps, so dye arrives out of order.
  grid = each(small, Grid { ..small, cloth: point(400, 300) })
  expect distances(grid, sites, sources) == plain_distances(sites, sources)
}
