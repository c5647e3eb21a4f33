// Counts how often a success misses a normal peak of unit variance, as its part gets wider.
import cubature { Tolerance, integrate }
import random
import ./bells { Bell, Landscape, Site }
import ./surveys { Survey, print_row }

// Integrates 100 peaks with drawn centers, and fails if any run does. The first survey is of them
// all, and the second is of those where a sample came within 3 of the center.
pub fn survey(site: Site, tolerance: Tolerance, floor_mass: F64 = 0.0) -> (Survey, Survey) {
  var rng = random.new(site.n), all = Survey {}, found = Survey {}
  for _ in 0..100 {
    bell = Bell { center: site.draw_center(edit rng) }
    landscape = Landscape { site, bells: [bell], floor_mass }
    var nearest = F64.infinity()
    report = integrate([site.part()], [tolerance], (point, edit out) => {
      nearest = min(nearest, bell.distance(point))
      out[0] = landscape.value(point)
    })

    all.count(report, landscape.exact(), tolerance)
    if nearest <= 3.0 { found.count(report, landscape.exact(), tolerance) }
  }

  (all, found)
}

fn main() {
  settings = [
    ("relative", Tolerance { relative: 1e-4 }, 0.0),
    ("absolute", Tolerance { absolute: 1e-4 }, 0.0),
    ("on a floor", Tolerance { relative: 1e-4 }, 1.0),
    ("loose", Tolerance { relative: 1e-2 }, 0.0),
    ("loose, floor", Tolerance { relative: 1e-2 }, 1.0),
  ]

  print_row(["setting", "part", "width", "misses", "found misses", "worst", "mean calls"])
  for (name, tolerance, floor_mass) in settings {
    for (is_box, n) in [(true, 1), (true, 2), (true, 3), (false, 2), (false, 3)] {
      for width in [20.0, 50.0, 100.0, 200.0, 400.0, 1000.0] {
        // A simplex this small has no room for a whole peak.
        if not is_box and width < 50.0 { continue }

        site = Site { is_box, n, width }
        (all, found) = survey(site, tolerance, floor_mass)
        print_row([
          name,
          site.name(),
          "{width}",
          "{all.misses}",
          "{found.misses}",
          all.worst.to_fixed(2),
          "{all.calls / 100}",
        ])
      }
    }
  }
}
