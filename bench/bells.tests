// A success has all of each peak that a sample came near, whatever else is in the function.
import cubature { Tolerance, integrate }
import ../tests/fixtures { first_samples }

const accuracy = 1e-5

// In a wide part, a peak is seldom found unless it's put beside a sample.
fn draw_bell(site: Site, edit rng: Rng) -> Bell {
  var center = site.draw_center(edit rng)
  if rng.chance(0.7) {
    spread = rng.choice([0.0, 2.0]) else panic("there are two")
    with_room = first_samples(site.part()).filter(point => site.holds(point))
    sample = rng.choice(with_room) else panic("the part holds its own center")
    center = sample.map(x => x + spread * (rng.float() - 0.5))
  }

  Bell { center, mass: rng.choice([1.0, 1.0, 0.01, -0.1]) else panic("there are four") }
}

fn draw_landscape(site: Site, edit rng: Rng) -> Landscape {
  Landscape {
    site,
    bells: List.filled_by(rng.between(1, 2), _ => draw_bell(site, edit rng)),
    floor_mass: if rng.chance(0.5) { 5.0 } else { 0.0 },
    floor_power: rng.between(0, 9),
  }
}

test "a success has all of every peak that a sample came near" (seed: u32) {
  set_time_limit(120s)
  var rng = random.new(seed)
  site = Site {
    is_box: rng.chance(0.5),
    n: rng.between(1, 2),
    width: 40.0 * 500.0.pow(rng.float()),
  }

  outputs = List.filled_by(rng.between(1, 2), _ => draw_landscape(site, edit rng))
  tolerance = if rng.chance(0.5) {
    Tolerance { relative: accuracy }
  } else {
    Tolerance { absolute: accuracy }
  }

  var is_found = outputs.map(landscape => landscape.bells.map(_ => false))
  report = integrate([site.part()], outputs.map(_ => tolerance), (point, edit out) => {
    for k, landscape in outputs {
      out[k] = landscape.value(point)
      for at, bell in landscape.bells {
        if bell.distance(point) <= 2.0 { is_found[k][at] = true }
      }
    }
  })

  // An error is only an estimate, and README.md allows a rare one to be off by up to ten times.
  for k, landscape in outputs {
    if is_found[k].has(false) { continue }
    allowed = max(tolerance.absolute, tolerance.relative * landscape.exact().abs())
    expect report.totals[k].value.is_near(landscape.exact(), 10.0 * allowed)
  }
}
