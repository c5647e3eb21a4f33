// Surveys peaks in four wide parts, through optimized code. Every run has to succeed, with at most
// 2 in 100 outside the tolerance, and none by more than ten times.
import cubature { Tolerance }
import ../bench/bells { Site }
import ../bench/peaks

fn main() -> u8 {
  sites = [
    Site { is_box: true, n: 2, width: 100.0 },
    Site { is_box: true, n: 3, width: 60.0 },
    Site { is_box: false, n: 2, width: 90.0 },
    Site { is_box: false, n: 3, width: 60.0 },
  ]

  var code: u8 = 0
  for site in sites {
    (found, _) = peaks.survey(site, Tolerance { relative: 1e-4 })
    Console.print(
      "{site.name()}: {found.misses} misses, and at worst {found.worst.to_fixed(2)} times"
    )
    if found.misses > 2 or found.worst > 10.0 { code = 1 }
  }

  code
}
