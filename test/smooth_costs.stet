// Runs the smooth part of the accuracy survey through optimized code. Counting peaks in full may at
// most double the calls.
import ../bench/accuracy
import ../bench/families { Family }

// These are the dimensions and the tolerance.
const settings = [(1, 1e-8), (2, 1e-3), (2, 1e-6), (3, 1e-2), (3, 1e-4)]

// For a box or not, and a family, these are the mean calls in each setting if no cell is doubted,
// and a simplex has just one probe for each vertex.
const plain_calls: List<(Bool, Family, [Int; 5])> = [
  (true, :wave, [193, 203, 2136, 242, 2749]),
  (true, :peak, [408, 511, 5359, 1070, 12277]),
  (true, :gaussian, [421, 499, 4952, 983, 10325]),
  (false, :wave, [120, 206, 855, 1392, 4963]),
  (false, :peak, [348, 1354, 8733, 7235, 78090]),
  (false, :gaussian, [324, 1153, 7492, 5887, 54350]),
]

fn main() -> u8 {
  var code: u8 = 0
  for (is_box, family, calls) in plain_calls {
    for at, (n, tolerance) in settings {
      parts = if is_box { families.cube_as_box(n) } else { families.cube_as_simplices(n) }
      found = accuracy.survey(parts, family, n, tolerance, 100)

      // The rules alone miss one function too, in this setting.
      allowed_misses = Int(is_box and family is :gaussian and at == 1)
      if found.unfinished > 0
          or found.misses > allowed_misses
          or found.calls > 2 * 100 * calls[at] {
        Console.print(
          "{family} in {n} dimensions to {tolerance}, where is_box is {is_box}: {found}"
        )
        code = 1
      }
    }
  }

  code
}
