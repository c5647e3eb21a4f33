import ./ledgers { Estimate }

fn standing(error: F64) -> Standing {
  Standing { estimate: Estimate { value: 1.0, error }, reducible_error: error, magnitude: 1.0 }
}

test "the worst output has every other turn, and those that can improve share the rest" {
  standings = [1e-9, 0.0, 0.5, 1e-3].map(standing)
  expect List.filled_by(8, turn => output_in_turn(standings, turn)) == [2, 0, 2, 2, 2, 3, 2, 0]
}
