// Gives the labels some turns, in which their relative errors stay as they are.
fn turns_for(errors: [F64?], count: Size) -> List<Size> {
  var rota = Rota.new(errors.size), turns = List.filled(errors.size, 0)
  for label, error in errors { rota.post(label, 0, error) }

  List.filled_by(count, _ => {
    label = rota.next_label() else panic("a label can improve")
    turns[label] += 1
    rota.charge(label, 1)
    rota.post(label, turns[label], errors[label])
    label
  })
}

test "the worst label has every other turn, and the others that can improve share the rest" {
  expect turns_for([1e-9, none, 0.5, 1e-3], 8) == [2, 0, 2, 3, 2, 0, 2, 3]
  expect turns_for([0.0, F64.infinity(), 1e300], 4) == [1, 0, 1, 2]
}

test "only a label's latest standing counts" {
  var rota = Rota.new(2)
  expect rota.next_label() is none
  rota.post(0, 0, 0.5)
  rota.post(1, 0, 0.25)
  rota.post(0, 0, 0.125)
  expect rota.next_label() == 1
  rota.post(1, 0, none)
  expect rota.next_label() == 0
  rota.post(0, 0, none)
  expect rota.next_label() is none
}

test "a dear split for the overall totals is made up for by many cheap ones for labels" {
  var rota = Rota.new(1)
  rota.charge(none, 30)
  for _ in 0..3 {
    expect not rota.is_overall_due()
    rota.charge(0, 10)
  }

  expect rota.is_overall_due()
}
