fn alone(count: Size) -> F64 { factor([Scatter { portion: 1.0, count }]) }

test "a series alone has one degree of freedom fewer than it has values" {
  expect List.filled_by(10, at => alone(at + 2))
    == [13.97, 4.53, 3.31, 2.87, 2.65, 2.52, 2.43, 2.37, 2.32, 2.28]
  expect [15, 20, 30, 50, 100].map(count => (alone(count), alone(count + 1)))
    == [(2.28, 2.18), (2.18, 2.13), (2.13, 2.09), (2.09, 2.05), (2.05, 2.0)]
}

test "other doubts add degrees of freedom, and with no scatter the factor is 2" {
  half = Scatter { portion: 0.5, count: 2 }
  expect factor([half]) == 2.87 and factor([half, half]) == 4.53
  expect factor([]) == 2.0 and factor([Scatter { ..half, portion: each(0.0, 1e-200) }]) == 2.0
}

test "a column is reached from within a part in a billion, and no further" {
  expect for_freedom(4.0 - 3.9e-9) == 2.87 and for_freedom(4.0 - 4.1e-9) == 3.31
  expect for_freedom(1.0 - 1e-13) == 13.97
}
