fn shared_out(pool: Watts, needs: [(Watts, Watts)]) -> List<Watts> {
  allowances(pool, needs.map(((reserve, demand)) => Need { reserve, demand }))
}

test "the oldest firing borrows first, but never another's reserve" {
  expect shared_out(70, [(20, 60), (30, 60)]) == [40, 30]
  expect shared_out(70, [(20, 60), (30, 0)]) == [40, 30]
}

test "spare power that the oldest doesn't want goes to the next" {
  expect shared_out(70, [(20, 25), (30, 60)]) == [40, 45]
  expect shared_out(70, [(20, 0), (30, 60)]) == [40, 50]
}

test "when even the reserves don't fit, the newest firing goes short" {
  expect shared_out(40, [(20, 0), (30, 30), (10, 10)]) == [20, 20, 0]
  expect shared_out(0, [(20, 20)]) == [0]
  expect shared_out(70, []).is_empty()
}

test "firings start in order, and a small one doesn't overtake" {
  expect count_that_start(70, [30, 40, 1]) == 2
  expect count_that_start(70, [30, 41, 1]) == 1
  expect count_that_start(-5, [1]) == 0
  expect count_that_start(70, []) == 0
}
