import ./samples { at, date }

fn RunMark.hear(edit self, run: Int, number: Int, second: Int) -> Bool {
  @catch_up(5, Stamp { run, number }, at(second), date(second))
}

test "an earlier run is overtaken at once, even if it had the same number" {
  var mark = RunMark.new(1000)
  run = each(1000, 3_600_000)
  expect mark.hear(run, 6, 10) and mark.run == run + 1
  expect not mark.hear(run + 2, 1, 11) and mark.run == run + 1
}

test "a run that may have started later keeps the heater until it stops sending" {
  var mark = RunMark.new(1000)
  for second in 10..20 { expect not mark.hear(2000, second, second) }
  expect not mark.hear(2000, 19, 20)
  expect mark.hear(2000, 19, 21) and mark.run == 2001
}

test "a heater that has obeyed isn't taken back" {
  var mark = RunMark.new(1000)
  mark.note_obeyed()
  run = each(2000, 3_600_000)
  for second in 10..20 { expect not mark.hear(run, 1, second) }
}

test "an answer that's behind, or that nothing can follow, changes nothing" {
  var mark = RunMark.new(1000)
  (run, number) = each((999, 9), (1000, 4), (Int.max_value(), 1))
  expect not mark.hear(run, number, 10) and mark.run == 1000
}
