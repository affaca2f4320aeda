test "each line length gets the count that was set for it" {
  var plan = Plan {}
  for i, length in LineLength.all { plan.set_tricks(length, 6 - i) }
  counts = List.filled_by(10, waiting => Int(plan.tricks_for(line_length(waiting))))
  expect counts == [6, 5, 5, 4, 4, 3, 3, 3, 2, 2]
}
