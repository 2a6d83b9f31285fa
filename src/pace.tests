import ./samples { sample_plan }

test "the expected time is the mean of the last ten" {
  var pace = Pace.new(sample_plan())
  pace.record("rfc", 20m)
  expect pace.expected("rfc") == 11m

  for _ in 0..10 { pace.record("rfc", 3m) }
  expect pace.expected("rfc") == 3m and pace.expected("pay") == 5m
}
