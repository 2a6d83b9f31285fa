import ./samples { sample_plan }

test "the expected time is the mean of the last ten" {
  var pace = Pace.new(sample_plan())
  pace.record("rfc", 20m, usual: 10m)
  expect pace.expected("rfc") == 11m

  for _ in 0..10 { pace.record("rfc", 3m, usual: 10m) }
  expect pace.expected("rfc") == 3m and pace.expected("pay") == 5m
}

test "a late done counts as three times the expected time, so a slow service is still followed" {
  var pace = Pace.new(sample_plan())
  pace.record("pay", 3h, usual: 5m)
  expect pace.expected("pay") == 6m

  pace.record("pay", 3h, usual: 5m)
  expect pace.expected("pay") == 7m + 18s

  for _ in 0..30 { pace.record("pay", 3h, usual: 5m) }
  expect pace.expected("pay") == 3h
}

test "after quick visits, a time still counts up to three times the usual one" {
  var pace = Pace.new(sample_plan())
  for _ in 0..10 { pace.record("pay", 0s, usual: 5m) }
  (took, counted) = each((14m, 14m), (15m, 15m), (16m, 15m))
  pace.record("pay", took, usual: 5m)
  expect pace.expected("pay") == counted / 10
}

test "a long time that was saved before the limit stays as it is" {
  var pace = Pace { recent: Map.of_pairs([("pay", List.filled(9, 5m) + [3h])]) }
  pace.record("pay", 5m, usual: 5m)
  expect pace.expected("pay") == 22m + 30s
}
