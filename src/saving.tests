import ./samples { sample_plan }

test "a day reads back, but not if it's cut short or any byte has changed" {
  var day = Day.new(sample_plan())
  for line in ["open 1", "walk-in ana rfc", "walk-in beto rfc"] { _ = day.handle(line, 9h) }
  saved = Saved { day, at: 9h }
  contents = encode(saved)
  expect decode(contents) == saved

  for at in 0..contents.size {
    var damaged = copy contents
    damaged[at] ^= 5  // This turns "rfc" into "rcc", for one.
    expect decode(damaged) is none and decode(contents[..at]) is none
  }
}
