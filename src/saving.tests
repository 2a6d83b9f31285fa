import codec
import ./samples { sample_plan }

test "a day reads back, but not if it's cut short or any byte has changed" {
  var day = Day.new(sample_plan())
  for line in ["open 1", "walk-in ana rfc", "walk-in beto rfc"] { _ = day.handle(line, 9h) }
  saved = Saved { day, at: 9h }
  contents = encode(saved)
  expect decode(contents) == saved

  for at in 0..contents.size {
    var damaged = copy contents
    damaged[at] ^= 5  // This turns "rfc" into "rcc", for one.
    expect decode(damaged) is none and decode(contents[..at]) is none
  }
}

// The last build without marks saved this at 10:00. Counter 1 is calling ana, and two others wait.
const day_before_marks = [
  "a74c870782ad42b2c51cda6bc4610886b9221a4ed9708973d97efab4810b046243726663ea0a0046c3230046",
  "c3230046c3230046c3230046c3230046c3230046c3230046c3230046c3230046c3230088d103b82249305f47",
  "b97b379c1eaaeaab6241316143726663181e0262437266638152680a183c0a1b00e86e0360600085d1034930",
  "1990d29765b1a1060312df309659596b47b4c9b90041311cda6bc4610800c09717614372666302031b008793",
  "03660186df30503bcea3f2d62afa20fd43616e61c08b24614372666301c2308f001cdaf25765081cda6bc461",
  "080286df30503bcea3f2d62afa20fd446265746fc08b24614372666302c072e81cda6bc461080386df30503b",
  "cea3f2d62afa20fd446361726fc08b24614372666303c072e81cda6bc46108",
]

test "a day that was saved before there were marks reads back, with nobody marked" {
  contents = codec.from_hex(day_before_marks.join("")) else panic("it's hex")
  saved = decode(contents) else panic("the old day doesn't read back")
  expect saved.day.floor.visitors.map((_, visitor) => (visitor.name[..], visitor.is_marked))
    == [("ana", false), ("beto", false), ("caro", false)]
}
