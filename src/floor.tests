const rfc = 0
const payments = 1
const general = 2

// Three open counters, which call at most two appointments running and wait a minute.
fn open_floor() -> Floor {
  Floor.new(
    [
      Counter { name: "1", skills: ["rfc"], duty: :open },
      Counter { name: "2", skills: ["pay"], duty: :open },
      Counter { name: "3", skills: ["rfc", "pay"], duty: :open },
    ],
    2,
    1m,
  )
}

test "a counter only calls someone whose next step it handles" {
  var floor = open_floor()
  ana = floor.admit("ana", :walk_in, ["rfc", "pay"], 9h)
  expect floor.call_next(payments, 9h) is none
  expect floor.call_next(rfc, 9h) == ana
}

test "a call takes up both the visitor and the counter" {
  var floor = open_floor()
  ana = floor.admit("ana", :walk_in, ["rfc"], 9h)
  expect floor.call_next(rfc, 9h) == ana
  expect floor.call_next(general, 9h) is none

  beto = floor.admit("beto", :walk_in, ["rfc"], 9h)
  expect floor.call_next(rfc, 9h) is none
  expect floor.call_next(general, 9h) == beto
}

test "only an open counter calls" {
  var floor = open_floor()
  _ = floor.admit("ana", :walk_in, ["rfc"], 9h)
  floor.set_duty(rfc, each(Duty.paused, Duty.closed))
  expect floor.call_next(rfc, 9h) is none
}

test "an appointment goes ahead of an earlier walk-in" {
  var floor = open_floor()
  _ = floor.admit("ana", :walk_in, ["rfc"], 9h)
  beto = floor.admit("beto", :appointment, ["rfc"], 10h)
  expect floor.call_next(rfc, 10h) == beto
}

test "a counter with several skills calls whoever came first, and a tie goes by ticket" {
  var floor = open_floor()
  ana = floor.admit("ana", :walk_in, ["pay"], 9h)
  _ = floor.admit("beto", :walk_in, ["rfc"], each(9h, 10h))
  expect floor.call_next(general, 10h) == ana
}
