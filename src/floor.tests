const rfc = 0
const payments = 1
const general = 2

// Three open counters, which call at most two appointments running and wait a minute.
fn open_floor() -> Floor {
  Floor.new(
    [
      Counter { name: "1", skills: ["rfc"], duty: :open },
      Counter { name: "2", skills: ["pay"], duty: :open },
      Counter { name: "3", skills: ["rfc", "pay"], duty: :open },
    ],
    2,
    1m,
  )
}

test "a counter only calls someone whose next step it handles" {
  var floor = open_floor()
  ana = floor.admit("ana", :walk_in, ["rfc", "pay"], 9h)
  expect floor.call_next(payments, 9h) is none
  expect floor.call_next(rfc, 9h) == ana
}

test "a call takes up both the visitor and the counter" {
  var floor = open_floor()
  ana = floor.admit("ana", :walk_in, ["rfc"], 9h)
  expect floor.call_next(rfc, 9h) == ana
  expect floor.call_next(general, 9h) is none

  beto = floor.admit("beto", :walk_in, ["rfc"], 9h)
  expect floor.call_next(rfc, 9h) is none
  expect floor.call_next(general, 9h) == beto
}

test "only an open counter calls" {
  var floor = open_floor()
  _ = floor.admit("ana", :walk_in, ["rfc"], 9h)
  _ = floor.set_duty(rfc, each(Duty.paused, Duty.closed))
  expect floor.call_next(rfc, 9h) is none
}

test "an appointment goes ahead of an earlier walk-in" {
  var floor = open_floor()
  _ = floor.admit("ana", :walk_in, ["rfc"], 9h)
  beto = floor.admit("beto", :appointment, ["rfc"], 10h)
  expect floor.call_next(rfc, 10h) == beto
}

test "a counter with several skills calls whoever came first, and a tie goes by ticket" {
  var floor = open_floor()
  ana = floor.admit("ana", :walk_in, ["pay"], 9h)
  _ = floor.admit("beto", :walk_in, ["rfc"], each(9h, 10h))
  expect floor.call_next(general, 10h) == ana
}

// Calls the counter's next visitor, serves them at once, and returns their name.
fn Floor.serve_next(edit self, id: CounterId) -> Text {
  ticket = @call_next(id, 12h) else panic("someone is waiting")
  name = copy @visitors[ticket].name
  @begin_service(id, ticket, 12h)
  _ = @end_service(id, ticket, 12h)
  name
}

test "a walk-in is called after every two appointments" {
  var floor = open_floor()
  for name in ["w1", "w2"] { _ = floor.admit(name, :walk_in, ["rfc"], 9h) }
  for n in 1..=7 { _ = floor.admit("a{n}", :appointment, ["rfc"], 10h) }

  var order = List<Text>()
  for _ in 0..9 { order.push(floor.serve_next(rfc)) }
  expect order.join(" ") == "a1 a2 w1 a3 a4 w2 a5 a6 a7" and floor.visitors.is_empty()
}

test "a run counts from before the walk-in came, and outlasts a break" {
  var floor = open_floor()
  for n in 1..=3 { _ = floor.admit("a{n}", :appointment, ["rfc"], 9h) }
  for _ in 0..2 { _ = floor.serve_next(rfc) }
  _ = floor.set_duty(rfc, :closed)
  _ = floor.set_duty(rfc, :open)
  _ = floor.admit("w1", :walk_in, ["rfc"], 10h)
  expect floor.serve_next(rfc) == "w1"
}

test "a walk-in for another service doesn't hold up appointments" {
  var floor = open_floor()
  _ = floor.admit("w1", :walk_in, ["pay"], 9h)
  for n in 1..=3 { _ = floor.admit("a{n}", :appointment, ["rfc"], 9h) }
  for n in 1..=3 { expect floor.serve_next(rfc) == "a{n}" }
}

test "at her second stop, a visitor goes ahead of those who came in after her" {
  var floor = open_floor()
  _ = floor.admit("ana", :walk_in, ["rfc", "pay"], 9h)
  _ = floor.admit("beto", :walk_in, ["pay"], 10h)
  expect floor.serve_next(rfc) == "ana"
  expect floor.serve_next(payments) == "ana"
  expect floor.serve_next(payments) == "beto"
}

test "a clerk who steps away gives up a call, but not a service" {
  var floor = open_floor()
  ana = floor.admit("ana", :walk_in, ["rfc"], 9h)
  _ = floor.admit("beto", :walk_in, ["rfc"], 9h)
  _ = floor.call_next(rfc, 9h)
  expect floor.set_duty(rfc, :paused) == ana
  expect floor.call_next(general, 9h) == ana

  floor.begin_service(general, ana, 9h)
  expect floor.set_duty(general, :closed) is none
  expect floor.end_service(general, ana, 10h) == Finished { service: "rfc", took: 1h }
}

test "a notice from the wrong counter, or sent twice, is rejected" {
  var floor = open_floor()
  ana = floor.admit("ana", :walk_in, ["rfc", "rfc"], 9h)
  expect floor.begin_service(rfc, ana, 9h) fails :not_called_here
  _ = floor.call_next(rfc, 9h)
  expect floor.begin_service(general, ana, 9h) fails :not_called_here
  expect floor.end_service(rfc, ana, 9h) fails :not_served_here

  floor.begin_service(rfc, ana, 9h)
  expect floor.begin_service(rfc, ana, 9h) fails :not_called_here
  expect floor.end_service(general, ana, 9h) fails :not_served_here
  _ = floor.end_service(rfc, ana, 9h)
  _ = floor.call_next(rfc, 9h)
  expect floor.end_service(rfc, ana, 9h) fails :not_served_here
  expect floor.remove(99) fails :unknown_ticket
}

test "an absentee is recalled once, gets a whole wait each time, and then loses the ticket" {
  var floor = open_floor()
  ana = floor.admit("ana", :walk_in, ["rfc"], 9h)
  _ = floor.call_next(rfc, 9h)
  expect floor.next_deadline() == 9h + 1m
  expect floor.expire_call(ana, 9h + 1m - 1ms) is none
  expect floor.expire_call(ana, 10h) == :first
  expect floor.expire_call(ana, 10h + 1m - 1ms) is none
  expect floor.expire_call(ana, 10h + 1m) == :second
  expect floor.visitors.is_empty() and floor.next_deadline() is none
}

test "a visitor who answers the recall is served, and may miss a call at her next stop too" {
  var floor = open_floor()
  ana = floor.admit("ana", :walk_in, ["rfc", "pay"], 9h)
  _ = floor.call_next(rfc, 9h)
  expect floor.expire_call(ana, 10h) == :first
  floor.begin_service(rfc, ana, 10h)
  expect floor.expire_call(ana, 11h) is none

  _ = floor.end_service(rfc, ana, 11h)
  _ = floor.call_next(payments, 11h)
  expect floor.expire_call(ana, 12h) == :first
}

test "a new route follows the stop in hand, and may be empty only then" {
  var floor = open_floor()
  ana = floor.admit("ana", :walk_in, ["rfc", "rfc"], 9h)
  expect floor.reroute(99, ["pay"]) fails :unknown_ticket
  expect floor.reroute(ana, []) fails :no_stops
  _ = floor.call_next(rfc, 9h)
  expect floor.reroute(ana, []) fails :no_stops

  floor.begin_service(rfc, ana, 9h)
  expect floor.reroute(ana, ["pay", "pay"]) is none
  expect floor.visitors[ana].stops == ["rfc", "pay", "pay"]
  expect floor.reroute(ana, []) is none and floor.visitors[ana].place == :served(rfc, 9h)
  _ = floor.end_service(rfc, ana, 10h)
  expect floor.visitors.is_empty()
}

test "a visitor with a new route goes ahead of those who came in after her" {
  var floor = open_floor()
  ana = floor.admit("ana", :walk_in, ["rfc"], 9h)
  _ = floor.admit("beto", :walk_in, ["pay"], 10h)
  expect floor.reroute(ana, ["pay"]) is none
  expect floor.serve_next(payments) == "ana"
}

test "a call or recall goes on if the first stop stays the same, and otherwise is withdrawn" {
  var floor = open_floor()
  ana = floor.admit("ana", :walk_in, ["rfc"], 9h)
  _ = floor.call_next(general, 9h)
  if each(false, true) { _ = floor.expire_call(ana, 9h + 1m) }
  place = floor.visitors[ana].place
  expect floor.reroute(ana, ["rfc", "pay"]) is none and floor.visitors[ana].place == place

  // That counter handles the new stop too. Its next call has its own recall.
  expect floor.reroute(ana, ["pay", "rfc"]) == general and floor.visitors[ana].place is :waiting
  expect floor.call_next(general, 10h) == ana
  expect floor.expire_call(ana, 11h) == :first
}

test "a call that a new route withdraws adds to a run if it was an appointment's, and ends none" {
  var floor = open_floor()
  for n in 1..=3 { _ = floor.admit("a{n}", :appointment, ["rfc"], 9h) }
  for n in 1..=2 { _ = floor.admit("w{n}", :walk_in, ["rfc"], 9h) }
  for ticket in [1, 2, 4, 5, 3] {
    expect floor.call_next(rfc, 9h) == ticket
    expect floor.reroute(ticket, ["pay"]) == rfc
  }
}

// Serves everyone who waits for this counter, and returns their names in that order.
fn Floor.serve_all(edit self, id: CounterId) -> Text {
  var order = List<Text>()
  while not @visitors.is_empty() { order.push(@serve_next(id)) }
  order.join(" ")
}

test "marked visitors go first, and among themselves in the usual order" {
  var floor = open_floor()
  for n in 1..=3 { _ = floor.admit("w{n}", :walk_in, ["rfc"], 9h) }
  for n in 1..=2 { _ = floor.admit("a{n}", :appointment, ["rfc"], 10h) }
  for ticket in [3, 5, 2, 3] { floor.mark(ticket) }
  expect floor.serve_all(rfc) == "a2 w2 w3 a1 w1"
  expect floor.mark(3) fails :unknown_ticket
}

test "marked appointments don't take a counter past its limit while a walk-in waits" {
  var floor = open_floor()
  for n in 1..=2 { _ = floor.admit("w{n}", :walk_in, ["rfc"], 9h) }
  _ = floor.admit("a0", :appointment, ["rfc"], 9h)
  for n in 1..=7 { floor.mark(floor.admit("a{n}", :appointment, ["rfc"], 10h)) }
  expect floor.serve_all(rfc) == "a1 a2 w1 a3 a4 w2 a5 a6 a7 a0"
}

test "at the limit, a marked walk-in has the walk-ins' turn" {
  var floor = open_floor()
  _ = floor.admit("w1", :walk_in, ["rfc"], 9h)
  floor.mark(floor.admit("w2", :walk_in, ["rfc"], 10h))
  for n in 1..=5 { floor.mark(floor.admit("a{n}", :appointment, ["rfc"], 10h)) }
  expect floor.serve_all(rfc) == "a1 a2 w2 a3 a4 w1 a5"
}

test "a mark takes nobody's call away, and holds at each stop" {
  var floor = open_floor()
  ana = floor.admit("ana", :walk_in, ["rfc"], 9h)
  _ = floor.admit("beto", :walk_in, ["rfc"], 9h)
  caro = floor.admit("caro", :walk_in, ["rfc", "pay"], 10h)
  expect floor.call_next(general, 10h) == ana
  floor.mark(caro)
  expect floor.call_next(general, 10h) is none

  floor.begin_service(general, ana, 10h)
  _ = floor.end_service(general, ana, 10h)
  expect floor.serve_all(general) == "caro caro beto"
}
