import ./floor { Counter }
import ./samples { sample_plan }

const rfc = 0
const payments = 1

// A counter for each service. The sample hall closes at 16:00, rfc takes 10 minutes and pay
// takes 5.
fn two_counters(pay_duty: Duty = :open) -> Floor {
  Floor.new(
    [
      Counter { name: "1", skills: ["rfc"], duty: :open },
      Counter { name: "2", skills: ["pay"], duty: pay_duty },
    ],
    2,
    1m,
  )
}

fn obstacle_to(take floor: Floor, ticket: Ticket, listed: [Text], now: Duration) -> Obstacle? {
  plan = sample_plan()
  pace = Pace.new(plan)
  route = Route.new(floor.visitors[ticket].stops_not_begun(), listed)
  _ = floor.reroute(ticket, listed) catch e { panic("{e}") }
  Forecast.new(plan, floor, pace, [], now).route_obstacle(ticket, route)
}

test "an added stop has to fit behind every other, even if its visitor came first" {
  var floor = two_counters()
  ana = floor.admit("ana", :walk_in, ["pay"], 9h)
  _ = floor.admit("beto", :walk_in, ["pay", "rfc"], 10h)
  expect obstacle_to(floor, ana, ["rfc"], 15h + 40m) is none
  expect obstacle_to(floor, ana, ["rfc"], 15h + 40m + 1ms) == :full("rfc")
}

test "a call that goes on counts once, and the stops that are dropped don't count" {
  var floor = two_counters()
  ana = floor.admit("ana", :walk_in, ["rfc", "pay", "pay"], 9h)
  _ = floor.call_next(rfc, 15h + 40m)
  expect obstacle_to(floor, ana, ["rfc", "rfc"], 15h + 40m) is none
  expect obstacle_to(floor, ana, ["rfc", "rfc"], 15h + 40m + 1ms) == :full("rfc")
}

test "each listed stop has to fit in turn, whether it's added, kept or being called" {
  var floor = two_counters()
  ana = floor.admit("ana", :walk_in, ["rfc"], 9h)
  if each(false, true) { _ = floor.call_next(rfc, 15h + 45m) }
  expect obstacle_to(floor, ana, ["pay", "rfc"], 15h + 45m) is none
  expect obstacle_to(floor, ana, ["rfc", "pay"], 15h + 45m) is none
  expect obstacle_to(floor, ana, ["pay", "rfc"], 15h + 46m) == :full("rfc")
  expect obstacle_to(floor, ana, ["rfc", "pay"], 15h + 46m) == :full("pay")
  expect obstacle_to(floor, ana, ["rfc", "pay"], 15h + 51m) == :full("rfc")

  // Now the added stop wouldn't fit even by itself, and that's looked at first.
  expect obstacle_to(floor, ana, ["rfc", "pay"], 15h + 56m) == :full("pay")
}

test "the listed stops wait for a service in hand, even at a counter that has closed" {
  var floor = two_counters()
  ana = floor.admit("ana", :walk_in, ["pay"], 9h)
  _ = floor.call_next(payments, 15h + 45m)
  floor.begin_service(payments, ana, 15h + 45m)
  _ = floor.set_duty(payments, each(Duty.open, Duty.closed))
  expect obstacle_to(floor, ana, ["rfc"], 15h + 49m) is none
  expect obstacle_to(floor, ana, ["rfc"], 15h + 49m + 1ms) == :full("rfc")
}

test "an added or a kept stop needs a counter that's open or paused" {
  duty = each(Duty.paused, Duty.closed)
  var floor = two_counters(duty)
  ana = floor.admit("ana", :walk_in, [each("rfc", "pay")], 9h)
  expect obstacle_to(floor, ana, ["rfc", "pay"], 9h)
    == if duty is :closed { some(Obstacle.unstaffed("pay")) } else { none }
}

test "a mark moves a listed stop to the front, but gives an added one no room" {
  var floor = two_counters()
  _ = floor.admit("ana", :walk_in, ["rfc"], 9h)
  beto = floor.admit("beto", :walk_in, ["rfc"], 10h)
  expect obstacle_to(floor, beto, ["rfc", "pay"], 15h + 40m) == :full("pay")

  floor.mark(beto)
  expect obstacle_to(floor, beto, ["rfc", "pay"], 15h + 40m) is none
  expect obstacle_to(floor, beto, ["rfc", "rfc"], 15h + 40m) == :full("rfc")
}

test "a walk-in's room follows a mark in both forecasts" {
  plan = sample_plan()
  pace = Pace.new(plan)
  var floor =
    Floor.new(["1", "2"].map(name => Counter { name, skills: ["rfc", "pay"], duty: :open }), 2, 1m)
  for name in ["ana", "beto"] { _ = floor.admit(name, :walk_in, ["pay"], 9h) }
  caro = floor.admit("caro", :walk_in, ["rfc"], 10h)

  // After the two short stops, one counter is free in five minutes. Beside the long one, neither
  // is.
  expect Forecast.new(plan, floor, pace, [], 15h + 45m).walk_in_obstacle(["rfc"]) is none
  floor.mark(caro)
  marked = Forecast.new(plan, floor, pace, [], 15h + 45m)
  expect marked.walk_in_obstacle(["rfc"]) == :full("rfc")
  expect marked.misfit_with_all_in_line(marked.rehearsal([:open]), ["rfc"]) == :full("rfc")
}
