import ./samples { booking, lines_of, sample_plan }

// Sends commands that are separated by "; ", and returns the answer to the last.
fn Day.send(edit self, now: Duration, script: Str) -> List<Text> {
  var answer = List<Text>()
  for line in script.split_text("; ") { answer = lines_of(@handle(line, now)) }
  answer
}

test "a visitor is carried through two counters" {
  var day = Day.new(sample_plan())
  expect day.send(9h, "open 1; open 2; walk-in ana rfc pay") == [
    "ticket ticket=1 visitor=ana kind=walk_in arrived=09:00:00 stops=rfc,pay wait=0m",
    "call ticket=1 counter=1 service=rfc",
  ]
  expect day.send(9h, "here 1 1") == ["serving ticket=1 counter=1"]
  expect day.send(9h + 10m, "done 1 1")
    == ["next ticket=1 service=pay wait=0m", "call ticket=1 counter=2 service=pay"]
  expect day.send(9h + 11m, "status").last()
    == "inside ticket=1 visitor=ana kind=walk_in arrived=09:00:00 stops=pay place=called counter=2"
  expect day.send(9h + 15m, "here 2 1; done 2 1") == ["finished ticket=1"]
}

test "of two free counters, the one with fewer skills calls" {
  var day = Day.new(sample_plan())
  expect day.send(9h, "open 3; open 1; walk-in ana rfc").has("call ticket=1 counter=1 service=rfc")
}

test "after a missed recall, the counter calls the next visitor" {
  var day = Day.new(sample_plan())
  _ = day.send(9h, "open 1; walk-in ana rfc; walk-in beto rfc")
  expect day.advance(9h + 59s).is_empty()
  expect lines_of(day.advance(9h + 1m)) == ["recall ticket=1 counter=1 service=rfc"]
  expect lines_of(day.advance(9h + 2m))
    == ["absent ticket=1 counter=1", "call ticket=2 counter=1 service=rfc"]
}

test "a call that's withdrawn goes to another counter" {
  var day = Day.new(sample_plan())
  expect day.send(9h, "open 1; open 3; walk-in ana rfc; pause 1") == [
    "counter counter=1 duty=paused",
    "withdrawn ticket=1 counter=1",
    "call ticket=1 counter=3 service=rfc",
  ]
}

test "nobody gets a second ticket until they've left" {
  var day = Day.new(sample_plan())
  expect day.send(9h, "open 1; walk-in ana rfc; walk-in ana rfc")
    == ["refused visitor=ana reason=already_inside ticket=1"]
  expect day.send(9h, "leave 1") == ["left ticket=1"]
  expect day.send(9h, "walk-in ana rfc").has("call ticket=2 counter=1 service=rfc")
}

test "a line that makes no sense is rejected, and changes nothing" {
  var day = Day.new(sample_plan())
  _ = day.send(9h, "open 1; walk-in ana rfc")
  before = copy day
  for (line, reason) in [
    ("dance", "bad_command"),
    ("walk-in beto rfc visa", "unknown_service"),
    ("open 9", "unknown_counter"),
    ("leave 7", "unknown_ticket"),
    ("here 2 1", "not_called_here"),
    ("done 1 1", "not_served_here"),
    ("route 7 visa", "unknown_ticket"),
    ("route 7", "unknown_ticket"),
    ("route 1 pay visa", "unknown_service"),
    ("route 1", "no_stops"),
    ("send 9 7", "bad_command"),
    ("send 9 7 visa", "unknown_counter"),
    ("send 1 7 visa", "unknown_ticket"),
    ("send 1 1 visa", "not_served_here"),
  ] {
    expect day.send(9h, line) == ["rejected reason={reason} line=\"{line}\""]
  }

  expect lines_of(day.handle([0xff, 0x1b], 9h))
    == ["rejected reason=bad_command line=\"\u{fffd}\u{fffd}\""]
  expect day.send(9h, "  ").is_empty() and day == before
}

test "an appointment holds from 30 minutes before its time until 10 minutes after" {
  var day = Day.new(sample_plan())
  expect day.send(13h + 30m - 1ms, "appointment eva")
    == ["refused visitor=eva reason=too_early until=13:30:00"]
  _ = day.send(each(13h + 30m, 14h + 10m), "appointment eva")
  expect day.floor.visitors[1].kind == :appointment
    and day.floor.visitors[1].stops == ["pay", "rfc"]
}

test "someone who is later than that waits as a walk-in" {
  var day = Day.new(sample_plan())
  _ = day.send(14h + 10m + 1ms, "open 3; appointment eva")
  expect day.floor.visitors[1].kind == :walk_in
}

test "an appointment gives one ticket, to the person who has it" {
  var day = Day.new(sample_plan())
  expect day.send(14h, "appointment ana") == ["refused visitor=ana reason=no_appointment"]
  expect day.send(14h, "appointment eva; appointment eva")
    == ["refused visitor=eva reason=already_inside ticket=1"]
  expect day.send(14h, "leave 1; appointment eva")
    == ["refused visitor=eva reason=appointment_used"]
}

// The wait that the board shows for a service.
fn Day.board_wait(self, service: Str, now: Duration) -> Int? {
  for notice in @boards(now) {
    if notice is :board(board) and board.service == service { return board.wait }
  }

  panic("every service has a board")
}

test "a wait counts down, follows recent service times, and is never nothing at a busy counter" {
  var day = Day.new(sample_plan())
  _ = day.send(9h, "open 1; walk-in ana rfc; here 1 1")
  expect day.board_wait("rfc", 9h + 4m) == 6 and day.board_wait("rfc", 9h + 29m) == 1

  // One visit of 30 minutes takes the mean from 10 to 12.
  _ = day.send(9h + 30m, "walk-in beto rfc; walk-in caro rfc; done 1 1")
  expect day.board_wait("rfc", 9h + 30m) == 24
}

test "a wait is unknown while no open counter handles the service" {
  var day = Day.new(sample_plan())
  expect day.send(9h, "open 2; pause 1; walk-in ana rfc")[0].ends_with("wait=unknown")
  expect day.board_wait("rfc", 9h) is none and day.board_wait("pay", 9h) == 0
}

test "a walk-in's wait allows for appointments to come, and theirs skips the line" {
  var day = Day.new(sample_plan())
  _ = day.send(13h + 55m, "open 3; walk-in ana rfc; here 3 1")

  // That's ten minutes for ana, and then five and ten for eva.
  expect day.send(13h + 55m, "walk-in beto rfc")[0].ends_with("wait=25m")
  expect day.send(14h, "appointment eva")[0].ends_with("wait=5m")
}

test "near closing, a slow service stops issuing tickets before a quick one" {
  var day = Day.new(sample_plan())
  _ = day.send(15h + 40m, "open 1; open 2; walk-in ana rfc; walk-in beto rfc")
  expect day.floor.visitors.size == 2
  expect day.send(15h + 40m, "walk-in caro rfc") == ["refused visitor=caro reason=full service=rfc"]
  expect day.send(15h + 40m, "walk-in caro pay rfc")
    == ["refused visitor=caro reason=full service=rfc"]
  expect lines_of(day.boards(15h + 40m)) == [
    "board service=rfc waiting=1 wait=20m walk_ins=full",
    "board service=pay waiting=0 wait=0m walk_ins=open",
  ]
  expect day.send(15h + 40m, "walk-in caro pay")[0].starts_with("ticket")

  // Another counter makes room again.
  expect day.send(15h + 40m, "open 3; walk-in dani rfc")[0].starts_with("ticket")
}

test "all of a visit's stops have to fit, one after another" {
  var day = Day.new(sample_plan())
  expect day.send(15h + 45m + 1ms, "open 1; open 2; walk-in ana rfc pay")
    == ["refused visitor=ana reason=full service=pay"]

  day = Day.new(sample_plan())
  expect day.send(15h + 45m, "open 1; open 2; walk-in ana rfc pay")[0].starts_with("ticket")
}

test "a counter's time isn't promised twice, once for each of its skills" {
  var day = Day.new(sample_plan())
  expect day.send(15h + 40m, "open 3; walk-in ana rfc; walk-in beto rfc; walk-in caro pay")
    == ["refused visitor=caro reason=full service=pay"]
}

test "a service with no clerk takes no walk-ins, but one whose clerk is on a break does" {
  var day = Day.new(sample_plan())
  expect day.send(9h, "open 1; walk-in ana rfc pay")
    == ["refused visitor=ana reason=unstaffed service=pay"]
  expect day.send(9h, "pause 2; walk-in ana rfc pay")[0].starts_with("ticket")
}

test "walk-ins can't fill the time that an appointment needs, until it has lapsed" {
  var day = Day.new(sample_plan())
  _ = day.send(13h, "pause 3")
  for n in 0..50 { _ = day.send(13h, "walk-in w{n} pay") }

  // Three hours, less eva's fifteen minutes, hold 33 payments.
  expect day.floor.visitors.size == 33
  expect day.send(14h, "appointment eva")[0].starts_with("ticket")

  day = Day.new(sample_plan())
  _ = day.send(15h, "pause 3")
  for n in 0..50 { _ = day.send(15h, "walk-in w{n} pay") }
  expect day.floor.visitors.size == 12
  expect day.send(15h, "appointment eva") == ["refused visitor=eva reason=full service=pay"]
}

test "once the doors close, even an appointment that's on time is refused" {
  var day = Day.new(Plan { ..sample_plan(), late_minutes: 600 })
  expect day.send(16h, "open 3; appointment eva") == ["refused visitor=eva reason=closed"]
}

test "a call that was slow to be printed still gets a whole wait" {
  var day = Day.new(sample_plan())
  _ = day.send(9h, "open 1")
  day.mark_printed(day.handle("walk-in ana rfc", 9h), 9h + 5m)
  expect day.advance(9h + 5m + 59s).is_empty()

  day.mark_printed(day.advance(9h + 6m), 9h + 10m)
  expect day.advance(9h + 10m + 59s).is_empty()
  expect lines_of(day.advance(9h + 11m)) == ["absent ticket=1 counter=1"]
}

test "a service's time includes the walk to the counter" {
  var day = Day.new(sample_plan())
  _ = day.send(9h, "open 1; walk-in ana rfc")
  _ = day.send(9h + 50s, "here 1 1")
  _ = day.send(9h + 10m + 50s, "done 1 1")
  expect day.pace.expected("rfc") == 10m + 5s
}

test "a walk-in isn't let in for a gap before other people's later stops" {
  var day = Day.new(sample_plan())
  _ = day.send(15h + 35m, "open 1; open 2; walk-in ana pay rfc; walk-in beto pay rfc")
  expect day.floor.visitors.size == 2
  expect day.send(15h + 35m, "walk-in caro rfc") == ["refused visitor=caro reason=full service=rfc"]
}

test "a quiet service stays open, though people will reach it late from a full one" {
  var day = Day.new(sample_plan())
  _ = day.send(15h, "open 1; open 2")
  for n in 0..9 { _ = day.send(15h, "walk-in w{n} rfc pay") }
  expect day.floor.visitors.size == 5
  expect day.send(15h, "walk-in ana pay")[0].starts_with("ticket")
}

test "a walk-in isn't let in if an appointment will hold their last stop up past closing" {
  var plan = sample_plan()
  plan.appointments["eva"] = booking(15h + 45m, ["rfc"])
  var day = Day.new(plan)

  // Ana would reach counter 1 at 15:48, and eva has it until 15:55.
  expect day.send(15h + 38m, "open 1; open 2; walk-in ana pay pay rfc")
    == ["refused visitor=ana reason=full service=rfc"]

  // With one stop fewer she'd be there first, and eva would end at 16:03.
  expect day.send(15h + 38m, "walk-in ana pay rfc")
    == ["refused visitor=ana reason=full service=rfc"]
  expect day.send(15h + 38m, "walk-in ana rfc")[0].starts_with("ticket")
}

test "a break between two visitors doesn't cost a walk-in her turn" {
  var plan = sample_plan()
  for name in ["a1", "a2", "a3"] { plan.appointments[name] = plan.appointments["eva"] }
  var day = Day.new(plan)
  _ = day.send(14h, "pause 2; walk-in ana pay; appointment a1; appointment a2; appointment a3")
  expect day.send(14h, "open 2; here 2 2; done 2 2; here 2 3; done 2 3").last()
    == "call ticket=1 counter=2 service=pay"
  expect day.send(14h, each("pause 2", "close 2")).has("withdrawn ticket=1 counter=2")
  expect day.send(14h + 5m, "open 2").last() == "call ticket=1 counter=2 service=pay"
}

test "an appointment that the closed doors keep out adds nothing to a wait" {
  var plan = sample_plan()
  plan.appointments["eva"] = booking(15h + 55m, ["rfc", "rfc"])
  var day = Day.new(plan)
  _ = day.send(15h, "pause 1; walk-in ana rfc; walk-in beto rfc")
  _ = day.send(16h - 1ms, "open 1")
  expect day.wait_of(2, 16h - 1ms) == 30
  expect day.send(16h, "appointment eva") == ["refused visitor=eva reason=closed"]
  expect day.wait_of(2, 16h) == 10
}

test "an open counter isn't taken for unstaffed after ten services that took no time" {
  var day = Day.new(sample_plan())
  for n in 1..=10 {
    _ = day.send(15h, "open 1; walk-in w{n} rfc; here 1 {n}; done 1 {n}")
  }

  for name in ["ana", "beto", "caro"] {
    expect day.send(15h, "walk-in {name} rfc")[0].ends_with("wait=0m")
  }
}

test "a service that's listed twice for a counter is one skill" {
  var plan = sample_plan()
  plan.counters["1"] = ["rfc", "rfc"]
  var day = Day.new(plan)
  expect day.send(9h, "open 3; open 1; walk-in ana rfc").last()
    == "call ticket=1 counter=1 service=rfc"
}

test "two appointments for the same time and stops each have room held" {
  var plan = sample_plan()
  plan.appointments["ivan"] = plan.appointments["eva"]
  var day = Day.new(plan)
  _ = day.send(14h, "open 1; open 2; walk-in ana pay")

  // That's five minutes each for ana, eva and ivan.
  expect day.send(14h, "walk-in beto pay")[0].ends_with("wait=15m")
}

test "a new route is answered with the stops that are left, and a wait for one who now waits" {
  var day = Day.new(sample_plan())
  _ = day.send(9h, "open 1; pause 2; walk-in ana rfc; walk-in beto rfc")
  expect day.send(9h, "route 1 rfc pay") == ["routed ticket=1 stops=rfc,pay"]
  expect day.send(9h, "route 2 rfc rfc") == ["routed ticket=2 stops=rfc,rfc wait=10m"]
  expect day.send(9h, "route 1 pay") == [
    "routed ticket=1 stops=pay wait=unknown",
    "withdrawn ticket=1 counter=1",
    "call ticket=2 counter=1 service=rfc",
  ]
  expect day.send(9h, "here 1 2; route 2 pay") == ["routed ticket=2 stops=rfc,pay"]
  expect day.send(9h, "route 2; done 1 2") == ["finished ticket=2"]
}

test "a call that goes on through a new route runs out when it would have" {
  var day = Day.new(sample_plan())
  _ = day.send(9h, "open 3; walk-in ana rfc")
  day.mark_printed(day.handle("route 1 rfc pay", 9h + 50s), 9h + 50s)
  expect lines_of(day.advance(9h + 1m)) == ["recall ticket=1 counter=3 service=rfc"]
  day.mark_printed(day.handle("route 1 rfc", 9h + 110s), 9h + 110s)
  expect lines_of(day.advance(9h + 2m)) == ["absent ticket=1 counter=3"]
}

test "a route that's refused changes nothing, not even the call that it would have withdrawn" {
  var day = Day.new(sample_plan())
  _ = day.send(14h, "open 1; {each("appointment eva; route 1 rfc", "walk-in ana rfc")}")
  _ = day.send(14h, "open 2")
  before = copy day
  expect day.send(15h + 46m, "route 1 pay rfc") == ["not_routed ticket=1 reason=full service=rfc"]
  expect day.send(16h, "route 1 pay") == ["not_routed ticket=1 reason=closed"]
  expect day == before
}

test "a route that adds nothing is taken, even with no clerk or after closing" {
  var day = Day.new(sample_plan())
  _ = day.send(9h, "pause 3; walk-in ana rfc pay rfc; close 3")
  now = each(9h, 15h + 59m, 17h)
  expect day.send(now, "route 1 pay rfc rfc") == ["routed ticket=1 stops=pay,rfc,rfc wait=unknown"]
  expect day.send(now, "route 1 rfc") == ["routed ticket=1 stops=rfc wait=unknown"]
  expect day.send(now, "route 1 pay")[0].starts_with("not_routed")
}

test "naming the stop in hand again adds a stop" {
  var day = Day.new(sample_plan())
  _ = day.send(15h, "open 1; walk-in ana rfc; here 1 1")
  expect day.send(16h, "route 1 rfc") == ["not_routed ticket=1 reason=closed"]
}

test "an added stop can't take the time that's held for an appointment" {
  var plan = sample_plan()
  plan.appointments["eva"] = booking(15h + 50m, ["rfc"])
  var day = Day.new(plan)
  _ = day.send(15h, "pause 1; pause 2; walk-in ana pay")
  expect day.send(15h + 41m, "route 1 rfc") == ["not_routed ticket=1 reason=full service=rfc"]
  expect day.send(15h + 40m, "route 1 rfc") == ["routed ticket=1 stops=rfc wait=unknown"]
}

test "a send ends the service without counting its time, and may name the stop again" {
  var day = Day.new(sample_plan())
  _ = day.send(9h, "open 1; open 2; walk-in ana rfc; here 1 1; walk-in beto rfc")
  expect day.send(9h + 25m, "send 1 1 rfc pay")
    == ["routed ticket=1 stops=rfc,pay wait=0m", "call ticket=1 counter=1 service=rfc"]
  expect day.pace.expected("rfc") == 10m

  // The next time is counted from its own call.
  _ = day.send(9h + 45m, "here 1 1; done 1 1")
  expect day.pace.expected("rfc") == 11m
}

test "after a send that's refused or rejected, the service goes on" {
  var day = Day.new(sample_plan())
  _ = day.send(15h, "open 1; walk-in ana rfc; here 1 1")
  before = copy day
  for (line, answer) in [
    ("send 1 1 pay", "not_routed ticket=1 reason=unstaffed service=pay"),
    ("send 1 1 rfc rfc", "not_routed ticket=1 reason=full service=rfc"),
    ("send 1 1 visa", `rejected reason=unknown_service line="send 1 1 visa"`),
    ("send 3 1 rfc", `rejected reason=not_served_here line="send 3 1 rfc"`),
  ] {
    expect day.send(15h + 41m, line) == [answer] and day == before
  }

  expect day.send(15h + 41m, "done 1 1") == ["finished ticket=1"]
}

test "a send frees its counter for the forecast, and one that has closed stays so" {
  var day = Day.new(sample_plan())
  _ = day.send(15h + 50m, "open 3; walk-in ana rfc; here 3 1")
  expect day.send(15h + 50m, "send 3 1 pay pay")
    == ["routed ticket=1 stops=pay,pay wait=0m", "call ticket=1 counter=3 service=pay"]
  expect day.send(16h, "here 3 1; close 3; send 3 1 pay")
    == ["routed ticket=1 stops=pay wait=unknown"]
}

test "a walk-in who is sent on has had her turn" {
  var plan = Plan { ..sample_plan(), max_appointments_running: 1 }
  plan.appointments["ivan"] = plan.appointments["eva"]
  var day = Day.new(plan)
  _ = day.send(14h, "pause 1; pause 2; walk-in ana pay; appointment eva; appointment ivan")
  expect day.send(14h, "open 2; leave 2; here 2 1; send 2 1 pay").last()
    == "call ticket=3 counter=2 service=pay"
}

test "a counter that withdraws a walk-in's call and calls again at once goes on with its run" {
  var plan = Plan { ..sample_plan(), max_appointments_running: 1 }
  plan.appointments["ivan"] = plan.appointments["eva"]
  var day = Day.new(plan)
  _ = day.send(14h, "pause 3; walk-in ana pay; appointment eva; appointment ivan; open 3; leave 2")
  for stop in ["rfc", "pay"] {
    expect day.send(14h, "route 1 {stop}") == [
      "routed ticket=1 stops={stop} wait=0m",
      "withdrawn ticket=1 counter=3",
      "call ticket=1 counter=3 service={stop}",
    ]
  }
}

test "a mark is answered with a wait for one who waits, and a second changes nothing" {
  var day = Day.new(sample_plan())
  _ = day.send(9h, "open 1; walk-in ana rfc; walk-in beto rfc; walk-in caro rfc")
  for (ticket, answer) in [(3, "priority ticket=3 wait=10m"), (1, "priority ticket=1")] {
    expect day.send(9h, "priority {ticket}") == [answer]
    before = copy day
    expect day.send(9h, "priority {ticket}") == [answer] and day == before
  }
}

test "a marked visitor's call runs out when it would have, and she comes back unmarked" {
  var day = Day.new(sample_plan())
  _ = day.send(9h, "open 1; walk-in ana rfc")
  _ = day.send(9h + 30s, "priority 1")
  expect lines_of(day.advance(9h + 1m)) == ["recall ticket=1 counter=1 service=rfc"]
  expect lines_of(day.advance(9h + 2m)) == ["absent ticket=1 counter=1"]
  expect day.send(9h + 2m, "walk-in ana rfc; status").last()
    == "inside ticket=2 visitor=ana kind=walk_in arrived=09:02:00 stops=rfc place=called counter=1"
}

test "a mark lasts through a send" {
  var day = Day.new(sample_plan())
  _ = day.send(9h, "open 1; open 2; walk-in ana pay; walk-in beto pay; walk-in caro rfc; here 1 3")
  expect day.send(9h, "priority 3; send 1 3 pay") == ["routed ticket=3 stops=pay wait=5m"]
  expect day.send(9h, "leave 1") == ["left ticket=1", "call ticket=3 counter=2 service=pay"]
}

test "a mark needs no room, and takes no ticket from those whom it puts past closing" {
  var day = Day.new(sample_plan())
  _ = day.send(15h, "pause 1; walk-in ana rfc; walk-in beto rfc; walk-in caro rfc; open 1")
  now = each(15h + 55m, 17h)
  expect day.send(now, "priority 3") == ["priority ticket=3 wait=10m"]
  expect day.send(now, "status").last_items(2) == [
    "inside ticket=2 visitor=beto kind=walk_in arrived=15:00:00 stops=rfc place=waiting wait=20m",
    "inside ticket=3 visitor=caro kind=walk_in arrived=15:00:00 stops=rfc place=waiting wait=10m"
      + " priority=yes",
  ]
}

test "a marked appointment waits for one walk-in at a counter's limit, and its wait says so" {
  var plan = Plan { ..sample_plan(), max_appointments_running: 1 }
  plan.appointments["ivan"] = plan.appointments["eva"]
  var day = Day.new(plan)
  _ = day.send(14h, "open 2; appointment eva; walk-in ana pay; walk-in beto pay; appointment ivan")
  expect day.send(14h, "priority 4") == ["priority ticket=4 wait=10m"]
  expect day.send(14h, "leave 1").last() == "call ticket=2 counter=2 service=pay"
  expect day.send(14h, "leave 2").last() == "call ticket=4 counter=2 service=pay"
}

test "a marked walk-in whose call is withdrawn doesn't end the run for those who still wait" {
  var plan = sample_plan()
  for name in ["ivan", "luz"] { plan.appointments[name] = plan.appointments["eva"] }
  var day = Day.new(plan)
  _ = day.send(14h, "open 2; appointment eva; appointment ivan; appointment luz")
  _ = day.send(14h, "walk-in ana pay; walk-in beto pay; priority 5")
  expect day.send(14h, "leave 1").last() == "call ticket=5 counter=2 service=pay"
  expect day.send(14h, "pause 2; leave 5; open 2").last() == "call ticket=2 counter=2 service=pay"
  expect day.send(14h, "leave 2").last() == "call ticket=4 counter=2 service=pay"
}

test "a next stop or a new route at a free counter has no wait, though an appointment is due" {
  var day = Day.new(sample_plan())
  _ = day.send(14h + 5m, "open 1; open 2; walk-in ana rfc pay; here 1 1")
  (line, answer) = each(
    ("done 1 1", "next ticket=1 service=pay wait=0m"),
    ("send 1 1 pay", "routed ticket=1 stops=pay wait=0m"),
  )

  expect day.send(14h + 5m, line) == [answer, "call ticket=1 counter=2 service=pay"]
}

// The sample hall, where eva's appointment is for rfc and pay, and ends just at closing time.
fn last_appointment_day() -> Day {
  var plan = sample_plan()
  plan.appointments["eva"] = booking(15h + 45m, ["rfc", "pay"])
  Day.new(plan)
}

test "a walk-in may make someone finish at closing time, but not after, even at a paused counter" {
  var day = last_appointment_day()
  _ = day.send(15h, "{each("open", "pause")} 1; open 2")
  expect day.send(15h + 35m + 1ms, "walk-in ana rfc")
    == ["refused visitor=ana reason=full service=rfc"]
  expect day.send(15h + 35m, "walk-in ana rfc")[0].starts_with("ticket")
}

test "an appointment only needs room for others if it's too late, and so a walk-in" {
  var plan = last_appointment_day().plan
  plan.appointments["ivan"] = booking(15h + 26m, ["rfc"])
  var day = Day.new(plan)
  expect day.send(15h + 36m + 1ms, "open 1; open 2; appointment ivan")
    == ["refused visitor=ivan reason=full service=rfc"]
  expect day.send(15h + 36m, "appointment ivan")[0].starts_with("ticket")
}

test "a stop that's added needs no room for others" {
  var day = last_appointment_day()
  _ = day.send(15h + 36m, "open 1; open 2; walk-in ana pay")
  expect day.send(15h + 36m, "route 1 rfc")[0] == "routed ticket=1 stops=rfc wait=0m"
}

test "someone whom no clerk will finish keeps no walk-in out" {
  var day = last_appointment_day()
  expect day.send(15h + 36m, "open 1; walk-in ana rfc")[0].starts_with("ticket")
}

test "a visit is judged whole, though its first stop alone would make someone late" {
  var plan = sample_plan()
  plan.appointments["eva"] = booking(15h + 24m, ["pay", "rfc", "pay"])
  plan.appointments["ivan"] = booking(15h + 41m, ["pay", "rfc"])
  var day = Day.new(plan)

  // Eva would be back at counter 2 just as ivan comes, and he'd end at 16:01. If ana has a second
  // stop, eva is later still, so he goes first.
  expect day.send(15h + 21m, "open 1; open 2; walk-in ana pay")
    == ["refused visitor=ana reason=full service=pay"]
  expect day.send(15h + 21m, "walk-in ana pay rfc")[0].starts_with("ticket")
}

test "of two calls in the instant of a restart, only the one after it is timed" {
  var day = Day.new(sample_plan())
  _ = day.send(9h, "open 1; open 2; walk-in ana rfc; here 1 1")
  _ = day.resume(9h)
  _ = day.send(9h, "walk-in beto pay; here 2 2")
  _ = day.send(9h + 15m, "done 1 1; done 2 2")
  expect day.pace.expected("rfc") == 10m and day.pace.expected("pay") == 6m
}
