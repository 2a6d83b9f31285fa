// Decides whether there's room before closing for a walk-in, or for a stop that's added to a visit.
// The terms that its claims use are at the end.
part of forecast

// What keeps a service from taking another walk-in, or an added stop, today.
pub type Obstacle = full(service: Text) | unstaffed(service: Text)

// Puts a new walk-in to the three tests of room. The first that fails names the stop.
pub fn Forecast.walk_in_obstacle(self, stops: [Text]) -> Obstacle? {
  spec day = @rehearsal([:open, :paused])  // Spelled out, so that the claim checks `staffed` too.
  claim (result is none)
    == (@ends_by_closing(stops, @newcomer_calls(day, stops))
      and @ends_by_closing(stops, @newcomer_calls(day.with_all_in_line(@now), stops))
      and @spares_others(day, stops))

  as_expected = @rehearsal(staffed)
  if @misfit_with_all_in_line(as_expected, stops) is some(obstacle) { return obstacle }

  // The other two tests judge the same day, so it's only played once.
  outcome = as_expected.outcome_of_admitting(@ids(stops), @now)
  @misfit_as_expected(outcome, stops) else @delay_to_others(as_expected, outcome, stops)
}

// The first test is that the visit ends by closing with every stop that's owed in line ahead of it.
// So nobody is let in for a gap between other people's stops, which a slip of a minute would close.
fn Forecast.misfit_with_all_in_line(self, day: Rehearsal, stops: [Text]) -> Obstacle? {
  @first_misfit(stops, @newcomer_calls(day.with_all_in_line(@now), stops))
}

// The second is that it ends by closing if the day goes as expected. The first test does some work
// sooner than it can be done, and so misses an appointment that will hold up a later stop.
fn Forecast.misfit_as_expected(self, outcome: Outcome, stops: [Text]) -> Obstacle? {
  @first_misfit(stops, outcome.newcomer_calls)
}

// The third is that it pushes nobody else past closing, or further past it. If it does, this names
// the first stop at which the visit so far does.
fn Forecast.delay_to_others(self, day: Rehearsal, outcome: Outcome, stops: [Text]) -> Obstacle? {
  closes = @plan.closing_time()
  if not outcome.others_finish.any(finish => finish is some(end) and end > closes) { return none }

  // A part of the visit may do harm that the whole doesn't, so the whole is judged first.
  without = day.finish_times(day.call_times(@now))
  if not pushes_anyone_late(without, outcome.others_finish, closes) { return none }
  visit = @ids(stops)
  for at in 0..stops.size - 1 {
    so_far = day.outcome_of_admitting(visit[..at + 1], @now)
    if pushes_anyone_late(without, so_far.others_finish, closes) { return :full(stops[at]) }
  }

  :full(stops[stops.size - 1])
}

fn pushes_anyone_late(before: [Duration?], after: [Duration?], closes: Duration) -> Bool {
  claim result == not is_nobody_pushed_late(before, after, closes)

  for id, finish in after {
    end = finish else continue
    if end > closes and not (before[id] is some(was) and end <= was) { return true }
  }

  false
}

// Puts a new route's added stops to the first test of room, and all its stops to the second. On
// this floor, the visitor already has that route.
pub fn Forecast.route_obstacle(self, ticket: Ticket, route: Route) -> Obstacle? {
  claim (result is none)
    == (@ends_by_closing(route.added, @added_calls(ticket, route))
      and @ends_by_closing(route.listed, @listed_calls(ticket)))

  @first_misfit(route.added, @added_calls(ticket, route))
    else @first_misfit(route.listed, @listed_calls(ticket))
}

// When the added stops would be called, if they were a new walk-in's and every other stop were in
// line already.
fn Forecast.added_calls(self, ticket: Ticket, route: Route) -> List<Duration> {
  // A call that goes on is for the first kept stop, which its desk already has in hand.
  owed = if @is_being_called(ticket) { route.kept[1..] } else { route.kept[..] }
  var rehearsal = @rehearsal(staffed)
  rehearsal.parties[@party_of(ticket)].stops = @ids(owed)
  @newcomer_calls(rehearsal.with_all_in_line(@now), route.added)
}

// When the listed stops would be called, if the day went as expected.
fn Forecast.listed_calls(self, ticket: Ticket) -> List<Duration> {
  var calls = @rehearsal(staffed).call_times(@now)[@party_of(ticket)]
  if @is_being_called(ticket) { calls.insert(0, @now) }
  calls
}

fn Forecast.is_being_called(self, ticket: Ticket) -> Bool {
  @floor.visitors[ticket].deadline() is not none
}

fn Forecast.party_of(self, ticket: Ticket) -> Size {
  @floor.visitors.position(ticket) else panic("only someone who is inside gets a new route")
}

// `calls` has the time that each stop would be called, as far as the first that nobody would serve.
fn Forecast.first_misfit(self, stops: [Text], calls: [Duration]) -> Obstacle? {
  claim (result is none) == @ends_by_closing(stops, calls)

  closes = @plan.closing_time()
  for at, service in stops {
    call = calls.get(at) else return :unstaffed(service)
    if call + @pace.expected(service) > closes { return :full(service) }
  }

  none
}

// With these call times, every stop is reached, and ends by closing time.
spec fn Forecast.ends_by_closing(self, stops: [Text], calls: [Duration]) -> Bool {
  calls.size >= stops.size
    and every at, service in stops { calls[at] + @pace.expected(service) <= @plan.closing_time() }
}

// If the day goes as expected, this visitor has done all their stops by closing time.
pub spec fn Forecast.visit_ends_by_closing(self, ticket: Ticket) -> Bool {
  @floor.visitors.get(ticket) is some(visitor)
    and @ends_by_closing(visitor.stops_not_begun(), @listed_calls(ticket))
}

// With this walk-in, whoever else finishes after closing would have finished no sooner without
// them.
spec fn Forecast.spares_others(self, day: Rehearsal, stops: [Text]) -> Bool {
  is_nobody_pushed_late(
    day.finish_times(day.call_times(@now)),
    day.finish_times(day.call_times_with_walk_in(@ids(stops), @now)),
    @plan.closing_time(),
  )
}

spec fn is_nobody_pushed_late(before: [Duration?], after: [Duration?], closes: Duration) -> Bool {
  every id, finish in after {
    if finish is some(end) and end > closes { before.get(id) is some(some(was)) and end <= was }
  }
}
