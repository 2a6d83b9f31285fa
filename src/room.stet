// Decides whether there's room before closing for a walk-in, or for a stop that's added to a visit.
part of forecast

// What keeps a service from taking another walk-in, or an added stop, today.
pub type Obstacle = full(service: Text) | unstaffed(service: Text)

// With these call times, every stop is reached, and ends by closing time.
spec fn Forecast.ends_by_closing(self, stops: [Text], calls: [Duration]) -> Bool {
  calls.size >= stops.size
    and every at, service in stops { calls[at] + @pace.expected(service) <= @plan.closing_time() }
}

// With this walk-in, whoever else finishes after closing would have finished no sooner without
// them.
spec fn Forecast.spares_others(self, day: Rehearsal, stops: [Text]) -> Bool {
  is_nobody_pushed_late(
    day.finish_times(day.call_times(@now)),
    day.finish_times(@with_newcomer(day, stops).call_times(@now)),
    @plan.closing_time(),
  )
}

spec fn is_nobody_pushed_late(before: [Duration?], after: [Duration?], closes: Duration) -> Bool {
  every id, finish in after {
    if finish is some(end) and end > closes { before.get(id) is some(some(was)) and end <= was }
  }
}

// Finds a new walk-in's stop that there's no room for. Clerks on a break count as working.
pub fn Forecast.obstacle(self, stops: [Text]) -> Obstacle? {
  spec day = @rehearsal([:open, :paused])
  claim (result is none)
    == (@ends_by_closing(stops, @newcomer_calls(day, stops))
      and @ends_by_closing(stops, @newcomer_calls(day.with_all_in_line(@now), stops))
      and @spares_others(day, stops))

  // The visit has to fit both ways. With everyone's stops in line already, the newcomer can't be
  // let in for a gap between them, which a slip of a minute would close. But that does some work
  // sooner than it can be done, and so misses an appointment that will hold up the newcomer's later
  // stop.
  as_expected = @rehearsal([:open, :paused])
  if @obstacle_in(as_expected.with_all_in_line(@now), stops) is some(obstacle) { return obstacle }
  calls = @with_newcomer(as_expected, stops).call_times(@now)
  @obstacle_at(stops, calls[calls.size - 1]) else @obstacle_for_others(as_expected, stops, calls)
}

// If a walk-in's visit, which leads to these calls, would push anyone else past closing or further
// past it, finds the first stop at which the visit so far does.
fn Forecast.obstacle_for_others(
  self,
  day: Rehearsal,
  stops: [Text],
  calls: [List<Duration>],
) -> Obstacle? {
  closes = @plan.closing_time()
  finishes = day.finish_times(calls)
  if not finishes.any(finish => finish is some(end) and end > closes) { return none }

  // A part of the visit may do harm that the whole doesn't, so the whole is judged first.
  without = day.finish_times(day.call_times(@now))
  if not pushes_anyone_late(without, finishes, closes) { return none }
  var so_far = @with_newcomer(day, [])
  for at, service in @ids(stops[..stops.size - 1]) {
    so_far.parties[day.parties.size].stops.push(service)
    if pushes_anyone_late(without, day.finish_times(so_far.call_times(@now)), closes) {
      return :full(stops[at])
    }
  }

  :full(stops[stops.size - 1])
}

fn pushes_anyone_late(before: [Duration?], after: [Duration?], closes: Duration) -> Bool {
  claim result == not is_nobody_pushed_late(before, after, closes)

  for id, finish in after {
    end = finish else continue
    if end > closes and not (before[id] is some(was) and end <= was) { return true }
  }

  false
}

fn Forecast.obstacle_in(self, take rehearsal: Rehearsal, stops: [Text]) -> Obstacle? {
  @obstacle_at(stops, @newcomer_calls(rehearsal, stops))
}

// If the day goes as expected, this visitor has done all their stops by closing time.
pub spec fn Forecast.visit_ends_by_closing(self, ticket: Ticket) -> Bool {
  @floor.visitors.get(ticket) is some(visitor)
    and @ends_by_closing(visitor.stops_not_begun(), @listed_calls(ticket))
}

// Finds a stop of a new route that there's no room for. On this floor, the visitor already has it.
pub fn Forecast.route_obstacle(self, ticket: Ticket, route: Route) -> Obstacle? {
  claim (result is none)
    == (@ends_by_closing(route.added, @added_calls(ticket, route))
      and @ends_by_closing(route.listed, @listed_calls(ticket)))

  @obstacle_at(route.added, @added_calls(ticket, route))
    else @obstacle_at(route.listed, @listed_calls(ticket))
}

// When the added stops would be called, if they were a new walk-in's and every other stop were in
// line already.
fn Forecast.added_calls(self, ticket: Ticket, route: Route) -> List<Duration> {
  // A call that goes on is for the first kept stop, which its desk already has in hand.
  owed = if @is_being_called(ticket) { route.kept[1..] } else { route.kept[..] }
  var rehearsal = @rehearsal([:open, :paused])
  rehearsal.parties[@party_of(ticket)].stops = @ids(owed)
  @newcomer_calls(rehearsal.with_all_in_line(@now), route.added)
}

// When the listed stops would be called, if the day went as expected.
fn Forecast.listed_calls(self, ticket: Ticket) -> List<Duration> {
  var calls = @rehearsal([:open, :paused]).call_times(@now)[@party_of(ticket)]
  if @is_being_called(ticket) { calls.insert(0, @now) }
  calls
}

fn Forecast.is_being_called(self, ticket: Ticket) -> Bool {
  @floor.visitors[ticket].deadline() is not none
}

fn Forecast.party_of(self, ticket: Ticket) -> Size {
  @floor.visitors.position(ticket) else panic("only someone who is inside gets a new route")
}

fn Forecast.obstacle_at(self, stops: [Text], calls: [Duration]) -> Obstacle? {
  ends = List.filled_by(calls.size, at => calls[at] + @pace.expected(stops[at]))
  first_obstacle(stops, ends, @plan.closing_time())
}

// `ends` has the time that each stop would end, as far as the first that nobody would serve.
fn first_obstacle(stops: [Text], ends: [Duration], closes: Duration) -> Obstacle? {
  claim (result is none)
    == (ends.size >= stops.size and every at in 0..stops.size { ends[at] <= closes })

  for at, service in stops {
    end = ends.get(at) else return :unstaffed(service)
    if end > closes { return :full(service) }
  }

  none
}
