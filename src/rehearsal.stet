// Plays out the rest of the day, supposing that everyone comes when called and that each service
// takes its expected time. It follows the floor's order of calling, but keeps a heap for each line,
// because it runs many times for each real event.
import ./floor { Kind }

// A service's position in `Rehearsal.durations`.
pub type ServiceId = Size

pub data Desk {
  skills: List<ServiceId>,
  busy_until: Duration?,  // None if it's idle, with nobody at it.
  appointments_running: Int,
}

pub data Party {
  kind: Kind,
  stops: List<ServiceId>,
  due: Duration?,  // When they'll join the line for their first stop, or none if they're in it.
  is_marked: Bool = false,
}

pub data Rehearsal {
  durations: List<Duration>,
  max_appointments_running: Int,
  desks: List<Desk>,
  parties: List<Party>,  // In order of arrival, within each kind.
}

// The same work, as if each stop were a walk-in who is in line by `now`. Marks still count.
pub fn Rehearsal.with_all_in_line(self, now: Duration) -> Rehearsal {
  parties = @parties.flat_map(party => {
    party.stops.map(stop => Party {
      kind: :walk_in,
      stops: [stop],
      due: none,
      is_marked: party.is_marked,
    })
  })

  // Nobody is left to join later, so a desk that's done by now is as good as idle.
  desks = @desks.map(desk => {
    if desk.busy_until is some(end) and end <= now {
      Desk { ..desk, busy_until: none }
    } else {
      desk
    }
  })

  Rehearsal { ..self, desks, parties }
}

// The parties of one group that wait for each service, by their positions in `Rehearsal.parties`.
type Lines { by_service: List<Heap<Int>>, waiting: Int = 0 }

fn Lines.new(services: Size) -> Lines {
  Lines { by_service: List.filled_by(services, _ => Heap<Int>()) }
}

fn Lines.join(edit self, service: ServiceId, party: Int) {
  @by_service[service].push(party, (a, b) => a < b)
  @waiting += 1
}

// Removes the earliest party that waits for any of these services. It's inline for speed.
inline fn Lines.take_first(edit self, skills: [ServiceId]) -> Int? {
  if @waiting == 0 { return none }  // The marked groups are mostly empty.
  service = try skills.min_by(skill => @by_service[skill].peek() else Int.max_value())
  party = try @by_service[service].pop((a, b) => a < b)
  @waiting -= 1
  party
}

// Everyone who waits, in the groups that a desk chooses among.
type WaitingRoom {
  marked_appointments: Lines,
  marked_walk_ins: Lines,
  appointments: Lines,
  walk_ins: Lines,
}

fn WaitingRoom.new(services: Size) -> WaitingRoom {
  WaitingRoom {
    marked_appointments: Lines.new(services),
    marked_walk_ins: Lines.new(services),
    appointments: Lines.new(services),
    walk_ins: Lines.new(services),
  }
}

fn WaitingRoom.lines_of(self, party: Party) -> edit Lines {
  match party.kind {
    :appointment => if party.is_marked { @marked_appointments } else { @appointments }
    :walk_in => if party.is_marked { @marked_walk_ins } else { @walk_ins }
  }
}

// Removes the party that a desk with these skills calls next.
fn WaitingRoom.take_next(edit self, skills: [ServiceId], is_under_limit: Bool) -> Int? {
  if is_under_limit {
    @marked_appointments.take_first(skills)
      else @marked_walk_ins.take_first(skills)
      else @appointments.take_first(skills)
      else @walk_ins.take_first(skills)
  } else {
    @marked_walk_ins.take_first(skills)
      else @walk_ins.take_first(skills)
      else @marked_appointments.take_first(skills)
      else @appointments.take_first(skills)
  }
}

// How a desk stands while the rehearsal is played.
type Seat { skills: [ServiceId], free_at: Duration, appointments_running: Int }

// A rehearsal that's under way.
type Run {
  rehearsal: read Rehearsal,
  parties: List<read Party>,  // The rehearsal's own, and then the newcomers.
  seats: List<Seat>,          // One for each desk.
  room: WaitingRoom,
  on_the_way: Heap<(Duration, Int)>,  // When each of the other parties joins their next line.
  calls: List<List<Duration>>,        // Each party's, so far.
}

fn Run.new(rehearsal: Rehearsal, newcomers: [Party], start: Duration) -> Run {
  var parties = List<read Party>()
  for party in rehearsal.parties { parties.push(party) }
  for party in newcomers { parties.push(party) }

  var room = WaitingRoom.new(rehearsal.durations.size), on_the_way = Heap<(Duration, Int)>()
  for id, party in parties {
    service = party.stops.first() else continue
    match party.due {
      none => room.lines_of(party).join(service, id)
      some(due) => on_the_way.push((due, id), (a, b) => a < b)
    }
  }

  seats = rehearsal.desks.map(desk => Seat {
    skills: desk.skills,
    free_at: desk.busy_until else start,
    appointments_running: desk.appointments_running,
  })

  calls = parties.map(_ => List<Duration>())
  Run { rehearsal, parties, seats, room, on_the_way, calls }
}

// Has a free desk call its next party. Returns false if nobody waits for it. It's inline for speed.
inline fn Run.call_next(edit self, desk: Size, now: Duration) -> Bool {
  edit seat = @seats[desk]
  is_under_limit = seat.appointments_running < @rehearsal.max_appointments_running
  id = @room.take_next(seat.skills, is_under_limit) else return false
  party = @parties[id]
  edit calls = @calls[id]
  seat.free_at = now + @rehearsal.durations[party.stops[calls.size]]
  seat.appointments_running = if party.kind is :appointment {
    seat.appointments_running + 1
  } else {
    0
  }

  calls.push(now)
  if calls.size < party.stops.size { @on_the_way.push((seat.free_at, id), (a, b) => a < b) }
  true
}

// Those who are due join their lines, and then the free desks call. Returns when the next round is,
// which is now again if a service takes no time.
inline fn Run.play_round(edit self, now: Duration) -> Duration? {
  while @on_the_way.peek() is some((due, id)) and due <= now {
    party = @parties[id]
    @room.lines_of(party).join(party.stops[@calls[id].size], id)
    @on_the_way.pop((a, b) => a < b)
  }

  var next = @on_the_way.peek()?.0
  for desk in 0..@seats.size {
    if @seats[desk].free_at <= now and not @call_next(desk, now) { continue }
    free_at = @seats[desk].free_at
    next = min(free_at, next else free_at)
  }

  next
}

// For each party, and then each newcomer, when they're called to each stop. A list ends early at a
// stop that no desk handles.
pub fn Rehearsal.call_times(
  self,
  start: Duration,
  newcomers: [Party] = [],
) -> List<List<Duration>> {
  var run = Run.new(self, newcomers, start)

  // The first round is the floor's own, in which idle desks call those who are in line. It leaves
  // out a party that's only due by now, and a desk that's only expected to be done by now.
  for id, desk in @desks {
    if desk.busy_until is none { _ = run.call_next(id, start) }
  }

  var now = start
  loop { now = run.play_round(now) else return run.calls }
}

// The same, if a walk-in gets in line at the start. Their calls come last.
pub fn Rehearsal.call_times_with_walk_in(
  self,
  stops: [ServiceId],
  start: Duration,
) -> List<List<Duration>> {
  @call_times(start, [Party { kind: :walk_in, stops: copy stops, due: none }])
}

// When each party is done, if they're called at these times. One who is left at a stop that no desk
// handles never is, and one who has no stop left is done with the service in hand when they're due.
pub fn Rehearsal.finish_times(self, calls: [List<Duration>]) -> List<Duration?> {
  List.filled_by(@parties.size, id => {
    party = @parties[id]
    last_stop = party.stops.last() else return party.due
    calls[id].get(party.stops.size - 1).map(call => call + @durations[last_stop])
  })
}

// What comes of letting a walk-in in: when they're called, and when each other party is done.
pub data Outcome { newcomer_calls: List<Duration>, others_finish: List<Duration?> }

pub fn Rehearsal.outcome_of_admitting(self, stops: [ServiceId], now: Duration) -> Outcome {
  calls = @call_times_with_walk_in(stops, now)
  Outcome { newcomer_calls: calls[calls.size - 1], others_finish: @finish_times(calls) }
}
