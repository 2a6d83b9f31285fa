// Plays out the rest of the day, supposing that everyone comes when called and that each service
// takes its expected time. It follows the floor's order of calling, but keeps a heap for each line,
// because it runs many times for each real event.
import ./floor { Kind }

// A service's position in `Rehearsal.durations`.
pub type ServiceId = Size

pub data Desk {
  skills: List<ServiceId>,
  free_at: Duration,
  appointments_running: Int,
  is_idle: Bool = false,  // Nobody is at it as the rehearsal starts.
}

// Someone who will join the line for their first stop at `ready`.
pub data Party {
  kind: Kind,
  stops: List<ServiceId>,
  ready: Duration,
  is_marked: Bool = false,
  is_in_line: Bool = false,  // They're here and waiting as the rehearsal starts, and not just due.
}

pub data Rehearsal {
  durations: List<Duration>,
  max_appointments_running: Int,
  desks: List<Desk>,
  parties: List<Party>,  // In order of arrival, within each kind.
}

// The same day, with a walk-in who comes in now as its last party.
pub fn Rehearsal.with_newcomer(take self, stops: [ServiceId], now: Duration) -> Rehearsal {
  @parties.push(Party { kind: :walk_in, stops: copy stops, ready: now, is_in_line: true })
  self
}

// The same work, as if each stop were a walk-in who is in line by `now`. Marks still count.
pub fn Rehearsal.with_all_in_line(self, now: Duration) -> Rehearsal {
  parties = @parties.flat_map(party => {
    party.stops.map(stop => Party {
      kind: :walk_in,
      stops: [stop],
      ready: now,
      is_marked: party.is_marked,
      is_in_line: true,
    })
  })

  desks = @desks.map(desk => Desk { ..desk, is_idle: desk.free_at <= now })
  Rehearsal { ..self, desks, parties }
}

// The parties of one group that wait for each service, by their positions in `Rehearsal.parties`.
type Lines { by_service: List<Heap<Int>>, waiting: Int = 0 }

fn Lines.new(services: Size) -> Lines {
  Lines { by_service: List.filled_by(services, _ => Heap<Int>()) }
}

fn Lines.join(edit self, service: ServiceId, party: Int) {
  @by_service[service].push(party, (a, b) => a < b)
  @waiting += 1
}

// Removes the earliest party that waits for any of these services. It's inline for speed.
inline fn Lines.take_first(edit self, skills: [ServiceId]) -> Int? {
  if @waiting == 0 { return none }  // The marked groups are mostly empty.
  service = try skills.min_by(skill => @by_service[skill].peek() else Int.max_value())
  party = try @by_service[service].pop((a, b) => a < b)
  @waiting -= 1
  party
}

// Everyone who waits, in the groups that a desk chooses among.
type WaitingRoom {
  marked_appointments: Lines,
  marked_walk_ins: Lines,
  appointments: Lines,
  walk_ins: Lines,
}

fn WaitingRoom.new(services: Size) -> WaitingRoom {
  WaitingRoom {
    marked_appointments: Lines.new(services),
    marked_walk_ins: Lines.new(services),
    appointments: Lines.new(services),
    walk_ins: Lines.new(services),
  }
}

fn WaitingRoom.lines_of(self, party: Party) -> edit Lines {
  match party.kind {
    :appointment => if party.is_marked { @marked_appointments } else { @appointments }
    :walk_in => if party.is_marked { @marked_walk_ins } else { @walk_ins }
  }
}

// Removes the party that a desk with these skills calls next.
fn WaitingRoom.take_next(edit self, skills: [ServiceId], is_under_limit: Bool) -> Int? {
  if is_under_limit {
    @marked_appointments.take_first(skills)
      else @marked_walk_ins.take_first(skills)
      else @appointments.take_first(skills)
      else @walk_ins.take_first(skills)
  } else {
    @marked_walk_ins.take_first(skills)
      else @walk_ins.take_first(skills)
      else @marked_appointments.take_first(skills)
      else @appointments.take_first(skills)
  }
}

// For each party, when they're called to each stop. A list ends early at a stop that no desk
// handles.
pub fn Rehearsal.call_times(self, start: Duration) -> List<List<Duration>> {
  var calls = @parties.map(_ => List<Duration>()), desks = copy @desks
  var room = WaitingRoom.new(@durations.size)
  var on_the_way = Heap<(Duration, Int)>()
  for id, party in @parties {
    service = party.stops.first() else continue
    if party.is_in_line {
      room.lines_of(party).join(service, id)
    } else {
      on_the_way.push((party.ready, id), (a, b) => a < b)
    }
  }

  // The first round is the floor's own: idle desks call those in line, before anyone else joins.
  var now = start, is_first_round = true
  loop {
    while not is_first_round and on_the_way.peek() is some((ready, id)) and ready <= now {
      room.lines_of(@parties[id]).join(@parties[id].stops[calls[id].size], id)
      on_the_way.pop((a, b) => a < b)
    }

    var is_any_free_again = false
    for edit desk in desks {
      if desk.free_at > now or (is_first_round and not desk.is_idle) { continue }
      is_under_limit = desk.appointments_running < @max_appointments_running
      id = room.take_next(desk.skills, is_under_limit) else continue
      party = @parties[id]
      desk.appointments_running = if party.kind is :appointment {
        desk.appointments_running + 1
      } else {
        0
      }

      desk.free_at = now + @durations[party.stops[calls[id].size]]
      if desk.free_at == now { is_any_free_again = true }  // A service may take no time.
      calls[id].push(now)
      if calls[id].size < party.stops.size { on_the_way.push((desk.free_at, id), (a, b) => a < b) }
    }

    if is_first_round or is_any_free_again {
      is_first_round = false
      continue
    }

    var next = on_the_way.peek()?.0
    for desk in desks {
      if desk.free_at > now { next = min(desk.free_at, next else desk.free_at) }
    }

    now = next else return calls
  }
}

// When each party is done, if they're called at these times. One who is left at a stop that no desk
// handles never is.
pub fn Rehearsal.finish_times(self, calls: [List<Duration>]) -> List<Duration?> {
  List.filled_by(@parties.size, id => {
    party = @parties[id]
    last_stop = party.stops.last() else return party.ready
    calls[id].get(party.stops.size - 1).map(call => call + @durations[last_stop])
  })
}

// What comes of letting a walk-in in: when they're called, and when each other party is done.
pub data Outcome { newcomer_calls: List<Duration>, others_finish: List<Duration?> }

pub fn Rehearsal.outcome_of_admitting(self, stops: [ServiceId], now: Duration) -> Outcome {
  calls = @with_newcomer(stops, now).call_times(now)
  Outcome { newcomer_calls: calls[calls.size - 1], others_finish: @finish_times(calls) }
}
