// Who is in the hall, where each of them is, and whom a counter calls next. Times are counted from
// midnight.
import bytes { Bytes }
import ./rejection { Rejection }

pub type Ticket = Int

// A counter's position in `Floor.counters`.
pub type CounterId = Size

pub type Kind = appointment | walk_in

// The services that a visitor needs, in order.
pub type Stops = List<Text> where it.size > 0, "needs at least one stop"

// A visitor has one place, so they can't be at two counters.
pub type Place =
  | waiting
  | called(counter: CounterId, until: Duration)
  | recalled(counter: CounterId, until: Duration)
  | served(counter: CounterId, since: Duration)

pub data Visitor {
  ticket: Ticket,
  name: Text,
  kind: Kind,
  arrived: Duration,
  stops: Stops,  // Only those that aren't done.
  place: Place = :waiting,
  is_marked: Bool = false,  // By the front desk, to go first.
}

pub fn Visitor.next_stop(self) -> Str { @stops[0] }

// A stop begins when the visitor reaches the counter, and not when they're called.
pub fn Visitor.stops_not_begun(self) -> [Text] {
  if @place is :served(_, _) { @stops[1..] } else { @stops[..] }
}

pub fn Visitor.counter(self) -> CounterId? {
  match @place {
    :waiting => none
    :called(counter, _) | :recalled(counter, _) | :served(counter, _) => counter
  }
}

// When the counter that's calling this visitor will stop waiting for them.
pub fn Visitor.deadline(self) -> Duration? {
  match @place {
    :waiting | :served(_, _) => none
    :called(_, until) | :recalled(_, until) => until
  }
}

// A paused counter's clerk is on a break, and a closed one has no clerk.
pub type Duty = open | paused | closed

pub data Counter {
  name: Text,
  skills: List<Text>,
  duty: Duty = :closed,
  appointments_running: Int = 0,  // How many it has called since its last walk-in.
  run_before_call: Int = 0,       // What that was before its last call.

  // When that was, or none if it has made no call since the worker started. The default is part of
  // the saved format, and so can't change. `Day.new` gives none instead.
  last_call: Duration? = 0s,
}

pub type Floor {
  pub readonly max_appointments_running: Int,
  pub readonly call_wait: Duration,
  pub readonly counters: List<Counter>,
  pub readonly visitors: Map<Ticket, Visitor> = Map(),  // In order of arrival.
  pub readonly last_ticket: Ticket = 0,
}
  claim every ticket, visitor in @visitors { visitor.ticket == ticket and ticket <= @last_ticket }

  // A visitor is only ever at a counter that handles their next step.
  claim every _, visitor in @visitors {
    if visitor.counter() is some(id) {
      id < @counters.size and @counters[id].skills.has(visitor.stops[0])
    }
  }

  // Nobody holds two tickets, and no counter has two visitors.
  // allow(slow-guard): it's tested once at a restart, on no more people than a day can serve.
  claim every ticket, one in @visitors {
    every other_ticket, other in @visitors {
      if ticket != other_ticket {
        one.name != other.name and (one.counter() is none or one.counter() != other.counter())
      }
    }
  }

  // The settings, and what each counter handles, last all day.
  claim every method { same_setup(old self, self) }

  // A ticket keeps its holder, its kind and its arrival time for as long as it's in the hall.
  claim every method {
    every ticket, was in (old self).visitors {
      if @visitors.get(ticket) is some(now) {
        now.arrived == was.arrived and now.name == was.name and now.kind == was.kind
      }
    }
  }

  // Only `mark` changes a mark, and it takes none away.
  claim every method except [mark] {
    every ticket, was in (old self).visitors {
      if @visitors.get(ticket) is some(now) { now.is_marked == was.is_marked }
    }
  }

  // Only finishing a stop, or a new route, changes what a visitor has left to do.
  claim every method except [end_service, reroute] {
    every ticket, was in (old self).visitors {
      if @visitors.get(ticket) is some(now) { now.stops == was.stops }
    }
  }

  // A ticket only ends at its last stop, at a missed recall, or when it's given up.
  claim every method except [end_service, expire_call, remove] {
    every ticket, _ in (old self).visitors { @visitors.has(ticket) }
  }

  // Only `call_next` brings a visitor to a counter, so its claims cover every call.
  claim every method except [call_next] {
    every ticket, visitor in @visitors {
      visitor.counter() is none
        or ((old self).visitors.get(ticket) is some(was) and was.counter() == visitor.counter())
    }
  }

  // A counter's run of appointments only changes when it makes a call, or withdraws one.
  claim every method except [call_next, set_duty, reroute, withdraw_call] {
    @counters.size == (old self).counters.size and every id, counter in @counters {
      counter.appointments_running == (old self).counters[id].appointments_running
        and counter.run_before_call == (old self).counters[id].run_before_call
    }
  }

pub Floor is Bytes

spec fn same_setup(before: Floor, after: Floor) -> Bool {
  after.max_appointments_running == before.max_appointments_running
    and after.call_wait == before.call_wait
    and after.counters.size == before.counters.size
    and every id, counter in after.counters {
      counter.name == before.counters[id].name and counter.skills == before.counters[id].skills
    }
}

pub fn Floor.new(
  take counters: List<Counter>,
  max_appointments_running: Int,
  call_wait: Duration,
) -> Floor {
  Floor { max_appointments_running, call_wait, counters }
}

pub spec fn Floor.is_inside(self, name: Str) -> Bool {
  any _, visitor in @visitors { visitor.name == name }
}

pub fn Floor.ticket_of(self, name: Str) -> Ticket? {
  claim (result is not none) == @is_inside(name)

  for ticket, visitor in @visitors {
    if visitor.name == name { return ticket }
  }

  none
}

pub fn Floor.ticket_at(self, id: CounterId) -> Ticket? {
  for ticket, visitor in @visitors {
    if visitor.counter() == id { return ticket }
  }

  none
}

// Says that no visitor but this one has come, gone or changed.
spec fn only_changes(ticket: Ticket, before: Floor, after: Floor) -> Bool {
  every other: Ticket {
    other == ticket or after.visitors.get(other) == before.visitors.get(other)
  }
}

pub fn Floor.admit(edit self, name: Str, kind: Kind, take stops: Stops, now: Duration) -> Ticket {
  proved require not @is_inside(name)
  claim result > old @last_ticket and only_changes(result, old self, self)
  claim @visitors.get(result)
    == Visitor { ticket: result, name, kind, arrived: now, stops: old stops }

  @last_ticket += 1
  @visitors[@last_ticket] = Visitor { ticket: @last_ticket, name, kind, arrived: now, stops }
  @last_ticket
}

// Puts a visitor at the front of the line at each of their stops.
pub fn Floor.mark(edit self, ticket: Ticket) {
  claim succeeds == (old @visitors).has(ticket)
  claim if fails { identical(self, old self) }
  claim only_changes(ticket, old self, self) and @counters == old @counters
  claim if (old @visitors).get(ticket) is some(was) {
    @visitors.get(ticket) == Visitor { ..was, is_marked: true }
  }

  edit visitor = @visitors.get(ticket) else fail Rejection.unknown_ticket
  visitor.is_marked = true
}

// A clerk who steps away finishes with whomever they're serving. But someone who has only been
// called goes back to their place in line, and their ticket is returned.
pub fn Floor.set_duty(edit self, id: CounterId, duty: Duty) -> Ticket? {
  require id < @counters.size
  spec counter = (old @counters)[id]
  claim @counters[id] == Counter {
    ..counter,
    duty,
    appointments_running: if duty is not :open and (old self).is_calling_walk_in(id) {
      counter.run_before_call
    } else {
      counter.appointments_running
    },
  }

  claim every other in 0..@counters.size {
    other == id or @counters[other] == (old @counters)[other]
  }

  claim every ticket, was in old @visitors {
    (result == ticket) == (duty is not :open and was.counter() == id and was.deadline() is not none)
  }

  claim match result {
    none => @visitors == old @visitors
    some(ticket) => (old @visitors).get(ticket) is some(was)
      and @visitors.get(ticket) == Visitor { ..was, place: :waiting }
      and only_changes(ticket, old self, self)
  }

  @counters[id].duty = duty
  if duty is :open { return none }
  ticket = try @ticket_at(id)
  if @visitors[ticket].place is :served(_, _) { return none }
  @withdraw_call(id, ticket)
  ticket
}

// A walk-in hasn't had a turn, so the counter's run of appointments goes on.
fn Floor.withdraw_call(edit self, id: CounterId, ticket: Ticket) {
  @visitors[ticket].place = :waiting
  if @visitors[ticket].kind is :walk_in {
    @counters[id].appointments_running = @counters[id].run_before_call
  }
}

pub spec fn Floor.is_calling_walk_in(self, id: CounterId) -> Bool {
  any _, visitor in @visitors {
    visitor.kind is :walk_in and visitor.place is :called(at, _) | :recalled(at, _) and at == id
  }
}

pub spec fn is_eligible(visitor: Visitor, counter: Counter) -> Bool {
  visitor.place is :waiting and counter.skills.has(visitor.stops[0])
}

pub spec fn Floor.has_eligible(self, id: CounterId, kind: Kind) -> Bool {
  any _, visitor in @visitors { visitor.kind == kind and is_eligible(visitor, @counters[id]) }
}

pub spec fn Floor.is_free(self, id: CounterId) -> Bool {
  @counters[id].duty is :open and every _, visitor in @visitors { visitor.counter() != id }
}

// Within a kind, a marked visitor is ahead of an unmarked one, and otherwise whoever came first is.
pub spec fn is_not_behind(one: Visitor, other: Visitor) -> Bool {
  (one.is_marked and not other.is_marked)
    or (one.is_marked == other.is_marked
      and one.arrived <= other.arrived
      and (one.arrived < other.arrived or one.ticket <= other.ticket))
}

// Between the kinds, it's a walk-in's turn at the limit, or if only the walk-in is marked.
pub spec fn is_walk_ins_turn(walk_in: Visitor, appointment: Visitor, run: Int, limit: Int) -> Bool {
  run >= limit or (walk_in.is_marked and not appointment.is_marked)
}

// A counter with this run of appointments may call `one` while `other` waits for it.
pub spec fn may_go_first(one: Visitor, other: Visitor, run: Int, limit: Int) -> Bool {
  if one.kind == other.kind { return is_not_behind(one, other) }
  if one.kind is :walk_in { return is_walk_ins_turn(one, other, run, limit) }
  not is_walk_ins_turn(other, one, run, limit)
}

// The order within a kind. Tickets break ties between visitors who came in at the same instant.
fn Visitor.goes_before(self, other: Visitor) -> Bool {
  if @is_marked != other.is_marked { return @is_marked }
  @arrived < other.arrived or (@arrived == other.arrived and @ticket < other.ticket)
}

// Of the visitors of one kind who wait for this counter's services, finds the one who goes first.
fn Floor.first_in_line(self, id: CounterId, kind: Kind) -> Ticket? {
  require id < @counters.size
  claim (result is not none) == @has_eligible(id, kind)
  claim if result is some(ticket) {
    @visitors.get(ticket) is some(found)
      and found.kind == kind
      and is_eligible(found, @counters[id])
      and every _, other in @visitors {
        if other.kind == kind and is_eligible(other, @counters[id]) { is_not_behind(found, other) }
      }
  }

  var first: Ticket? = none
  for ticket, visitor in @visitors {
    invariant if first is some(ahead) {
      @visitors.get(ahead) is some(found)
        and found.kind == kind
        and is_eligible(found, @counters[id])
    }

    invariant every seen, other in @visitors {
      if not _rest.has(seen) and other.kind == kind and is_eligible(other, @counters[id]) {
        first is some(ahead) and is_not_behind(@visitors[ahead], other)
      }
    }

    if visitor.place is not :waiting or visitor.kind != kind { continue }
    if not @counters[id].skills.has(visitor.next_stop()) { continue }
    if first is some(ahead) and not visitor.goes_before(@visitors[ahead]) { continue }
    first = ticket
  }

  first
}

fn Floor.choose(self, id: CounterId) -> Ticket? {
  require id < @counters.size

  walk_in = @first_in_line(id, :walk_in) else return @first_in_line(id, :appointment)

  // Not even a marked appointment takes a counter past its limit while a walk-in waits.
  if @counters[id].appointments_running >= @max_appointments_running { return walk_in }

  appointment = @first_in_line(id, :appointment) else return walk_in
  if @visitors[walk_in].is_marked and not @visitors[appointment].is_marked { return walk_in }
  appointment
}

// Has the counter call its next visitor, if it's free and has one.
pub fn Floor.call_next(edit self, id: CounterId, now: Duration) -> Ticket? {
  require id < @counters.size
  spec before = old self
  spec running = before.counters[id].appointments_running
  spec is_walk_in_waiting = before.has_eligible(id, :walk_in)
  spec is_appointment_waiting = before.has_eligible(id, :appointment)

  // A free counter calls whenever someone waits for it, and no other counter does.
  claim (result is not none)
    == (before.is_free(id) and (is_walk_in_waiting or is_appointment_waiting))
  claim if result is none { identical(self, before) }

  claim if result is some(ticket) {
    before.visitors.get(ticket) is some(chosen)
      and is_eligible(chosen, before.counters[id])
      and @visitors.get(ticket) == Visitor { ..chosen, place: :called(id, now + @call_wait) }
      and only_changes(ticket, before, self)
  }

  // Whoever is marked, it never passes the limit while a walk-in waits.
  claim if result is some(ticket) and is_walk_in_waiting and running >= @max_appointments_running {
    @visitors[ticket].kind is :walk_in
  }

  claim if result is some(ticket) {
    @counters[id].run_before_call == running
      and @counters[id].appointments_running
        == if @visitors[ticket].kind is :appointment { running + 1 } else { 0 }
  }

  claim every other in 0..@counters.size {
    other == id or @counters[other] == before.counters[other]
  }

  // Nobody who waits for it is passed over out of turn.
  claim if result is some(ticket) {
    every _, other in before.visitors {
      if is_eligible(other, before.counters[id]) {
        may_go_first(@visitors[ticket], other, running, @max_appointments_running)
      }
    }
  }

  if @counters[id].duty is not :open or @ticket_at(id) is not none { return none }
  ticket = try @choose(id)
  @counters[id].run_before_call = @counters[id].appointments_running
  @counters[id].appointments_running = match @visitors[ticket].kind {
    :appointment => @counters[id].appointments_running + 1
    :walk_in => 0
  }

  @counters[id].last_call = now
  @visitors[ticket].place = :called(id, now + @call_wait)
  ticket
}

// The visitor has come to the counter that called them.
pub fn Floor.begin_service(edit self, id: CounterId, ticket: Ticket, now: Duration) {
  claim if fails { identical(self, old self) }
  claim only_changes(ticket, old self, self)
  claim if succeeds {
    (old @visitors).get(ticket) is some(was)
      and @visitors.get(ticket) == Visitor { ..was, place: :served(id, now) }
  }

  edit visitor = @visitors.get(ticket) else fail Rejection.unknown_ticket
  if visitor.counter() != id or visitor.place is :served(_, _) { fail Rejection.not_called_here }
  visitor.place = :served(id, now)
}

// Fails unless this visitor is being served at this counter.
fn Floor.check_served(self, id: CounterId, ticket: Ticket) {
  visitor = @visitors.get(ticket) else fail Rejection.unknown_ticket
  :served(counter, _) = visitor.place else fail Rejection.not_served_here
  if counter != id { fail Rejection.not_served_here }
}

// The time runs from the call, since the counter can do nothing else while the visitor walks up.
// One that spans a restart has no time.
pub data Finished { service: Text, took: Duration? }

// Ends a stop. The visitor then waits for their next one, or leaves if it was their last.
pub fn Floor.end_service(edit self, id: CounterId, ticket: Ticket, now: Duration) -> Finished {
  claim succeeds == ((old @visitors).get(ticket)?.place is some(:served(at, _)) and at == id)
  claim if fails { identical(self, old self) }
  claim only_changes(ticket, old self, self)
  claim if succeeds and (old @visitors).get(ticket) is some(was) {
    match @visitors.get(ticket) {
      none => was.stops.size == 1
      some(moved) => moved.stops == was.stops[1..] and moved.place is :waiting
    }
  }

  @check_served(id, ticket)
  visitor = @visitors[ticket]
  took = @counters[id].last_call.map(called => now - called)
  finished = Finished { service: visitor.next_stop(), took }
  if visitor.stops.size == 1 {
    @remove(ticket)
  } else {
    @visitors[ticket] = Visitor { ..visitor, stops: copy visitor.stops[1..], place: :waiting }
  }

  finished
}

// Ends a service that the clerk can't finish. The visitor waits again, as if it had never begun.
pub fn Floor.break_off_service(edit self, id: CounterId, ticket: Ticket) {
  claim succeeds == ((old @visitors).get(ticket)?.place is some(:served(at, _)) and at == id)
  claim only_changes(ticket, old self, self) and @counters == old @counters
  claim if succeeds {
    (old @visitors).get(ticket) is some(was)
      and @visitors.get(ticket) == Visitor { ..was, place: :waiting }
  }

  @check_served(id, ticket)
  @visitors[ticket].place = :waiting
}

// Replaces the stops that a visitor hasn't begun. A call for a stop that's no longer their first is
// withdrawn, and its counter is returned.
pub fn Floor.reroute(edit self, ticket: Ticket, listed: [Text]) -> CounterId? {
  spec before = old self
  claim succeeds
    == (before.visitors.get(ticket) is some(was)
      and (was.place is :served(_, _) or listed.size > 0))
  claim only_changes(ticket, before, self)
  claim if succeeds and before.visitors.get(ticket) is some(was) {
    @visitors.get(ticket) is some(moved)
      and moved.stops_not_begun() == listed
      and if was.place is :served(_, _) {
        moved.stops == was.stops[..1] + listed and moved.place == was.place and result is none
      } else if listed[0] == was.stops[0] {
        moved.place == was.place and result is none
      } else {
        moved.place is :waiting and result == was.counter()
      }
  }

  claim if succeeds {
    every id, counter in before.counters {
      @counters[id]
        == if result == id and before.is_calling_walk_in(id) {
          Counter { ..counter, appointments_running: counter.run_before_call }
        } else {
          counter
        }
    }
  }

  visitor = @visitors.get(ticket) else fail Rejection.unknown_ticket
  if visitor.place is :served(_, _) {
    @visitors[ticket].stops = visitor.stops[..1] + listed
    return none
  }

  first = listed.first() else fail Rejection.no_stops
  withdrawn = if first == visitor.next_stop() { none } else { visitor.counter() }
  if withdrawn is some(id) { @withdraw_call(id, ticket) }
  @visitors[ticket].stops = copy listed
  withdrawn
}

pub type Miss = first | second

// Acts on a call that has run out. The first miss brings a recall, and the second ends the ticket.
pub fn Floor.expire_call(edit self, ticket: Ticket, now: Duration) -> Miss? {
  spec place = (old @visitors).get(ticket)?.place
  claim (result == :first) == (place is some(:called(_, until)) and until <= now)
  claim (result == :second) == (place is some(:recalled(_, until)) and until <= now)
  claim only_changes(ticket, old self, self)
  claim match result {
    none => identical(self, old self)
    some(:first) => place is some(:called(id, _))
      and @visitors.get(ticket)
        == Visitor { ..(old @visitors)[ticket], place: :recalled(id, now + @call_wait) }
    some(:second) => not @visitors.has(ticket)
  }

  match (try @visitors.get(ticket)).place {
    :called(id, until) if until <= now => {
      // The wait starts now and not at `until`, so a late recall isn't a short one.
      @visitors[ticket].place = :recalled(id, now + @call_wait)
      :first
    }
    :recalled(_, until) if until <= now => {
      remove_in_order(edit @visitors, ticket)
      :second
    }
    else => none
  }
}

// Gives a visitor who is being called a whole wait from now.
pub fn Floor.restart_wait(edit self, ticket: Ticket, now: Duration) {
  claim only_changes(ticket, old self, self)
  claim @visitors.get(ticket)?.place == match (old @visitors).get(ticket)?.place {
    some(:called(id, _)) => some(Place.called(id, now + @call_wait))
    some(:recalled(id, _)) => some(Place.recalled(id, now + @call_wait))
    other => other
  }

  edit visitor = @visitors.get(ticket) else return
  match visitor.place {
    :called(id, _) => visitor.place = :called(id, now + @call_wait)
    :recalled(id, _) => visitor.place = :recalled(id, now + @call_wait)
    :waiting | :served(_, _) => {}
  }
}

// A service that spans a restart can't be timed. The worker may have been down for long, and the
// clock may not show it.
pub fn Floor.forget_call_times(edit self) {
  claim identical(self, Floor { ..old self, counters: @counters })
  claim every id, was in old @counters { @counters.get(id) == Counter { ..was, last_call: none } }

  for edit counter in @counters { counter.last_call = none }
}

pub fn Floor.next_deadline(self) -> Duration? {
  @visitors.filter_map((_, visitor) => visitor.deadline()).min()
}

pub fn Floor.remove(edit self, ticket: Ticket) {
  claim succeeds == (old @visitors).has(ticket)
  claim not @visitors.has(ticket) and only_changes(ticket, old self, self)

  if not @visitors.has(ticket) { fail Rejection.unknown_ticket }
  remove_in_order(edit @visitors, ticket)
}

// Unlike swap_remove, this leaves the others in order of arrival.
fn remove_in_order(edit visitors: Map<Ticket, Visitor>, ticket: Ticket) {
  visitors.retain((other, _) => other != ticket)
}
