// The rules in NOTES.md, as terms for the claims on a day. Most compare the hall before a command,
// or the passing of time, with the hall after it.
import time { TimeOfDay }
import ./commands { Command }
import ./day { Day }
import ./floor { CounterId, Floor, Kind, Ticket, Visitor, is_eligible, may_go_first }
import ./notices { Notice }
import ./pace { Pace }
import ./plan { Name, Plan }
import ./route { adds_a_stop }

// A ticket keeps its holder, its kind, its arrival time and any mark, and its number isn't used
// again.
pub spec fn keeps_holders(before: Floor, after: Floor) -> Bool {
  after.last_ticket >= before.last_ticket and every ticket, visitor in after.visitors {
    match before.visitors.get(ticket) {
      none => ticket > before.last_ticket
      some(was) => visitor.name == was.name
        and visitor.kind == was.kind
        and visitor.arrived == was.arrived
        and (visitor.is_marked or not was.is_marked)
    }
  }
}

pub spec fn is_same_day(before: Day, after: Day) -> Bool {
  identical(after.plan, before.plan) and keeps_holders(before.floor, after.floor)
}

pub spec fn admits_nobody(before: Floor, after: Floor) -> Bool {
  after.last_ticket == before.last_ticket
    and every ticket, _ in after.visitors { before.visitors.has(ticket) }
}

// Nobody has moved or been marked, though a call may have a new deadline.
pub spec fn moves_nobody(before: Floor, after: Floor) -> Bool {
  every ticket, was in before.visitors {
    after.visitors.get(ticket) is some(visitor)
      and visitor.stops == was.stops
      and visitor.is_marked == was.is_marked
      and visitor.counter() == was.counter()
      and match was.place {
        :called(_, _) => visitor.place is :called(_, _)
        :recalled(_, _) => visitor.place is :recalled(_, _)
        :waiting | :served(_, _) => visitor.place == was.place
      }
  }
}

// Everyone still has their ticket and their stops, and any call or service that they had.
pub spec fn takes_nothing_away(before: Floor, after: Floor) -> Bool {
  every ticket, was in before.visitors {
    after.visitors.get(ticket) is some(visitor)
      and visitor.stops == was.stops
      and (was.place is :waiting or visitor.place == was.place)
  }
}

// This is the visitor who was expected, except that one who would wait may have just been called.
pub spec fn stands_as(floor: Floor, ticket: Ticket, expected: Visitor?, now: Duration) -> Bool {
  match (expected, floor.visitors.get(ticket)) {
    (some(was), some(visitor)) => visitor == was
      or (was.place is :waiting
        and visitor.counter() is some(id)
        and visitor == Visitor { ..was, place: :called(id, now + floor.call_wait) })
    (none, none) => true
    else => false
  }
}

// What a command does to one visitor. It only ends their ticket if they give it up or finish their
// last stop, and nothing that's sent about someone else touches it.
pub spec fn after_command(
  floor: Floor,
  was: Visitor,
  command: Command?,
  now: Duration,
) -> Visitor? {
  if command == :leave(was.ticket) { return none }
  if command == :priority(was.ticket) { return Visitor { ..was, is_marked: true } }
  if command is some(:route(ticket, listed)) and ticket == was.ticket {
    return after_route(was, listed)
  }

  if command is some(:send(_, ticket, listed)) and ticket == was.ticket {
    return Visitor { ..was, stops: listed, place: :waiting }
  }

  id = was.counter() else return was
  counter = floor.counters.get(id) else return was

  if was.place is :served(_, _) {
    if command != :done(counter.name, was.ticket) { return was }
    if was.stops.size <= 1 { return none }
    return Visitor { ..was, stops: was.stops[1..], place: :waiting }
  }

  if command == :here(counter.name, was.ticket) {
    return Visitor { ..was, place: :served(id, now) }
  }

  if steps_away(command, counter.name) { return Visitor { ..was, place: :waiting } }
  was
}

// A service goes on, and so does a call for a stop that's still the first.
spec fn after_route(was: Visitor, listed: [Text]) -> Visitor {
  if was.place is :served(_, _) { return Visitor { ..was, stops: was.stops[..1] + listed } }
  if listed.is_empty() { return was }
  Visitor {
    ..was,
    stops: listed,
    place: if listed[0] == was.stops[0] { was.place } else { :waiting },
  }
}

spec fn steps_away(command: Command?, counter: Text) -> Bool {
  command is some(:set_duty(name, :paused | :closed)) and name == counter
}

// The command gives the visitor at this counter another first stop.
spec fn routes_away(floor: Floor, command: Command?, id: CounterId) -> Bool {
  command is some(:route(ticket, listed))
    and floor.visitors.get(ticket) is some(was)
    and was.counter() == id
    and listed.first() != was.stops[0]
}

pub spec fn is_change(command: Command?) -> Bool { command is some(:route(_, _) | :send(_, _, _)) }

// A change of stops only takes effect if it's answered with `routed`.
pub spec fn in_effect(command: Command?, is_routed: Bool) -> Command? {
  if is_change(command) and not is_routed { none } else { command }
}

// A change of stops that mustn't be rejected.
pub spec fn is_valid_change(plan: Plan, floor: Floor, command: Command?) -> Bool {
  match command {
    some(:route(ticket, listed)) => floor.visitors.get(ticket) is some(was)
      and (was.place is :served(_, _) or not listed.is_empty())
      and listed.all(stop => plan.services.has(stop))
    some(:send(counter, ticket, listed)) => floor.visitors.get(ticket) is some(was)
      and was.place is :served(id, _)
      and floor.counters.get(id)?.name == counter
      and listed.all(stop => plan.services.has(stop))
    else => false
  }
}

// The ticket to which a command would add a stop, if there is one.
pub spec fn gains_a_stop(floor: Floor, command: Command?) -> Ticket? {
  match command {
    some(:route(ticket, listed)) => {
      was = try floor.visitors.get(ticket)
      replaced = if was.place is :served(_, _) { was.stops[1..] } else { was.stops[..] }
      if adds_a_stop(replaced, listed) { ticket } else { none }
    }
    some(:send(_, ticket, listed)) => {
      was = try floor.visitors.get(ticket)
      if adds_a_stop(was.stops, listed) { ticket } else { none }
    }
    else => none
  }
}

// A valid change that adds nothing is always taken. One that adds a stop is only taken while the
// doors are open, and nothing else is ever answered with `routed`.
pub spec fn takes_change(
  plan: Plan,
  floor: Floor,
  command: Command?,
  is_routed: Bool,
  now: Duration,
) -> Bool {
  if not is_valid_change(plan, floor, command) { return not is_routed }
  if gains_a_stop(floor, command) is none { return is_routed }
  are_doors_open(plan, now) or not is_routed
}

// A counter only opens, pauses or closes at its own clerk's command.
pub spec fn sets_duties(before: Floor, after: Floor, command: Command?) -> Bool {
  every id, was in before.counters {
    after.counters.get(id)?.duty
      == if command is some(:set_duty(name, duty)) and name == was.name { duty } else { was.duty }
  }
}

// What the time does to one visitor. A missed call brings a recall with a whole wait, and only a
// missed recall ends the ticket. Closing time plays no part.
pub spec fn after_time(floor: Floor, was: Visitor, now: Duration) -> Visitor? {
  match was.place {
    :called(id, until) if until <= now => Visitor {
      ..was,
      place: :recalled(id, now + floor.call_wait),
    }
    :recalled(_, until) if until <= now => none
    else => was
  }
}

pub spec fn keeps_all_but_absentees(before: Floor, after: Floor, now: Duration) -> Bool {
  every ticket, was in before.visitors {
    after.visitors.has(ticket) or (was.place is :recalled(_, until) and until <= now)
  }
}

spec fn on_the_clock(time: TimeOfDay) -> Duration { Duration.from_ms(time.ms_since_midnight()) }

pub spec fn are_doors_open(plan: Plan, now: Duration) -> Bool { now < on_the_clock(plan.closes) }

// Whom a command asks to bring in, if it names known services or an appointment that can be used.
spec fn newcomer(
  plan: Plan,
  used_appointments: Set<Text>,
  command: Command?,
  ticket: Ticket,
  now: Duration,
) -> Visitor? {
  match command {
    some(:walk_in(name, stops)) if stops.all(stop => plan.services.has(stop)) => Visitor {
      ticket,
      name,
      kind: :walk_in,
      arrived: now,
      stops,
    }
    some(:appointment(name)) if not used_appointments.has(name) => {
      booking = try plan.appointments.get(name)
      at = on_the_clock(booking.at)
      if now < at - 1m * plan.early_minutes { return none }
      kind: Kind = if now <= at + 1m * plan.late_minutes { :appointment } else { :walk_in }
      Visitor { ticket, name, kind, arrived: now, stops: booking.stops }
    }
    else => none
  }
}

// A check-in is due a ticket just when the doors are open, the name isn't inside, and it's an
// appointment that's on time or the forecast at this time has room for these stops.
spec fn due_ticket(day: Day, command: Command?, now: Duration) -> Visitor? {
  ticket = try day.floor.last_ticket.checked_add(1)
  visitor = try newcomer(day.plan, day.used_appointments, command, ticket, now)
  if not are_doors_open(day.plan, now) or day.floor.is_inside(visitor.name) { return none }
  if visitor.kind is :walk_in and day.forecast(now).walk_in_obstacle(visitor.stops) is not none {
    return none
  }

  visitor
}

// That ticket is issued, and no other. An appointment is used up by its ticket, and by nothing
// else.
pub spec fn issues_due_ticket(before: Day, after: Day, command: Command?, now: Duration) -> Bool {
  match due_ticket(before, command, now) {
    none => admits_nobody(before.floor, after.floor)
      and after.used_appointments == before.used_appointments
    some(visitor) => after.floor.last_ticket == visitor.ticket
      and stands_as(after.floor, visitor.ticket, visitor, now)
      and every name: Text {
        after.used_appointments.has(name)
          == (before.used_appointments.has(name)
            or (command is some(:appointment(_)) and name == visitor.name))
      }
  }
}

pub spec fn announces_due_ticket(
  before: Day,
  command: Command?,
  notices: [Notice],
  now: Duration,
) -> Bool {
  due = due_ticket(before, command, now)
  (due is none or notices.first() is some(:ticket(_, _))) and every notice in notices {
    if notice is :ticket(visitor, _) { due == visitor }
  }
}

// If this visitor came at their booked time, or at once if that has passed, they'd be let in as an
// appointment.
pub spec fn is_expected(
  plan: Plan,
  used_appointments: Set<Text>,
  name: Name,
  now: Duration,
) -> Bool {
  booking = plan.appointments.get(name) else return false
  comes = max(now, on_the_clock(booking.at))
  are_doors_open(plan, now)
    and newcomer(plan, used_appointments, :appointment(name), 0, comes)?.kind == :appointment
}

// A counter's run of appointments after a command, and before any new call. If it withdraws a
// walk-in's call, it has the run that it had before that call.
spec fn run_after(floor: Floor, command: Command?, id: CounterId) -> Int? {
  was = try floor.counters.get(id)
  withdraws = steps_away(command, was.name) or routes_away(floor, command, id)
  if withdraws and floor.is_calling_walk_in(id) {
    was.run_before_call
  } else {
    was.appointments_running
  }
}

// The visitor has just been called to this counter, for their next stop. An appointment adds to the
// counter's run, which only passes the limit if no walk-in is left waiting for it. Nobody who still
// waits for it should have gone first.
pub spec fn is_fair_call(
  before: Floor,
  after: Floor,
  command: Command?,
  ticket: Ticket,
  counter: Text,
  service: Text,
  now: Duration,
) -> Bool {
  after.visitors.get(ticket) is some(visitor)
    and visitor.place is :called(id, until)
    and until == now + after.call_wait
    and visitor.stops[0] == service
    and run_after(before, command, id) is some(run)
    and after.counters.get(id) is some(at)
    and at.name == counter
    and at.duty is :open
    and at.run_before_call == run
    and at.appointments_running == (if visitor.kind is :appointment { run + 1 } else { 0 })
    and every _, other in after.visitors {
      if is_eligible(other, at) {
        may_go_first(visitor, other, run, after.max_appointments_running)
          and (other.kind is :appointment
            or visitor.kind is :walk_in
            or at.appointments_running <= after.max_appointments_running)
      }
    }
}

// Each call that's announced is fair.
pub spec fn calls_fairly(
  before: Floor,
  after: Floor,
  command: Command?,
  notices: [Notice],
  now: Duration,
) -> Bool {
  every notice in notices {
    if notice is :call(ticket, counter, service) {
      is_fair_call(before, after, command, ticket, counter, service, now)
    }
  }
}

// A counter that makes no call has the run of appointments that the command left it.
pub spec fn keeps_runs(before: Floor, after: Floor, command: Command?, notices: [Notice]) -> Bool {
  every id, counter in after.counters {
    (any notice in notices { notice is :call(_, name, _) and name == counter.name })
      or (before.counters.get(id) is some(was)
        and counter.run_before_call == was.run_before_call
        and counter.appointments_running == run_after(before, command, id))
  }
}

pub spec fn leaves_no_counter_idle(floor: Floor) -> Bool {
  every id in 0..floor.counters.size {
    not floor.is_free(id)
      or every _, visitor in floor.visitors { not is_eligible(visitor, floor.counters[id]) }
  }
}

pub spec fn calls_nobody(notices: [Notice]) -> Bool {
  every notice in notices { notice is not :call(_, _, _) }
}

pub spec fn is_summons(notice: Notice, ticket: Ticket) -> Bool {
  notice is :call(named, _, _) | :recall(named, _, _) and named == ticket
}

// Nobody's wait for a counter begins without a notice that calls them to it.
pub spec fn announces_calls(before: Floor, after: Floor, notices: [Notice]) -> Bool {
  every ticket, visitor in after.visitors {
    is_same_call = before.visitors.get(ticket) is some(was)
      and was.place == visitor.place
      and was.stops[0] == visitor.stops[0]
    if visitor.place is :called(id, _) and not is_same_call {
      after.counters.get(id) is some(counter)
        and notices.has(:call(ticket, counter.name, visitor.stops[0]))
    }
  }
}

// Each call or recall that has run out is announced as a recall or an absence, and no other is.
pub spec fn announces_misses(before: Floor, notices: [Notice], now: Duration) -> Bool {
  (every _, was in before.visitors {
    if miss_notice(before, was, now) is some(notice) { notices.has(notice) }
  }) and reports_only_misses(before, notices, now)
}

spec fn reports_only_misses(before: Floor, notices: [Notice], now: Duration) -> Bool {
  every notice in notices {
    if notice is :recall(ticket, _, _) | :absent(ticket, _) {
      before.visitors.get(ticket) is some(was) and miss_notice(before, was, now) == notice
    }
  }
}

pub spec fn reports_no_miss(notices: [Notice]) -> Bool {
  every notice in notices { notice is not (:recall(_, _, _) | :absent(_, _)) }
}

pub spec fn miss_notice(floor: Floor, was: Visitor, now: Duration) -> Notice? {
  counter = try floor.counters.get(try was.counter())
  match was.place {
    :called(_, until) if until <= now => :recall(was.ticket, counter.name, was.stops[0])
    :recalled(_, until) if until <= now => :absent(was.ticket, counter.name)
    else => none
  }
}

// No service's expected time rises by more than three tenths of the greater of that and its usual
// time, to the microsecond.
pub spec fn limits_each_rise(plan: Plan, before: Pace, after: Pace) -> Bool {
  every name, service in plan.services {
    if before.mean(name) is some(was) {
      after.mean(name) is some(mean)
        and mean - was <= (3 * max(service.minutes * 60_000_000, was)).ceil_div(10)
    }
  }
}
