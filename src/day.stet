// One day in the hall. It takes commands and the passing of time, and answers with notices.
import bytes { Bytes }
import ./commands { Command }
import ./floor { Counter, CounterId, Duty, Floor, Kind, Stops, Ticket, Visitor }
import ./forecast { Forecast }
import ./notices { Board, Intake, Notice, Refusal, WaitMinutes, whole_minutes }
import ./pace { Pace }
import ./plan { Plan }
import ./rejection { Rejection }
import ./route { Route, adds_a_stop }
import ./rules

pub type Day {
  pub readonly plan: Plan,
  pub readonly floor: Floor,
  pace: Pace,
  are_doors_closed: Bool = false,  // Whether that has been announced.
  pub readonly used_appointments: Set<Text> = Set(),
}
  // The floor works by the hall file's limit, its wait for a call, and its counters.
  claim @floor.max_appointments_running == @plan.max_appointments_running
  claim @floor.call_wait == Duration.from_seconds(@plan.call_seconds)
  claim @floor.counters.size == @plan.counters.size
  claim every counter in @floor.counters { @plan.counters.get(counter.name) == counter.skills }

  // A counter's name says which one it is.
  // allow(slow-guard): it's tested once at a restart, on one hall's counters.
  claim every id in 0..@floor.counters.size {
    every earlier in 0..id { @floor.counters[earlier].name != @floor.counters[id].name }
  }

  claim every method { identical(@plan, (old self).plan) }
  claim every method { rules.keeps_holders((old self).floor, @floor) }

  // Only a command brings anyone in, and only that or the time moves them. So the claims on
  // `handle` and `advance` cover all that happens to a visitor.
  claim every pub method except [handle] {
    rules.admits_nobody((old self).floor, @floor)
      and @used_appointments == (old self).used_appointments
  }

  claim every pub method except [handle, advance] { rules.moves_nobody((old self).floor, @floor) }
  claim every pub method except [handle, advance, resume] {
    @floor.counters == (old self).floor.counters
  }

  // However late a `done` is, it can't make a service seem much slower.
  claim every method { rules.limits_each_rise(@plan, (old self).pace, @pace) }

  // Only the time closes the doors.
  claim every method except [advance] { @are_doors_closed == (old self).are_doors_closed }

// Older builds saved `resumed_at`, to tell which services spanned a restart. A restart now clears
// each counter's `last_call` instead. The field is listed so that their days still read back.
pub Day is Bytes { removed = ["resumed_at"] }

pub fn Day.new(plan: Plan) -> Day {
  claim identical(result.plan, plan) and result.floor.visitors.is_empty()
  claim not result.is_over()
  claim every counter in result.floor.counters {
    counter.duty is :closed and counter.appointments_running == 0 and counter.last_call is none
  }

  // Free counters take turns in this order, which saves the versatile ones for other services.
  counters = plan.counters
    .map((name, skills) => Counter { name, skills, last_call: none })
    .sorted_by(counter => Set.of(counter.skills).size)
  call_wait = Duration.from_seconds(plan.call_seconds)
  Day {
    plan,
    pace: Pace.new(plan),
    floor: Floor.new(counters, plan.max_appointments_running, call_wait),
  }
}

// Picks up a saved day. Its last notices may never have been printed, so this says how things stand
// and repeats the calls that are open.
pub fn Day.resume(edit self, now: Duration) -> List<Notice> {
  // All that changes is that no call from before it can be timed.
  claim identical(@floor.visitors, (old @floor).visitors)
  claim every id, was in (old @floor).counters {
    @floor.counters.get(id) == Counter { ..was, last_call: none }
  }

  claim every ticket, visitor in @floor.visitors {
    match visitor.place {
      :called(id, _) => result.has(:call(ticket, @floor.counters[id].name, visitor.stops[0]))
      :recalled(id, _) => result.has(:recall(ticket, @floor.counters[id].name, visitor.stops[0]))
      :waiting | :served(_, _) => true
    }
  }

  @floor.forget_call_times()
  open_calls = @floor.visitors.filter_map((ticket, visitor) => match visitor.place {
    :called(id, _) => Notice.call(ticket, @floor.counters[id].name, visitor.next_stop())
    :recalled(id, _) => Notice.recall(ticket, @floor.counters[id].name, visitor.next_stop())
    :waiting | :served(_, _) => none
  })

  @counter_duties() + @visitors_inside(now) + open_calls
}

// Carries out one line of input, and then has the free counters call.
pub fn Day.handle(edit self, line: [u8], now: Duration) -> List<Notice> {
  spec before = old @floor
  spec asked = commands.parse_bytes(line)
  spec is_routed = result is [:routed(_, _), ..]
  spec taken = rules.in_effect(asked, is_routed)
  claim every ticket, was in before.visitors {
    rules.stands_as(@floor, ticket, rules.after_command(before, was, taken, now), now)
  }

  claim rules.takes_change(old @plan, before, asked, is_routed, now)
  claim rules.sets_duties(before, @floor, asked)
  claim rules.issues_due_ticket(old self, self, asked, now)
  claim if not rules.are_doors_open(@plan, now) { rules.admits_nobody(before, @floor) }
  claim rules.calls_fairly(before, @floor, taken, result, now)
  claim rules.keeps_runs(before, @floor, taken, result)
  claim if rules.leaves_no_counter_idle(before) { rules.leaves_no_counter_idle(@floor) }
  claim rules.announces_calls(before, @floor, result) and rules.reports_no_miss(result)
  claim rules.announces_due_ticket(old self, asked, result, now)
  claim if asked is some(:priority(_)) { rules.takes_nothing_away(before, @floor) }

  // The worker only saves the day when there's a notice. A rejected line changes nothing either,
  // and nor does a change of stops that isn't taken.
  claim if taken is none { identical(self, old self) }
  claim if result is [] | [:rejected(_, _), ..] | [:not_routed(_, _), ..] {
    identical(self, old self)
  }

  command = commands.parse_bytes(line) else {
    return if line.trim().is_empty() { [] } else { [:rejected(:bad_command, line.utf8_lossy())] }
  }

  answer = @apply(command, now) catch e {
    return match e {
      NotRouted(refused) => [:not_routed(refused.ticket, refused.reason)]
      Rejection(reason) => [:rejected(reason, line.utf8_lossy())]
    }
  }

  answer + @make_calls(now)
}

// Acts on the calls that have run out by now, and on closing time.
pub fn Day.advance(edit self, now: Duration) -> List<Notice> {
  // The passing of time, even past closing, only ends the tickets of those who missed a recall.
  claim rules.keeps_all_but_absentees(old @floor, @floor, now)
  claim every ticket, was in (old @floor).visitors {
    rules.stands_as(@floor, ticket, rules.after_time(old @floor, was, now), now)
  }

  claim rules.calls_fairly(old @floor, @floor, none, result, now)
    and rules.leaves_no_counter_idle(@floor)
  claim rules.keeps_runs(old @floor, @floor, none, result)
  claim rules.announces_calls(old @floor, @floor, result)
  claim rules.announces_misses(old @floor, result, now)
  claim rules.sets_duties(old @floor, @floor, none)
  claim if result.is_empty() { identical(self, old self) }

  spec has_closed = (old @are_doors_closed) or not rules.are_doors_open(old @plan, now)
  claim @are_doors_closed == has_closed
    and @is_over() == (has_closed and @floor.visitors.is_empty())

  var notices = @expire_calls(now) + @make_calls(now)
  if now >= @plan.closing_time() and not @are_doors_closed {
    @are_doors_closed = true
    notices.push(:doors_closed(@floor.visitors.size))
  }

  notices
}

// A visitor's wait runs from when their call was printed, which may be well after it was decided.
pub fn Day.mark_printed(edit self, notices: [Notice], now: Duration) {
  claim every ticket, visitor in @floor.visitors {
    if visitor.deadline() is some(until) {
      if notices.any(notice => rules.is_summons(notice, ticket)) {
        until == now + @floor.call_wait
      } else {
        (old @floor).visitors.get(ticket) == visitor
      }
    }
  }

  for notice in notices {
    if notice is :call(ticket, _, _) | :recall(ticket, _, _) { @floor.restart_wait(ticket, now) }
  }
}

pub fn Day.is_over(self) -> Bool {
  claim if result { @floor.visitors.is_empty() }

  @are_doors_closed and @floor.visitors.is_empty()
}

fn Day.expire_calls(edit self, now: Duration) -> List<Notice> {
  claim rules.admits_nobody(old @floor, @floor) and rules.calls_nobody(result)
  claim rules.keeps_runs(old @floor, @floor, none, [])
  claim rules.announces_misses(old @floor, result, now)
  claim rules.sets_duties(old @floor, @floor, none)
  claim if result.is_empty() { identical(self, old self) }
  claim every ticket, was in (old @floor).visitors {
    @floor.visitors.get(ticket) == rules.after_time(old @floor, was, now)
  }

  var notices = List<Notice>()
  tickets = @floor.visitors.keys()
  for at, ticket in tickets {
    invariant every later in at..tickets.size {
      @floor.visitors.get(tickets[later]) == (old @floor).visitors.get(tickets[later])
    }

    invariant every earlier in 0..at {
      @floor.visitors.get(tickets[earlier])
        == rules.after_time(old @floor, (old @floor).visitors[tickets[earlier]], now)
    }

    invariant every earlier in 0..at {
      if rules.miss_notice(old @floor, (old @floor).visitors[tickets[earlier]], now)
          is some(notice) {
        notices.has(notice)
      }
    }

    id = @floor.visitors[ticket].counter() else continue
    counter = copy @floor.counters[id].name
    match @floor.expire_call(ticket, now) {
      none => {}
      some(:first) => notices.push(:recall(ticket, counter, @floor.visitors[ticket].next_stop()))
      some(:second) => notices.push(:absent(ticket, counter))
    }
  }

  notices
}

fn Day.make_calls(edit self, now: Duration) -> List<Notice> {
  claim rules.admits_nobody(old @floor, @floor)
    and identical(self, Day { ..old self, floor: @floor })
  claim every ticket, was in (old @floor).visitors { rules.stands_as(@floor, ticket, was, now) }
  claim rules.calls_fairly(old @floor, @floor, none, result, now)
    and rules.leaves_no_counter_idle(@floor)
  claim rules.keeps_runs(old @floor, @floor, none, result)
  claim rules.announces_calls(old @floor, @floor, result)
  claim rules.sets_duties(old @floor, @floor, none)
  claim every notice in result { notice is :call(_, _, _) }
  claim if result.is_empty() { identical(self, old self) }

  var notices = List<Notice>()
  for id in 0..@floor.counters.size {
    invariant rules.calls_fairly(old @floor, @floor, none, notices, now)
    invariant rules.keeps_runs(old @floor, @floor, none, notices)
    invariant every later in id..@floor.counters.size {
      @floor.counters[later] == (old @floor).counters[later]
    }

    invariant every notice in notices {
      if notice is :call(called, _, _) {
        @floor.visitors.get(called)?.counter() is some(at) and at < id
      }
    }

    invariant every earlier in 0..id {
      not @floor.is_free(earlier) or every _, visitor in @floor.visitors {
        not floor.is_eligible(visitor, @floor.counters[earlier])
      }
    }

    ticket = @floor.call_next(id, now) else continue
    notices.push(:call(ticket, @floor.counters[id].name, @floor.visitors[ticket].next_stop()))
  }

  notices
}

fn Day.apply(edit self, command: Command, now: Duration) -> List<Notice> {
  spec is_routed = succeeds and rules.is_change(command)
  spec taken = rules.in_effect(command, is_routed)
  claim if fails { identical(self, old self) }
  claim if succeeds { rules.calls_nobody(result) }
  claim rules.keeps_runs(old @floor, @floor, taken, [])
  claim if succeeds { rules.announces_due_ticket(old self, command, result, now) }
  claim if succeeds {
    result is not ([:rejected(_, _), ..] | [:not_routed(_, _), ..])
  }

  claim if succeeds and result.is_empty() { identical(self, old self) }

  claim if succeeds { rules.reports_no_miss(result) }
  claim rules.sets_duties(old @floor, @floor, command)
  claim rules.issues_due_ticket(old self, self, command, now)
  claim every ticket, was in (old @floor).visitors {
    @floor.visitors.get(ticket) == rules.after_command(old @floor, was, taken, now)
  }

  claim if succeeds { (result is [:routed(_, _), ..]) == is_routed }
  claim rules.takes_change(old @plan, old @floor, command, is_routed, now)

  // Nobody gains a stop unless their whole visit is then expected to end by closing.
  claim if succeeds and rules.gains_a_stop(old @floor, command) is some(ticket) {
    @forecast(now).visit_ends_by_closing(ticket)
  }

  match command {
    :walk_in(visitor, stops) => {
      if @plan.first_unknown(stops) is not none { fail Rejection.unknown_service }
      [@check_in(visitor, :walk_in(stops), now)]
    }
    :appointment(visitor) => [@check_in(visitor, :appointment, now)]
    :set_duty(counter, duty) => @set_duty(@counter_named(counter), duty)
    :here(counter, ticket) => {
      @floor.begin_service(@counter_named(counter), ticket, now)
      [:serving(ticket, counter)]
    }
    :done(counter, ticket) => [@finish_stop(@counter_named(counter), ticket, now)]
    :route(ticket, stops) => @reroute(:route, ticket, stops, now)
    :send(counter, ticket, stops) => @reroute(:send(@counter_named(counter)), ticket, stops, now)
    :priority(ticket) => {
      @floor.mark(ticket)
      [:priority(@floor.visitors[ticket], @wait_of(ticket, now))]
    }
    :leave(ticket) => {
      @floor.remove(ticket)
      [:left(ticket)]
    }
    :status => @status(now)
  }
}

fn Day.counter_named(self, name: Str) -> CounterId {
  claim succeeds == @floor.counters.any(counter => counter.name == name)
  claim if succeeds {
    every id, counter in @floor.counters { (counter.name == name) == (id == result) }
  }

  @floor.counters.find_where(counter => counter.name == name) else fail Rejection.unknown_counter
}

// A walk-in names their stops, and an appointment's are in the hall file.
type CheckIn = walk_in(Stops) | appointment

fn Day.check_in(edit self, name: Str, request: CheckIn, now: Duration) -> Notice {
  claim every ticket, was in (old @floor).visitors { @floor.visitors.get(ticket) == was }

  ticket = {
    if @floor.ticket_of(name) is some(held) { fail Refusal.already_inside(held) }
    match request {
      :walk_in(stops) => @admit(name, :walk_in, stops, now)
      :appointment => @admit_booked(name, now)
    }
  } catch refusal {
    return :refused(name, refusal)
  }

  :ticket(@floor.visitors[ticket], @wait_of(ticket, now))
}

fn Day.admit_booked(edit self, name: Str, now: Duration) -> Ticket {
  proved require not @floor.is_inside(name)

  appointment = @plan.appointments.get(name) else fail Refusal.no_appointment
  if @used_appointments.has(name) { fail Refusal.appointment_used }
  begins = @plan.check_in_begins(appointment)
  if now < begins { fail Refusal.too_early(begins) }

  kind: Kind = if @plan.is_late(appointment, now) { :walk_in } else { :appointment }
  ticket = @admit(name, kind, appointment.stops, now)
  @used_appointments.add(name)
  ticket
}

fn Day.admit(edit self, name: Str, kind: Kind, stops: Stops, now: Duration) -> Ticket {
  proved require not @floor.is_inside(name)
  claim if succeeds { now < @plan.closing_time() }
  claim if succeeds and kind is :walk_in {
    (old self).forecast(now).walk_in_obstacle(stops) is none
  }

  claim if fails { identical(self, old self) }

  if now >= @plan.closing_time() { fail Refusal.closed }
  if kind is :walk_in and @forecast(now).walk_in_obstacle(stops) is some(obstacle) {
    fail Refusal.no_room(obstacle)
  }

  @floor.admit(name, kind, stops, now)
}

fn Day.set_duty(edit self, id: CounterId, duty: Duty) -> List<Notice> {
  claim every ticket, was in (old @floor).visitors {
    is_withdrawn = duty is not :open and was.counter() == id and was.deadline() is not none
    @floor.visitors.get(ticket)
      == if is_withdrawn { Visitor { ..was, place: :waiting } } else { was }
  }

  withdrawn = @floor.set_duty(id, duty)
  counter = @floor.counters[id]
  var notices: List<Notice> = [:counter(counter)]
  if withdrawn is some(ticket) { notices.push(:withdrawn(ticket, counter.name)) }
  notices
}

fn Day.finish_stop(edit self, id: CounterId, ticket: Ticket, now: Duration) -> Notice {
  claim if (old @floor).counters.get(id) is some(counter) and counter.last_call is none {
    identical(@pace, old @pace)
  }

  finished = @floor.end_service(id, ticket, now)
  if finished.took is some(took) {
    // An index would test each character of the name again, which `get` doesn't.
    service = @plan.services.get(finished.service) else panic("stops are checked as they come in")
    @pace.record(finished.service, took, usual: 1m * service.minutes)
  }

  visitor = @floor.visitors.get(ticket) else return :finished(ticket)
  :next(visitor, @wait_of(ticket, now))
}

// A `route` leaves a service in hand to go on, and a `send` from its counter ends it.
type Change = route | send(from: CounterId)

type NotRouted { ticket: Ticket, reason: Refusal }

// The change is made on a copy of the floor, which the day only keeps if there's room for it.
fn Day.reroute(
  edit self,
  change: Change,
  ticket: Ticket,
  listed: [Text],
  now: Duration,
) -> List<Notice> {
  claim if succeeds and (old @floor).visitors.get(ticket) is some(was) {
    replaced = if change is :route { was.stops_not_begun() } else { was.stops[..] }
    if adds_a_stop(replaced, listed) { @forecast(now).visit_ends_by_closing(ticket) }
  }

  var trial = copy @floor
  if change is :send(id) { trial.break_off_service(id, ticket) }
  visitor = trial.visitors.get(ticket) else fail Rejection.unknown_ticket
  if @plan.first_unknown(listed) is not none { fail Rejection.unknown_service }
  route = Route.new(visitor.stops_not_begun(), listed)
  withdrawn = trial.reroute(ticket, listed)
  if @route_refusal(trial, ticket, route, now) is some(reason) { fail NotRouted { ticket, reason } }

  @floor = trial
  var notices: List<Notice> = [:routed(@floor.visitors[ticket], @wait_of(ticket, now))]
  if withdrawn is some(id) { notices.push(:withdrawn(ticket, @floor.counters[id].name)) }
  notices
}

fn Day.route_refusal(self, trial: Floor, ticket: Ticket, route: Route, now: Duration) -> Refusal? {
  if route.added.is_empty() { return none }
  if now >= @plan.closing_time() { return :closed }
  :no_room(try @forecast(now).supposing(trial).route_obstacle(ticket, route))
}

pub fn Day.forecast(self, now: Duration) -> Forecast {
  // It starts from the hall as it stands at this time. It holds room for each appointment to come,
  // and for no other.
  claim result.now == now and identical(result.floor, @floor)
  claim identical(result.plan, @plan) and identical(result.pace, @pace)
  claim every name, booking in @plan.appointments {
    if rules.is_expected(@plan, @used_appointments, name, now) { result.booked.has(booking) }
  }

  claim every held in result.booked {
    any name, booking in @plan.appointments {
      booking == held and rules.is_expected(@plan, @used_appointments, name, now)
    }
  }

  are_doors_open = now < @plan.closing_time()
  booked = @plan.appointments.filter_map((name, appointment) => {
    has_lapsed = @used_appointments.has(name) or @plan.is_late(appointment, now)
    if are_doors_open and not has_lapsed { appointment } else { none }
  })

  Forecast.new(@plan, @floor, @pace, booked, now)
}

fn Day.wait_of(self, ticket: Ticket, now: Duration) -> WaitMinutes {
  whole_minutes(@forecast(now).waits().get(ticket))
}

pub fn Day.boards(self, now: Duration) -> List<Notice> {
  outlook = @forecast(now)
  @plan.services.map((service, _) => Notice.board(Board {
    service,
    waiting: @floor.visitors.count((_, v) => v.place is :waiting and v.next_stop() == service),
    wait: whole_minutes(outlook.walk_in_wait(service)),
    walk_ins: @intake(outlook, service, now),
  }))
}

fn Day.intake(self, outlook: Forecast, service: Str, now: Duration) -> Intake {
  if now >= @plan.closing_time() { return :closed }
  match outlook.walk_in_obstacle([copy service]) {
    none => :open
    some(:full(_)) => :full
    some(:unstaffed(_)) => :unstaffed
  }
}

// All that a display needs to draw itself again.
pub fn Day.status(self, now: Duration) -> List<Notice> {
  @counter_duties() + @boards(now) + @visitors_inside(now)
}

fn Day.counter_duties(self) -> List<Notice> {
  @floor.counters.map(counter => Notice.counter(counter))
}

pub fn Day.visitors_inside(self, now: Duration) -> List<Notice> {
  waits = @forecast(now).waits()
  @floor.visitors.map((ticket, visitor) => match visitor.counter() {
    none => Notice.in_line(visitor, whole_minutes(waits.get(ticket)))
    some(id) => Notice.at_counter(visitor, @floor.counters[id].name)
  })
}

// When `advance` or `boards` may next have something new, even if no input comes.
pub fn Day.next_wake(self, now: Duration) -> Duration {
  claim if now < 24h { result <= 24h }  // The worker doesn't sleep through midnight.

  var wake = now.round_down(1m) + 1m
  if @floor.next_deadline() is some(deadline) { wake = min(wake, deadline) }
  if now < @plan.closing_time() { wake = min(wake, @plan.closing_time()) }
  wake
}
