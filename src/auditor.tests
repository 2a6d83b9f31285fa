// Checks the rules in NOTES.md from outside. It sees only the hall file, the commands that are sent
// and the lines that are printed, and shares no logic with the program.
import ./plain_forecast { Guest, Outlook, Post }
import ./plan { Plan, since_midnight }

pub type Step = waiting | called | recalled | served

pub data Person {
  name: Text,
  is_appointment: Bool,
  arrived: Duration,
  stops: List<Text>,
  is_marked: Bool = false,
  step: Step = :waiting,
  counter: Text = "",
  since: Duration = 0s,
  first_called: Duration? = none,  // To this counter, and none if a restart came after.
}

pub type Auditor {
  pub readonly plan: Plan,
  pub readonly people: Map<Int, Person> = Map(),
  pub readonly seen: Map<Text, Int> = Map(),  // How many lines of each kind it has heard.
  knows_exact_time: Bool,  // If not, it can't check a forecast, which may turn on a millisecond.
  duties: Map<Text, Text>,
  calls: Map<Text, List<Bool>> = Map(),  // For each counter, which turns were appointments'.
  service_times: Map<Text, List<Duration>> = Map(),
  last_ticket: Int = 0,
  used_appointments: Set<Text> = Set(),
  due_line: Text? = none,  // One that has to come next.
}

pub fn Auditor.new(plan: Plan, knows_exact_time: Bool = true) -> Auditor {
  Auditor {
    plan,
    knows_exact_time,
    duties: Map.of(plan.counters.keys(), counter => (copy counter, "closed")),
  }
}

fn field(line: Str, name: Str) -> Text { copy (line.cut_text(" {name}=").1 else "").cut(' ').0 }

fn stops_in(line: Str) -> List<Text> { field(line, "stops").split(',').map(stop => copy stop) }

// Reads a time such as 14:05:30.
pub fn time_in(text: Str) -> Duration {
  [hours, minutes, seconds] = text.split(':').filter_map(part => part.to_int()) else {
    panic("{text} isn't a time")
  }

  1h * hours + 1m * minutes + 1s * seconds
}

fn Auditor.closes(self) -> Duration { since_midnight(@plan.closes) }

fn Auditor.waits_for(self, person: Person, counter: Str) -> Bool {
  person.step is :waiting and @plan.counters[counter].has(person.stops[0])
}

fn Auditor.is_free(self, counter: Str) -> Bool {
  @duties[counter] == "open"
    and @people.all((_, person) => person.step is :waiting or person.counter != counter)
}

// The order in which free counters call.
fn Auditor.counters_in_turn(self) -> List<Text> {
  @plan.counters.keys().map(name => name).sorted_by(counter => {
    @plan.services.count((service, _) => @plan.counters[counter].has(service))
  })
}

// When the counter that's calling this person has to stop waiting for them.
fn Auditor.deadline(self, person: Person) -> Duration? {
  if person.step is :called | :recalled { person.since + 1s * @plan.call_seconds } else { none }
}

fn Auditor.is_on_time(self, name: Str, now: Duration) -> Bool {
  now <= since_midnight(@plan.appointments[name].at) + 1m * @plan.late_minutes
}

fn Auditor.expected(self, service: Str) -> Duration {
  times =
    List.filled(10, 1m * @plan.services[service].minutes) + (@service_times.get(service) else [])
  1us * (times.last_items(10).sum(time => time.micros()) / 10)
}

// When someone should be free to go on to their next stop.
fn Auditor.free_at(self, person: Person, now: Duration) -> Duration {
  expected = @expected(person.stops[0])
  match person.step {
    :waiting => now
    :called | :recalled => now + expected
    :served => max(person.since + expected, now + min(1m, expected))
  }
}

// The rest of the day, at the counters whose duty is one of these.
fn Auditor.outlook(self, duties: [Str], now: Duration) -> Outlook {
  var posts = List<Post>()
  for counter in @counters_in_turn() {
    if not duties.has(@duties[counter]) { continue }
    at_it = @people.values().filter(one => one.step is not :waiting and one.counter == counter)
    calls = @calls.get(counter) else []
    posts.push(Post {
      skills: @plan.counters[counter],
      free_at: at_it.first().map(person => @free_at(person, now)) else now,
      appointments_running: calls.reversed().find(false) else calls.size,
      is_free: at_it.is_empty(),
    })
  }

  var guests = @people.map((_, person) => Guest {
    is_appointment: person.is_appointment,
    stops: if person.step is :waiting { person.stops } else { copy person.stops[1..] },
    ready: @free_at(person, now),
    is_marked: person.is_marked,
    is_waiting: person.step is :waiting,
  })

  for name in @plan.appointments.keys()
      .sorted_by(key => since_midnight(@plan.appointments[key].at)) {
    if now >= @closes() or @used_appointments.has(name) or not @is_on_time(name, now) { continue }
    booking = @plan.appointments[name]
    guests.push(Guest {
      is_appointment: true,
      stops: booking.stops,
      ready: since_midnight(booking.at),
    })
  }

  Outlook {
    now,
    expected: Map.of(@plan.services.keys(), service => (copy service, @expected(service))),
    max_appointments_running: @plan.max_appointments_running,
    posts,
    guests,
  }
}

// Why a walk-in for these stops has to be refused before closing, if they do.
fn Auditor.hindrance(self, stops: [Text], now: Duration) -> Text? {
  outlook = @outlook(["open", "paused"], now)
  outlook.with_all_in_line().hindrance(stops, @closes())
    else outlook.hindrance(stops, @closes())
    else outlook.harm_to_others(stops, @closes())
}

fn wait_text(calls: [Duration], now: Duration) -> Text {
  call = calls.first() else return "unknown"
  "{(call - now).micros().ceil_div(60_000_000)}m"
}

fn Auditor.check_wait(self, line: Str, ticket: Int, now: Duration) {
  if not @knows_exact_time { return }
  at = @people.position(ticket) else panic("ticket {ticket} isn't inside")
  expect field(line, "wait") == wait_text(@outlook(["open"], now).calls()[at], now)
}

fn Auditor.check_board(self, line: Str, now: Duration) {
  if not @knows_exact_time { return }
  service = field(line, "service")
  waiting = @people.count((_, person) => person.step is :waiting and person.stops[0] == service)
  wait = wait_text(@outlook(["open"], now).newcomer_calls([service]), now)
  intake: Text = if now >= @closes() { "closed" } else { @hindrance([service], now) else "open" }
  expect line
    == "board service={service} waiting={waiting} wait={wait} walk_ins={intake.cut(' ').0}"
}

// Who a check-in at this time would bring into the hall.
fn Auditor.newcomer(self, command: Str, now: Duration) -> Person {
  words = command.words().map(word => copy word)
  name = words[1]
  if words[0] == "walk-in" {
    return Person { name, is_appointment: false, arrived: now, stops: copy words[2..] }
  }

  expect words[0] == "appointment" and not @used_appointments.has(name)
  appointment = @plan.appointments[name]
  expect now >= since_midnight(appointment.at) - 1m * @plan.early_minutes
  Person { name, is_appointment: @is_on_time(name, now), arrived: now, stops: appointment.stops }
}

fn expect_describes(line: Str, person: Person) {
  expect field(line, "visitor") == person.name
  expect time_in(field(line, "arrived")) == person.arrived.round_down(1s)
  expect field(line, "kind") == if person.is_appointment { "appointment" } else { "walk_in" }
  expect stops_in(line) == person.stops
  expect line.cut_text(" priority=").1 == if person.is_marked { some("yes") } else { none }
}

fn Auditor.check_ticket(edit self, command: Str, line: Str, ticket: Int, now: Duration) {
  person = @newcomer(command, now)
  expect_describes(line, person)
  expect now < @closes() and ticket == @last_ticket + 1
  expect @people.all((_, other) => other.name != person.name)
  if @knows_exact_time and not person.is_appointment {
    expect @hindrance(person.stops, now) is none
  }

  if command.starts_with("appointment") { @used_appointments.add(person.name) }
  @last_ticket = ticket
  @people[ticket] = person
  @check_wait(line, ticket, now)
}

// The reason that's given has to be true.
fn Auditor.check_refusal(self, command: Str, line: Str, now: Duration) {
  name = field(line, "visitor")
  expect command.words().get(1) == name
  reason = field(line, "reason")
  if reason.contains("appointment") or reason == "too_early" {
    expect command == "appointment {name}"
  }

  match reason {
    "already_inside" => expect @people.any((_, person) => person.name == name)
    "no_appointment" => expect not @plan.appointments.has(name)
    "appointment_used" => expect @used_appointments.has(name)
    "too_early" =>
      expect now < since_midnight(@plan.appointments[name].at) - 1m * @plan.early_minutes
    "closed" => expect now >= @closes()
    else => {
      person = @newcomer(command, now)
      expect not person.is_appointment
      if @knows_exact_time {
        expect @hindrance(person.stops, now) == "{reason} service={field(line, "service")}"
      }
    }
  }
}

// A `route`, or a `send` from a counter.
data Change { from: Text?, ticket: Int, listed: List<Text> }

fn change_in(command: Str) -> Change? {
  words = command.words().map(word => copy word)
  match command.cut(' ').0 {
    "route" => Change { from: none, ticket: try words[1].to_int(), listed: copy words[2..] }
    "send" => Change { from: words[1], ticket: try words[2].to_int(), listed: copy words[3..] }
    else => none
  }
}

// Why this change has to be rejected, if it does.
fn Auditor.flaw(self, change: Change) -> Text? {
  if change.from is some(counter) {
    if change.listed.is_empty() { return "bad_command" }
    if not @plan.counters.has(counter) { return "unknown_counter" }
  }

  person = @people.get(change.ticket) else return "unknown_ticket"
  if change.from is some(counter) and (person.step is not :served or person.counter != counter) {
    return "not_served_here"
  }

  if change.listed.any(stop => not @plan.services.has(stop)) { return "unknown_service" }
  if change.listed.is_empty() and person.step is not :served { return "no_stops" }
  none
}

// Makes the change, and returns the stops that it replaced.
fn Auditor.make(edit self, change: Change) -> List<Text> {
  edit person = @people[change.ticket]
  var replaced = replace(edit person.stops, change.listed)
  if change.from is not none {
    person.step = :waiting
  } else if person.step is :served {
    person.stops.insert(0, replaced.remove(0))
  } else if person.step is not :waiting and replaced[0] != change.listed[0] {
    person.step = :waiting
    if not person.is_appointment { _ = @calls[person.counter].pop() }
    @due_line = "withdrawn ticket={change.ticket} counter={person.counter}"
  }

  replaced
}

// Why a change that has just been made has to be refused, if it does.
fn Auditor.objection(self, change: Change, replaced: [Text], now: Duration) -> Text? {
  var kept = List<Text>(), added = List<Text>()
  for at, stop in change.listed {
    mentions = change.listed[..at + 1].count(other => other == stop)
    if mentions > replaced.count(other => other == stop) {
      added.push(stop)
    } else {
      kept.push(stop)
    }
  }

  if added.is_empty() { return none }
  if now >= @closes() { return "closed" }

  at = @people.position(change.ticket) else panic("ticket {change.ticket} isn't inside")
  person = @people[change.ticket]
  as_expected = @outlook(["open", "paused"], now)
  var without_added = copy as_expected, calls = copy as_expected.calls()[at]
  if person.step is :called | :recalled {
    _ = kept.remove(0)
    calls.insert(0, now)
  }

  without_added.guests[at].stops = kept
  without_added.with_all_in_line().hindrance(added, @closes())
    else as_expected.hindrance_at(calls, change.listed, @closes())
}

fn Auditor.check_routed(edit self, change: Change, line: Str, now: Duration) {
  replaced = @make(change)
  objection = @objection(change, replaced, now)
  expect objection is none or (objection != "closed" and not @knows_exact_time)

  person = copy @people[change.ticket]
  expect line.cut_text(" wait=").0 == "routed ticket={change.ticket} stops={person.stops.join(",")}"
  expect line.contains(" wait=") == (person.step is :waiting)
  if person.step is :waiting { @check_wait(line, change.ticket, now) }

  @seen.increment(if change.from is none { "routed_{person.step.name}" } else { "sent" })
  if @due_line is not none { @seen.increment("routed_from_call") }
  if now >= @closes() { @seen.increment("routed_after_closing") }
}

fn Auditor.check_not_routed(edit self, change: Change, line: Str, now: Duration) {
  @seen.increment("not_routed_{field(line, "reason")}")
  expect line.starts_with("not_routed ticket={change.ticket} reason=")
  if not @knows_exact_time and now < @closes() { return }

  var supposed = copy self
  replaced = supposed.make(change)
  expect supposed.objection(change, replaced, now) == line.cut_text(" reason=").1
}

fn Auditor.check_priority(edit self, command: Str, line: Str, ticket: Int, now: Duration) {
  person = copy @people[ticket]
  expect command == "priority {ticket}" and line.cut_text(" wait=").0 == "priority ticket={ticket}"
  expect line.contains(" wait=") == (person.step is :waiting)
  @people[ticket].is_marked = true
  if person.step is :waiting { @check_wait(line, ticket, now) }

  @seen.increment(if person.is_marked { "marked_again" } else { "marked_{person.step.name}" })
  if now >= @closes() { @seen.increment("marked_after_closing") }
}

// Whether a well-formed command fits what's happening in the hall, and so mustn't be rejected.
fn Auditor.fits(self, command: Str) -> Bool {
  if command.words().first() is not some("here" | "done" | "leave" | "priority") { return true }
  @people.any(
    (ticket, person) => command == "leave {ticket}"
      or command == "priority {ticket}"
      or match person.step {
        :waiting => false
        :called | :recalled => command == "here {person.counter} {ticket}"
        :served => command == "done {person.counter} {ticket}"
      }
  )
}

fn Auditor.check_call(edit self, ticket: Int, counter: Str) {
  person = copy @people[ticket]
  expect @counters_in_turn().first_where(one => @is_free(one) and @waits_for(person, one))
    == counter

  others = @people.filter((other, rival) => other != ticket and @waits_for(rival, counter))
  turns = (@calls.get(counter) else []).last_items(@plan.max_appointments_running)
  is_walk_ins_turn = turns.size == @plan.max_appointments_running and not turns.has(false)
  for other, rival in others {
    if is_walk_ins_turn and rival.is_appointment and not person.is_appointment {
      if rival.is_marked and not person.is_marked { @seen.increment("mark_held_by_limit") }
    } else if rival.is_marked != person.is_marked {
      expect person.is_marked
      if rival.is_appointment and not person.is_appointment {
        @seen.increment("mark_passed_appointment")
      }

      if other < ticket { @seen.increment("mark_passed_earlier") }
    } else if rival.is_appointment != person.is_appointment {
      expect person.is_appointment
    } else {
      expect other > ticket
    }
  }

  edit calls = @calls.get_or_insert(counter, [])
  calls.push(person.is_appointment)
  latest = calls.last_items(@plan.max_appointments_running + 1)
  if latest.size > @plan.max_appointments_running
      and others.any((_, rival) => not rival.is_appointment) {
    expect latest.has(false)
  }
}

// Moves a person on, who has to be at this counter and at one of the steps in `from`.
fn Auditor.move(edit self, ticket: Int, counter: Str, from: [Step], to: Step, now: Duration) {
  edit person = @people[ticket]
  expect from.has(person.step) and (person.step is :waiting or person.counter == counter)
  person = Person { ..person, step: to, counter, since: now }
}

fn Auditor.finish_stop(edit self, command: Str, ticket: Int, now: Duration) {
  edit person = @people[ticket]
  expect person.step is :served and command == "done {person.counter} {ticket}"
  service = person.stops.remove(0)
  person.step = :waiting
  @seen.increment(if person.first_called is none { "untimed_done" } else { "timed_done" })
  if person.first_called is some(called) {
    longest = max(1m * @plan.services[service].minutes, @expected(service)) * 3
    if now - called > longest { @seen.increment("late_done") }
    @service_times.get_or_insert(service, []).push(min(now - called, longest))
  }
}

fn Auditor.hear(edit self, command: Str, line: Str, now: Duration) {
  kind = line.cut(' ').0
  ticket = field(line, "ticket").to_int() else 0
  counter = field(line, "counter")
  @seen.increment(kind)
  if @due_line.take() is some(due) {
    expect line == due
    return
  }

  match kind {
    "ticket" => @check_ticket(command, line, ticket, now)
    "refused" => @check_refusal(command, line, now)
    "counter" => {
      verb = match field(line, "duty") {
        "paused" => "pause"
        "closed" => "close"
        else => "open"
      }

      expect command == "{verb} {counter}"
      @duties[counter] = field(line, "duty")
    }
    "call" => {
      expect field(line, "service") == @people[ticket].stops[0]
      @check_call(ticket, counter)
      @move(ticket, counter, [:waiting], :called, now)
      @people[ticket].first_called = now
    }
    "recall" => {
      expect @deadline(@people[ticket]) == now
      @move(ticket, counter, [:called], :recalled, now)
    }
    "absent" => {
      expect @deadline(@people[ticket]) == now and @people[ticket].step is :recalled
      @remove(ticket)
    }
    "withdrawn" => {
      expect @duties[counter] != "open"
      @move(ticket, counter, [:called, :recalled], :waiting, now)

      // A walk-in who is sent back to the line hasn't had a turn.
      if not @people[ticket].is_appointment { _ = @calls[counter].pop() }
    }
    "serving" => {
      expect command == "here {counter} {ticket}"
      @move(ticket, counter, [:called, :recalled], :served, now)
    }
    "next" => {
      @finish_stop(command, ticket, now)
      expect @people[ticket].stops.first() == field(line, "service")
      @check_wait(line, ticket, now)
    }
    "routed" | "not_routed" => {
      change = change_in(command) else panic("{command} changes no stops")
      expect @flaw(change) is none
      if kind == "routed" {
        @check_routed(change, line, now)
      } else {
        @check_not_routed(change, line, now)
      }
    }
    "priority" => @check_priority(command, line, ticket, now)
    "finished" => {
      @finish_stop(command, ticket, now)
      expect @people[ticket].stops.is_empty()
      @remove(ticket)
    }
    "left" => {
      expect command == "leave {ticket}"
      @remove(ticket)
    }
    "doors_closed" => expect now >= @closes() and field(line, "inside") == "{@people.size}"
    "day_over" =>
      expect now >= @closes() and @people.is_empty() and field(line, "tickets") == "{@last_ticket}"
    "board" => @check_board(line, now)
    "rejected" if change_in(command) is some(change) => {
      expect @flaw(change) == field(line, "reason")
      @seen.increment("change_{field(line, "reason")}")
    }
    else => expect kind == "rejected" and not @fits(command)
  }
}

// The others stay in order of arrival.
fn Auditor.remove(edit self, ticket: Int) {
  expect @people.has(ticket)
  @people.retain((other, _) => other != ticket)
}

// A listing has every counter and everyone inside, just as the earlier lines left them.
fn Auditor.check_listing(edit self, lines: [Text], now: Duration) {
  duties = lines
    .filter(line => line.starts_with("counter "))
    .map(line => (field(line, "counter"), field(line, "duty")))
  expect duties.size == @duties.size and Map.of_pairs(duties) == @duties

  inside = lines.filter(line => line.starts_with("inside "))
  expect inside.filter_map(line => field(line, "ticket").to_int()) == @people.keys()
  for at, person in @people.values() {
    @seen.increment("inside")
    expect_describes(inside[at], person)
    expect field(inside[at], "place") == person.step.name
    if person.step is :waiting {
      @check_wait(inside[at], @people.keys()[at], now)
    } else {
      expect field(inside[at], "counter") == person.counter
    }
  }
}

fn is_listed(line: Str) -> Bool { line.starts_with("counter ") or line.starts_with("inside ") }

// Whatever any forecast says, an answer that calls someone can't also tell them to wait.
fn Auditor.check_called_at_once(edit self, lines: [Text]) {
  // An absence is no part of the answer, and nor is the call that it makes way for.
  answer = lines[..lines.find_where(line => line.starts_with("absent ")) else lines.size]
  for at, line in answer {
    if not line.contains(" wait=") { continue }
    if answer[at..].any(later => later.starts_with("call ticket={field(line, "ticket")} ")) {
      expect field(line, "wait") == "0m"
      @seen.increment("called_with_{line.cut(' ').0}")
    }
  }
}

// Checks the lines that followed a command, or with "" those that came unasked.
pub fn Auditor.hear_all(edit self, command: Str, lines: [Text], now: Duration) {
  expect command == "" or not lines.is_empty()
  @check_called_at_once(lines)
  listing_at = if command == "status" { lines.find_where(is_listed) } else { none }
  for at, line in lines {
    if at == listing_at { @check_listing(lines, now) }
    if command != "status" or not is_listed(line) { @hear(command, line, now) }
  }

  expect @due_line is none

  // No counter stands idle while someone waits for it, and no call outlasts its wait.
  for counter, _ in @plan.counters {
    expect not (@is_free(counter) and @people.any((_, person) => @waits_for(person, counter)))
  }

  expect @people.all((_, person) => (@deadline(person) else now) >= now)
}

// After a restart, nothing has changed, and each open call is repeated with a whole wait.
pub fn Auditor.hear_restart(edit self, lines: [Text], now: Duration) {
  @check_listing(lines, now)
  var open_calls = List<Text>()
  for ticket, edit person in @people {
    person.first_called = none
    if person.step is :waiting | :served { continue }
    kind = if person.step is :called { "call" } else { "recall" }
    open_calls.push("{kind} ticket={ticket} counter={person.counter} service={person.stops[0]}")
    person.since = now
    @seen.increment("repeated_{kind}")
  }

  expect lines.filter(line => not is_listed(line) and not line.starts_with("board ")) == open_calls
}
