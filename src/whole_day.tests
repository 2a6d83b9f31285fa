// Plays busy afternoons with many visitors and clerks acting at once, and has them audited.
import bytes
import random
import ./auditor { Auditor }
import ./crowd { Conduct, booked_plan, change_of_stops, marking, next_commands, odd_plan }
import ./day { Day }
import ./notices { Notice }
import ./plan { Plan, since_midnight }
import ./samples { booking, lines_of }

// Stands in for the worker, which only saves the day when there's something to print.
type Hall { day: Day, saved: Day, auditor: Auditor, rng: random.Rng }

// The seed draws the hall file, and then all that happens in the hall.
fn Hall.new(seed: u64, draw_plan: fn(edit random.Rng) -> Plan) -> Hall {
  var rng = random.new(seed)
  plan = draw_plan(edit rng)
  Hall { day: Day.new(plan), saved: Day.new(plan), auditor: Auditor.new(plan), rng }
}

fn Hall.announce(edit self, command: Str, notices: [Notice], now: Duration) {
  if not notices.is_empty() { @saved = @day }
  @auditor.hear_all(command, lines_of(notices), now)
  @day.mark_printed(notices, now)
}

fn Hall.send(edit self, command: Str, now: Duration) {
  notices = @day.handle(command, now)
  @announce(command, notices, now)
}

fn Hall.advance(edit self, now: Duration) {
  notices = @day.advance(now)
  @announce("", notices, now)
}

fn Hall.restart(edit self, now: Duration) {
  @day = bytes.try_decode<Day>(bytes.encode(@saved)) else panic("a saved day reads back")
  notices = @day.resume(now)
  @auditor.hear_restart(lines_of(notices), now)
  @day.mark_printed(notices, now)
}

fn Hall.open_counters(edit self, now: Duration) {
  for counter in 1..=3 { @send("open {counter}", now) }
}

fn Hall.hear_crowd(edit self, conduct: Conduct, now: Duration) {
  for line in next_commands(edit @rng, @auditor, now, conduct) { @send(line, now) }
}

// Commands that the crowd doesn't send.
type Extra = changes_of_stops | marks

fn Hall.maybe_send(edit self, extra: Extra, one_in: Int, now: Duration) {
  if @rng.below(one_in) != 0 { return }
  line = match extra {
    :changes_of_stops => change_of_stops(edit @rng, @auditor)
    :marks => marking(edit @rng, @auditor)
  }

  @send(line, now)
}

// When a day ended, and how many notices of each kind it had.
data Played { end: Duration, seen: Map<Text, Int> }

// Plays an afternoon to its end. If it's disorderly, the worker is restarted now and then too.
fn Hall.play(take self, conduct: Conduct, extras: [Extra] = []) -> Played {
  var now = 14h
  @open_counters(now)

  while not @day.is_over() {
    expect now < 24h
    if conduct is :disorderly and @rng.below(25) == 0 {
      now += 30s * @rng.below(8)  // The worker may be down for longer than a call and a recall.
      @restart(now)
    }

    @hear_crowd(conduct, now)
    if extras.has(:changes_of_stops) { @maybe_send(:changes_of_stops, one_in: 3, now) }
    if extras.has(:marks) { @maybe_send(:marks, one_in: 10, now) }
    @advance(now)
    if not @day.is_over() { now += 30s }
  }

  expect @auditor.people.is_empty() and now >= since_midnight(@auditor.plan.closes)
  Played { end: now, seen: @auditor.seen }
}

// In a hall with other skills, service times and settings, each ticket has to come to an end. In an
// orderly one, that's `finished`.
fn expect_no_ticket_lost(seed: u64, conduct: Conduct, extras: [Extra]) {
  seen = Hall(seed, odd_plan).play(conduct, extras).seen
  ended = ["finished", "absent", "left"].sum(kind => seen.get(kind) else 0)
  expect ended == (seen.get("ticket") else 0)
  if conduct is :orderly { expect seen["finished"] == ended }
}

fn alternating(seed: Int) -> Conduct {
  if seed % 2 == 0 { :orderly } else { :disorderly }
}

test "the rules hold through absences, breaks, stray notices and restarts" {
  var seen = Set<Text>()
  for seed in 0..100 {
    seen.extend(Hall(u64(seed), booked_plan).play(:disorderly).seen.keys())
  }

  expect ["recall", "absent", "withdrawn", "next", "left", "refused", "rejected", "inside"].all(
    kind => seen.has(kind)
  )
  expect seen.has("repeated_call") and seen.has("repeated_recall")
}

test "the rules hold with other skills, service times and settings" (seed: u64, conduct: Conduct) {
  expect_no_ticket_lost(seed, conduct, [])
}

test "the rules hold while clerks change stops, and each kind of answer comes up" {
  var seen = Set<Text>()
  for seed in 0..60 {
    played = Hall(u64(seed), booked_plan).play(alternating(seed), [:changes_of_stops])
    seen.extend(played.seen.keys())
  }

  for step in ["waiting", "called", "recalled", "served", "from_call", "after_closing"] {
    expect seen.has("routed_{step}")
  }

  expect seen.has("sent")
  for reason in ["closed", "full", "unstaffed"] { expect seen.has("not_routed_{reason}") }
  for reason in [
    "bad_command",
    "unknown_counter",
    "unknown_ticket",
    "not_served_here",
    "unknown_service",
    "no_stops",
  ] {
    expect seen.has("change_{reason}")
  }
}

test "changes of stops keep the rules in other halls, and lose no ticket" (
  seed: u64,
  conduct: Conduct,
) {
  expect_no_ticket_lost(seed, conduct, [:changes_of_stops])
}

test "the rules hold while the front desk marks visitors, and each case comes up" {
  var seen = Set<Text>()
  for seed in 0..60 {
    extras: List<Extra> = if seed % 3 == 0 { [:changes_of_stops, :marks] } else { [:marks] }
    played = Hall(u64(seed), booked_plan).play(alternating(seed), extras)
    seen.extend(played.seen.keys())
  }

  for step in ["waiting", "called", "recalled", "served", "again", "after_closing"] {
    expect seen.has("marked_{step}")
  }

  for order in ["passed_earlier", "passed_appointment", "held_by_limit"] {
    expect seen.has("mark_{order}")
  }
}

test "marks keep the rules in other halls, and lose no ticket" (
  seed: u64,
  conduct: Conduct,
  changes_stops: Bool,
) {
  expect_no_ticket_lost(
    seed,
    conduct,
    if changes_stops { [:changes_of_stops, :marks] } else { [:marks] },
  )
}

// Sends a backlog, all at one instant. Its services take no time, so in the end a counter that's
// busy is expected to be free at once.
fn Hall.play_backlog(take self, restarts: Bool = false) -> Map<Text, Int> {
  now = 14h + 1m * @rng.below(80)
  @open_counters(now)

  for _ in 0..200 {
    if restarts and @rng.below(10) == 0 { @restart(now) }
    @hear_crowd(:disorderly, now)
    @maybe_send(:changes_of_stops, one_in: 8, now)
    @maybe_send(:marks, one_in: 20, now)
    ticket = @rng.choice(@auditor.people.keys()) else continue
    person = copy @auditor.people[ticket]
    if person.step is :served { @send("done {person.counter} {ticket}", now) }
  }

  @auditor.seen
}

test "whoever is called at once is told no wait, even when services take no time" {
  var seen = Set<Text>()
  for seed in 0..60 { seen.extend(Hall(u64(seed), odd_plan).play_backlog().keys()) }
  for answer in ["ticket", "next", "routed"] { expect seen.has("called_with_{answer}") }
}

test "just the services that span no restart are counted, though the clock stands still" {
  var seen = Set<Text>()
  for seed in 0..40 {
    seen.extend(Hall(u64(seed), odd_plan).play_backlog(restarts: true).keys())
  }

  expect seen.has("timed_done") and seen.has("untimed_done")
}

test "waits and refusals are right after a late done" {
  var late = 0
  for seed in 0..100 {
    seen = Hall(u64(seed), odd_plan).play(:disorderly).seen
    late += seen.get("late_done") else 0
  }

  expect late >= 20
}

test "a day ends even if everyone is absent or gives up" {
  seen = Hall(14914305704671946755, odd_plan).play(:disorderly).seen
  expect seen["ticket"] == seen["absent"] + seen["left"]
}

test "a crowded day that goes as expected fills up, and still ends close to closing time" {
  var overtime = 0s
  for seed in 0..100 {
    Played { end, seen } = Hall(u64(seed), booked_plan).play(:orderly)
    expect seen.has("refused") and seen["finished"] == seen["ticket"] and seen["ticket"] >= 15

    // Though all the work fits, one person's stops can't overlap. So the day may run over by the
    // longest visit, which is three stops of ten minutes.
    expect end <= 16h + 30m
    overtime += end - 16h
  }

  expect overtime / 100 <= 7m
}

data Arrival { at: Duration, line: Text }

// When each visitor really finishes, if all come when called and each service takes its usual time.
// It's for visits of one stop.
fn real_finishes(plan: Plan, arrivals: [Arrival]) -> Map<Text, Duration> {
  var day = Day.new(plan), finishes = Map<Text, Duration>()
  var due = plan.counters.map((counter, _) => Arrival { at: 0s, line: "open {counter}" }) + arrivals
  while due.find_min_by(one => one.at) is some(first) {
    next = due.remove(first)
    for notice in day.handle(next.line, next.at) {
      :call(ticket, counter, service) = notice else continue
      end = next.at + 1m * plan.services[service].minutes
      finishes[day.floor.visitors[ticket].name] = end
      due.push(Arrival { at: next.at, line: "here {counter} {ticket}" })
      due.push(Arrival { at: end, line: "done {counter} {ticket}" })
    }
  }

  finishes
}

// This uses no forecast. Everyone comes at a millisecond of their own, since the order of two lines
// in one instant can't be foreseen.
test "on a punctual day, no walk-in makes anyone finish after closing, or later still" (seed: u64) {
  var rng = random.new(seed)
  var plan = Plan { ..odd_plan(edit rng), appointments: Map() }
  var booked = List<Arrival>(), walk_ins = List<Arrival>()
  for n in 0..40 {
    at = plan.closing_time() - 1m * (1 + rng.below(60)) + 1ms * n
    service = if rng.below(2) == 0 { "rfc" } else { "pay" }
    if rng.below(3) == 0 {
      plan.appointments["a{n}"] = booking(at, [service])
      booked.push(Arrival { at, line: "appointment a{n}" })
    } else {
      walk_ins.push(Arrival { at, line: "walk-in w{n} {service}" })
    }
  }

  walk_ins.sort_by(one => one.at)
  var without = real_finishes(plan, booked)
  for count in 1..=walk_ins.size {
    finishes = real_finishes(plan, booked + walk_ins[..count])

    // A service in hand is always expected to need another minute. So in its last one, even a
    // punctual day doesn't go as expected.
    came = walk_ins[count - 1].at
    if not without.any((_, end) => came < end < came + 1m) {
      for name, end in finishes {
        expect end <= plan.closing_time() or (without.get(name) is some(was) and end <= was)
      }
    }

    without = finishes
  }
}
