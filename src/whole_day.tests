// Plays busy afternoons with many visitors and clerks acting at once, and has them audited.
import bytes
import random
import ./auditor { Auditor }
import ./crowd { booked_plan, change_of_stops, marking, next_commands, odd_plan }
import ./day { Day }
import ./notices { Notice }
import ./plan { Plan, since_midnight }
import ./samples { booking, lines_of }

// Stands in for the worker, which only saves the day when there's something to print.
type Hall { day: Day, saved: Day, auditor: Auditor }

fn Hall.announce(edit self, command: Str, notices: [Notice], now: Duration) {
  if not notices.is_empty() { @saved = @day }
  @auditor.hear_all(command, lines_of(notices), now)
  @day.mark_printed(notices, now)
}

fn Hall.send(edit self, command: Str, now: Duration) {
  notices = @day.handle(command, now)
  @announce(command, notices, now)
}

fn Hall.advance(edit self, now: Duration) {
  notices = @day.advance(now)
  @announce("", notices, now)
}

fn Hall.restart(edit self, now: Duration) {
  @day = bytes.try_decode<Day>(bytes.encode(@saved)) else panic("a saved day reads back")
  notices = @day.resume(now)
  @auditor.hear_restart(lines_of(notices), now)
  @day.mark_printed(notices, now)
}

// Returns the time at which the day ended, and how many notices of each kind it had.
fn play(
  seed: u64,
  is_orderly: Bool,
  is_odd_hall: Bool = false,
  changes_stops: Bool = false,
  marks: Bool = false,
) -> (Duration, Map<Text, Int>) {
  var rng = random.new(seed)
  plan = if is_odd_hall { odd_plan(edit rng) } else { booked_plan(edit rng) }
  var hall = Hall { day: Day.new(plan), saved: Day.new(plan), auditor: Auditor.new(plan) }
  var now = 14h
  for counter in 1..=3 { hall.send("open {counter}", now) }

  while not hall.day.is_over() {
    expect now < 24h
    if not is_orderly and rng.below(25) == 0 {
      now += 30s * rng.below(8)  // The worker may be down for longer than a call and a recall.
      hall.restart(now)
    }

    for line in next_commands(edit rng, hall.auditor, now, is_orderly) { hall.send(line, now) }
    if changes_stops and rng.below(3) == 0 {
      hall.send(change_of_stops(edit rng, hall.auditor), now)
    }

    if marks and rng.below(10) == 0 { hall.send(marking(edit rng, hall.auditor), now) }
    hall.advance(now)
    if not hall.day.is_over() { now += 30s }
  }

  expect hall.auditor.people.is_empty() and now >= since_midnight(plan.closes)
  (now, hall.auditor.seen)
}

test "the rules hold through absences, breaks, stray notices and restarts" {
  var seen = Set<Text>()
  for seed in 0..100 { seen.extend(play(u64(seed), is_orderly: false).1.keys()) }
  expect ["recall", "absent", "withdrawn", "next", "left", "refused", "rejected", "inside"].all(
    kind => seen.has(kind)
  )
  expect seen.has("repeated_call") and seen.has("repeated_recall")
}

test "the rules hold with other skills, service times and settings" (seed: u64, is_orderly: Bool) {
  (_, seen) = play(seed, is_orderly, is_odd_hall: true)
  ended = ["finished", "absent", "left"].sum(kind => seen.get(kind) else 0)
  expect ended == (seen.get("ticket") else 0)
  if is_orderly { expect seen["finished"] == ended }
}

test "the rules hold while clerks change stops, and each kind of answer comes up" {
  var seen = Set<Text>()
  for seed in 0..60 {
    (_, counts) = play(u64(seed), is_orderly: seed % 2 == 0, changes_stops: true)
    seen.extend(counts.keys())
  }

  for step in ["waiting", "called", "recalled", "served", "from_call", "after_closing"] {
    expect seen.has("routed_{step}")
  }

  expect seen.has("sent")
  for reason in ["closed", "full", "unstaffed"] { expect seen.has("not_routed_{reason}") }
  for reason in [
    "bad_command",
    "unknown_counter",
    "unknown_ticket",
    "not_served_here",
    "unknown_service",
    "no_stops",
  ] {
    expect seen.has("change_{reason}")
  }
}

test "changes of stops keep the rules in other halls, and lose no ticket" (
  seed: u64,
  is_orderly: Bool,
) {
  (_, seen) = play(seed, is_orderly, is_odd_hall: true, changes_stops: true)
  ended = ["finished", "absent", "left"].sum(kind => seen.get(kind) else 0)
  expect ended == (seen.get("ticket") else 0)
}

test "the rules hold while the front desk marks visitors, and each case comes up" {
  var seen = Set<Text>()
  for seed in 0..60 {
    (_, counts) =
      play(u64(seed), is_orderly: seed % 2 == 0, changes_stops: seed % 3 == 0, marks: true)
    seen.extend(counts.keys())
  }

  for step in ["waiting", "called", "recalled", "served", "again", "after_closing"] {
    expect seen.has("marked_{step}")
  }

  for order in ["passed_earlier", "passed_appointment", "held_by_limit"] {
    expect seen.has("mark_{order}")
  }
}

test "marks keep the rules in other halls, and lose no ticket" (
  seed: u64,
  is_orderly: Bool,
  changes_stops: Bool,
) {
  (_, seen) = play(seed, is_orderly, is_odd_hall: true, changes_stops: changes_stops, marks: true)
  ended = ["finished", "absent", "left"].sum(kind => seen.get(kind) else 0)
  expect ended == (seen.get("ticket") else 0)
}

// Sends a backlog, all at one instant. Its services take no time, so in the end a counter that's
// busy is expected to be free at once.
fn play_backlog(seed: u64, restarts: Bool = false) -> Map<Text, Int> {
  var rng = random.new(seed)
  plan = odd_plan(edit rng)
  var hall = Hall { day: Day.new(plan), saved: Day.new(plan), auditor: Auditor.new(plan) }
  now = 14h + 1m * rng.below(80)
  for counter in 1..=3 { hall.send("open {counter}", now) }

  for _ in 0..200 {
    if restarts and rng.below(10) == 0 { hall.restart(now) }
    for line in next_commands(edit rng, hall.auditor, now, is_orderly: false) {
      hall.send(line, now)
    }

    if rng.below(8) == 0 { hall.send(change_of_stops(edit rng, hall.auditor), now) }
    if rng.below(20) == 0 { hall.send(marking(edit rng, hall.auditor), now) }
    ticket = rng.choice(hall.auditor.people.keys()) else continue
    person = copy hall.auditor.people[ticket]
    if person.step is :served { hall.send("done {person.counter} {ticket}", now) }
  }

  hall.auditor.seen
}

test "whoever is called at once is told no wait, even when services take no time" {
  var seen = Set<Text>()
  for seed in 0..60 { seen.extend(play_backlog(u64(seed)).keys()) }
  for answer in ["ticket", "next", "routed"] { expect seen.has("called_with_{answer}") }
}

test "just the services that span no restart are counted, though the clock stands still" {
  var seen = Set<Text>()
  for seed in 0..40 { seen.extend(play_backlog(u64(seed), restarts: true).keys()) }
  expect seen.has("timed_done") and seen.has("untimed_done")
}

test "waits and refusals are right after a late done" {
  var late = 0
  for seed in 0..100 {
    (_, seen) = play(u64(seed), is_orderly: false, is_odd_hall: true)
    late += seen.get("late_done") else 0
  }

  expect late >= 20
}

test "a day ends even if everyone is absent or gives up" {
  (_, seen) = play(14914305704671946755, is_orderly: false, is_odd_hall: true)
  expect seen["ticket"] == seen["absent"] + seen["left"]
}

test "a crowded day that goes as expected fills up, and still ends close to closing time" {
  var overtime = 0s
  for seed in 0..100 {
    (end, seen) = play(u64(seed), is_orderly: true)
    expect seen.has("refused") and seen["finished"] == seen["ticket"] and seen["ticket"] >= 15

    // Though all the work fits, one person's stops can't overlap. So the day may run over by the
    // longest visit, which is three stops of ten minutes.
    expect end <= 16h + 30m
    overtime += end - 16h
  }

  expect overtime / 100 <= 7m
}

data Arrival { at: Duration, line: Text }

// When each visitor really finishes, if all come when called and each service takes its usual time.
// It's for visits of one stop.
fn real_finishes(plan: Plan, arrivals: [Arrival]) -> Map<Text, Duration> {
  var day = Day.new(plan), finishes = Map<Text, Duration>()
  var due = plan.counters.map((counter, _) => Arrival { at: 0s, line: "open {counter}" }) + arrivals
  while due.find_min_by(one => one.at) is some(first) {
    next = due.remove(first)
    for notice in day.handle(next.line, next.at) {
      :call(ticket, counter, service) = notice else continue
      end = next.at + 1m * plan.services[service].minutes
      finishes[day.floor.visitors[ticket].name] = end
      due.push(Arrival { at: next.at, line: "here {counter} {ticket}" })
      due.push(Arrival { at: end, line: "done {counter} {ticket}" })
    }
  }

  finishes
}

// This uses no forecast. Everyone comes at a millisecond of their own, since the order of two lines
// in one instant can't be foreseen.
test "on a punctual day, no walk-in makes anyone finish after closing, or later still" (seed: u64) {
  var rng = random.new(seed)
  var plan = Plan { ..odd_plan(edit rng), appointments: Map() }
  var booked = List<Arrival>(), walk_ins = List<Arrival>()
  for n in 0..40 {
    at = plan.closing_time() - 1m * (1 + rng.below(60)) + 1ms * n
    service = if rng.below(2) == 0 { "rfc" } else { "pay" }
    if rng.below(3) == 0 {
      plan.appointments["a{n}"] = booking(at, [service])
      booked.push(Arrival { at, line: "appointment a{n}" })
    } else {
      walk_ins.push(Arrival { at, line: "walk-in w{n} {service}" })
    }
  }

  walk_ins.sort_by(one => one.at)
  var without = real_finishes(plan, booked)
  for count in 1..=walk_ins.size {
    finishes = real_finishes(plan, booked + walk_ins[..count])

    // A service in hand is always expected to need another minute. So in its last one, even a
    // punctual day doesn't go as expected.
    came = walk_ins[count - 1].at
    if not without.any((_, end) => came < end < came + 1m) {
      for name, end in finishes {
        expect end <= plan.closing_time() or (without.get(name) is some(was) and end <= was)
      }
    }

    without = finishes
  }
}
