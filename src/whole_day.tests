// Plays busy afternoons with many visitors and clerks acting at once, and has them audited.
import random
import time { TimeOfDay }
import ./auditor { Auditor }
import ./day { Day }
import ./notices { Notice }
import ./plan { Appointment, Plan }
import ./samples { sample_plan }

fn some_stops(edit rng: random.Rng) -> List<Text> {
  List.filled_by(1 + rng.below(3), _ => if rng.below(2) == 0 { "rfc" } else { "pay" })
}

// The sample hall, with an appointment every ten minutes from 14:00 to 15:20.
fn booked_plan(edit rng: random.Rng) -> Plan {
  var plan = Plan {
    ..sample_plan(),
    max_appointments_running: 1 + rng.below(3),
    appointments: Map(),
  }

  for n in 0..9 {
    at = TimeOfDay.from_ms_since_midnight((14h + 10m * n).ms())
    plan.appointments["a{n}"] = Appointment { at, stops: some_stops(edit rng) }
  }

  plan
}

// Everyone comes on time and when called, and each service takes its usual time.
fn orderly_commands(auditor: Auditor, now: Duration) -> List<Text> {
  auditor.plan.appointments.filter_map((name, appointment) => {
    if plan.since_midnight(appointment.at) == now { "appointment {name}" } else { none }
  })
    + auditor.people.filter_map((ticket, person) => match person.step {
      :called | :recalled => "here {person.counter} {ticket}"
      :served if now - person.since >= 1m * auditor.plan.services[person.stops[0]].minutes =>
        "done {person.counter} {ticket}"
      else => none
    })
}

// Breaks, people who give up, and notices from the wrong counter.
fn stray_command(edit rng: random.Rng) -> Text {
  counter = 1 + rng.below(3)
  ticket = 1 + rng.below(30)
  match rng.below(12) {
    0 => "pause {counter}"
    1 => "close {counter}"
    2 => "leave {ticket}"
    3 => "here {counter} {ticket}"
    4 => "done {counter} {ticket}"
    5 => "appointment a{rng.below(10)}"
    6 => "status"
    else => "open {counter}"
  }
}

fn lines_of(notices: [Notice]) -> List<Text> { notices.map(notice => notice.line()) }

// Returns the time at which the day ended, and how many notices of each kind it had.
fn play(seed: u64, is_orderly: Bool) -> (Duration, Map<Text, Int>) {
  var rng = random.new(seed)
  var auditor = Auditor.new(booked_plan(edit rng))
  var hall = Day.new(auditor.plan), now = 14h
  for line in ["open 1", "open 2", "open 3"] {
    auditor.hear_all(line, lines_of(hall.handle(line, now)), now)
  }

  while not hall.is_over() {
    expect now < 24h
    var lines = orderly_commands(auditor, now)
    if rng.below(4) == 0 {
      lines.push("walk-in w{rng.below(60)} {some_stops(edit rng).join(" ")}")
    }

    if not is_orderly {
      lines.retain(_ => rng.below(3) == 0)
      lines.push(stray_command(edit rng))
      rng.shuffle(edit lines)
    }

    for line in lines {
      auditor.hear_all(line, lines_of(hall.handle(line, now)), now)
    }

    auditor.hear_all("", lines_of(hall.advance(now)), now)
    if not hall.is_over() { now += 30s }
  }

  expect auditor.people.is_empty() and now >= 16h
  (now, auditor.seen)
}

test "the rules hold through absences, breaks and stray notices" {
  var seen = Set<Text>()
  for seed in 0..100 { seen.extend(play(u64(seed), is_orderly: false).1.keys()) }
  expect ["recall", "absent", "withdrawn", "next", "left", "refused", "rejected", "inside"].all(
    kind => seen.has(kind)
  )
}

test "a crowded day that goes as expected fills up, and still ends close to closing time" {
  var overtime = 0s
  for seed in 0..100 {
    (end, seen) = play(u64(seed), is_orderly: true)
    expect seen.has("refused") and seen["finished"] == seen["ticket"] and seen["ticket"] >= 15

    // Though all the work fits, one person's stops can't overlap. So the day may run over by the
    // longest visit, which is three stops of ten minutes.
    expect end <= 16h + 30m
    overtime += end - 16h
  }

  expect overtime / 100 <= 7m
}
