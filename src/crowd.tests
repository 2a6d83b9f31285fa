// Makes up an afternoon's appointments, and what its visitors and clerks send.
import random
import ./auditor { Auditor }
import ./plan { Plan }
import ./samples { booking, sample_plan, time_at }

fn some_stops(edit rng: random.Rng) -> List<Text> {
  List.filled_by(1 + rng.below(3), _ => if rng.below(2) == 0 { "rfc" } else { "pay" })
}

// The sample hall, with an appointment every ten minutes from 14:00 to 15:20.
pub fn booked_plan(edit rng: random.Rng) -> Plan {
  var plan = Plan {
    ..sample_plan(),
    max_appointments_running: 1 + rng.below(3),
    appointments: Map(),
  }

  for n in 0..9 {
    plan.appointments["a{n}"] = booking(14h + 10m * n, some_stops(edit rng))
  }

  plan
}

// The same, with other skills, service times and settings.
pub fn odd_plan(edit rng: random.Rng) -> Plan {
  var plan = Plan {
    ..booked_plan(edit rng),
    closes: time_at(15h + 21m + 1m * rng.below(60)),
    call_seconds: 30 + 30 * rng.below(4),
    early_minutes: rng.below(60),
    late_minutes: rng.below(120),
  }

  for _, edit service in plan.services { service.minutes = 1 + rng.below(12) }
  for counter in ["1", "2"] {
    plan.counters[counter] = some_stops(edit rng).map(stop => stop)
  }

  plan
}

// Everyone comes on time and when called, and each service takes its usual time.
fn orderly_commands(auditor: Auditor, now: Duration) -> List<Text> {
  auditor.plan.appointments.filter_map((name, appointment) => {
    if plan.since_midnight(appointment.at) == now { "appointment {name}" } else { none }
  })
    + auditor.people.filter_map((ticket, person) => match person.step {
      :called | :recalled => "here {person.counter} {ticket}"
      :served if now - person.since >= 1m * auditor.plan.services[person.stops[0]].minutes =>
        "done {person.counter} {ticket}"
      else => none
    })
}

// Breaks, people who give up, and notices from the wrong counter.
fn stray_command(edit rng: random.Rng) -> Text {
  counter = 1 + rng.below(3)
  ticket = 1 + rng.below(30)
  match rng.below(12) {
    0 => "pause {counter}"
    1 => "close {counter}"
    2 => "leave {ticket}"
    3 => "here {counter} {ticket}"
    4 => "done {counter} {ticket}"
    5 => "appointment a{rng.below(10)}"
    6 => "status"
    else => "open {counter}"
  }
}

// In a disorderly hall, people miss their calls and send stray commands.
pub type Conduct = orderly | disorderly

// What's sent in one half minute.
pub fn next_commands(
  edit rng: random.Rng,
  auditor: Auditor,
  now: Duration,
  conduct: Conduct,
) -> List<Text> {
  var lines = orderly_commands(auditor, now)
  if rng.below(4) == 0 {
    lines.push("walk-in w{rng.below(60)} {some_stops(edit rng).join(" ")}")
  }

  if conduct is :disorderly {
    lines.retain(_ => rng.below(3) == 0)
    lines.push(stray_command(edit rng))
    rng.shuffle(edit lines)
  }

  lines
}

// A `route` or a `send`, which is mostly for someone inside, and now and then a bad one.
pub fn change_of_stops(edit rng: random.Rng, auditor: Auditor) -> Text {
  tickets = if rng.below(2) == 0 {
    auditor.people.keys()
  } else {
    auditor.people.filter((_, person) => person.step is not :waiting).keys()
  }

  ticket = rng.choice(tickets) else 0
  person = auditor.people.get(ticket)
  stops = match rng.below(12) {
    0 => List<Text>()
    1 => some_stops(edit rng) + ["visa"]
    2..=4 => (person?.stops else []).reversed()
    else => some_stops(edit rng)
  }

  if rng.below(3) > 0 { return "route {ticket} {stops.join(" ")}" }
  counter: Text = if person is some(one) and one.step is :served and rng.below(4) > 0 {
    one.counter
  } else {
    "{1 + rng.below(4)}"
  }

  "send {counter} {ticket} {stops.join(" ")}"
}

// A `priority`, which is mostly for someone inside.
pub fn marking(edit rng: random.Rng, auditor: Auditor) -> Text {
  inside = rng.choice(auditor.people.keys()) else 0
  "priority {if rng.below(8) == 0 { rng.below(30) } else { inside }}"
}
