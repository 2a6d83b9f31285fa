// Plays busy afternoons with many visitors and clerks acting at once. An auditor, who sees only the
// hall file and the printed lines, checks the rules in NOTES.md.
import random
import time { TimeOfDay }
import ./day { Day }
import ./notices { Notice }
import ./plan { Appointment, Plan }
import ./samples { sample_plan }

type Step = waiting | called | recalled | served

data Person {
  is_appointment: Bool,
  arrived: Text,
  stops: List<Text>,
  step: Step = :waiting,
  counter: Text = "",
  since: Duration = 0s,
}

type Auditor {
  plan: Plan,
  people: Map<Int, Person> = Map(),
  open_counters: Set<Text> = Set(),
  calls: Map<Text, List<Bool>> = Map(),  // For each counter, which calls were of appointments.
  seen: Map<Text, Int> = Map(),
}

fn field(line: Str, name: Str) -> Text { copy (line.cut_text(" {name}=").1 else "").cut(' ').0 }

fn Auditor.waits_for(self, person: Person, counter: Str) -> Bool {
  person.step is :waiting and @plan.counters[counter].has(person.stops[0])
}

fn Auditor.is_free(self, counter: Str) -> Bool {
  @open_counters.has(counter)
    and @people.all((_, person) => person.step is :waiting or person.counter != counter)
}

fn Auditor.check_call(edit self, ticket: Int, counter: Str) {
  person = copy @people[ticket]
  expect @is_free(counter) and @waits_for(person, counter)

  others = @people.filter((other, rival) => other != ticket and @waits_for(rival, counter))
  expect others.all(
    (other, rival) => rival.is_appointment != person.is_appointment or other > ticket
  )

  edit calls = @calls.get_or_insert(counter, [])
  calls.push(person.is_appointment)
  latest = calls.last_items(@plan.max_appointments_running + 1)
  if latest.size > @plan.max_appointments_running
      and others.any((_, rival) => not rival.is_appointment) {
    expect latest.has(false)
  }
}

// Moves a person on, who has to be at this counter and at one of the steps in `from`.
fn Auditor.move(edit self, ticket: Int, counter: Str, from: [Step], to: Step, now: Duration) {
  edit person = @people[ticket]
  expect from.has(person.step) and (person.step is :waiting or person.counter == counter)
  person = Person { ..person, step: to, counter, since: now }
}

fn Auditor.hear(edit self, line: Str, now: Duration) {
  kind = line.cut(' ').0
  ticket = field(line, "ticket").to_int() else 0
  counter = field(line, "counter")
  @seen.increment(kind)
  match kind {
    "ticket" => {
      expect now < 16h and not @people.has(ticket)
      @people[ticket] = Person {
        is_appointment: field(line, "kind") == "appointment",
        arrived: field(line, "arrived"),
        stops: field(line, "stops").split(',').map(stop => copy stop),
      }
    }
    "counter" => if field(line, "duty") == "open" {
      @open_counters.add(counter)
    } else {
      @open_counters.swap_remove(counter)
    }
    "call" => {
      expect field(line, "service") == @people[ticket].stops[0]
      @check_call(ticket, counter)
      @move(ticket, counter, [:waiting], :called, now)
    }
    "recall" => {
      expect now == @people[ticket].since + 1m
      @move(ticket, counter, [:called], :recalled, now)
    }
    "absent" => {
      expect now == @people[ticket].since + 1m and @people[ticket].step is :recalled
      @people.swap_remove(ticket)
    }
    "withdrawn" => @move(ticket, counter, [:called, :recalled], :waiting, now)
    "serving" => @move(ticket, counter, [:called, :recalled], :served, now)
    "next" => {
      edit person = @people[ticket]
      expect person.step is :served and person.stops[1] == field(line, "service")
      _ = person.stops.remove(0)
      person.step = :waiting
    }
    "finished" => {
      expect @people[ticket].step is :served and @people[ticket].stops.size == 1
      @people.swap_remove(ticket)
    }
    "left" => @people.swap_remove(ticket)
    "inside" => expect field(line, "arrived") == @people[ticket].arrived
    else => {}
  }
}

fn Auditor.hear_all(edit self, notices: [Notice], now: Duration) {
  for notice in notices { @hear(notice.line(), now) }

  // No counter stands idle while someone waits for it.
  for counter, _ in @plan.counters {
    expect not (@is_free(counter) and @people.any((_, person) => @waits_for(person, counter)))
  }
}

fn some_stops(edit rng: random.Rng) -> List<Text> {
  List.filled_by(1 + rng.below(3), _ => if rng.below(2) == 0 { "rfc" } else { "pay" })
}

// The sample hall, with an appointment every ten minutes from 14:00 to 15:20.
fn booked_plan(edit rng: random.Rng) -> Plan {
  var plan = Plan {
    ..sample_plan(),
    max_appointments_running: 1 + rng.below(3),
    appointments: Map(),
  }

  for n in 0..9 {
    at = TimeOfDay.from_ms_since_midnight((14h + 10m * n).ms())
    plan.appointments["a{n}"] = Appointment { at, stops: some_stops(edit rng) }
  }

  plan
}

// Everyone comes on time and when called, and each service takes its usual time.
fn orderly_commands(auditor: Auditor, now: Duration) -> List<Text> {
  auditor.plan.appointments.filter_map((name, appointment) => {
    if plan.since_midnight(appointment.at) == now { "appointment {name}" } else { none }
  })
    + auditor.people.filter_map((ticket, person) => match person.step {
      :called | :recalled => "here {person.counter} {ticket}"
      :served if now - person.since >= 1m * auditor.plan.services[person.stops[0]].minutes =>
        "done {person.counter} {ticket}"
      else => none
    })
}

// Breaks, people who give up, and notices from the wrong counter.
fn stray_command(edit rng: random.Rng) -> Text {
  counter = 1 + rng.below(3)
  ticket = 1 + rng.below(30)
  match rng.below(12) {
    0 => "pause {counter}"
    1 => "close {counter}"
    2 => "leave {ticket}"
    3 => "here {counter} {ticket}"
    4 => "done {counter} {ticket}"
    5 => "appointment a{rng.below(10)}"
    6 => "status"
    else => "open {counter}"
  }
}

// Returns the time at which the day ended, and how many notices of each kind it had.
fn play(seed: u64, is_orderly: Bool) -> (Duration, Map<Text, Int>) {
  var rng = random.new(seed)
  var auditor = Auditor { plan: booked_plan(edit rng) }
  var hall = Day.new(auditor.plan), now = 14h
  for counter in 1..=3 { auditor.hear_all(hall.handle("open {counter}", now), now) }

  while not hall.is_over() {
    expect now < 24h
    var lines = orderly_commands(auditor, now)
    if rng.below(4) == 0 {
      lines.push("walk-in w{rng.below(60)} {some_stops(edit rng).join(" ")}")
    }

    if not is_orderly {
      lines.retain(_ => rng.below(3) == 0)
      lines.push(stray_command(edit rng))
      rng.shuffle(edit lines)
    }

    for line in lines { auditor.hear_all(hall.handle(line, now), now) }
    auditor.hear_all(hall.advance(now), now)
    if not hall.is_over() { now += 30s }
  }

  expect auditor.people.is_empty() and now >= 16h
  (now, auditor.seen)
}

test "the rules hold through absences, breaks and stray notices" {
  var seen = Set<Text>()
  for seed in 0..100 { seen.extend(play(u64(seed), is_orderly: false).1.keys()) }
  expect ["recall", "absent", "withdrawn", "next", "left", "refused", "rejected", "inside"].all(
    kind => seen.has(kind)
  )
}

test "a crowded day that goes as expected fills up, and still ends close to closing time" {
  var overtime = 0s
  for seed in 0..100 {
    (end, seen) = play(u64(seed), is_orderly: true)
    expect seen.has("refused") and seen["finished"] == seen["ticket"] and seen["ticket"] >= 15

    // Though all the work fits, one person's stops can't overlap. So the day may run over by the
    // longest visit, which is three stops of ten minutes.
    expect end <= 16h + 30m
    overtime += end - 16h
  }

  expect overtime / 100 <= 7m
}
