// Estimates waits, by rehearsing the rest of the day from the hall as it stands.
part room

import ./floor { Duty, Floor, Ticket, Visitor }
import ./pace { Pace }
import ./plan { Appointment, Plan, since_midnight }
import ./rehearsal { Desk, Outcome, Party, Rehearsal, ServiceId }
import ./route { Route }

pub type Forecast {
  pub readonly plan: read Plan,
  pub readonly floor: read Floor,
  pub readonly pace: read Pace,
  pub readonly booked: List<Appointment>,  // Those who are still expected, earliest first.
  pub readonly now: Duration,
}

pub fn Forecast.new(
  plan: Plan,
  floor: Floor,
  pace: Pace,
  take booked: List<Appointment>,
  now: Duration,
) -> Forecast {
  booked.sort_by(appointment => since_midnight(appointment.at))
  Forecast { plan, floor, pace, booked, now }
}

// The forecast for the same time and appointments, from another floor.
pub fn Forecast.supposing(self, floor: Floor) -> Forecast { Forecast { ..self, floor } }

// A service that has run over is expected to need this much more.
const overrun = 1m

// When this visitor's counter should be done with them, if they're at one.
fn Forecast.busy_until(self, visitor: Visitor) -> Duration? {
  match visitor.place {
    :waiting => none
    :called(_, _) | :recalled(_, _) => @now + @pace.expected(visitor.next_stop())
    :served(_, since) => {
      expected = @pace.expected(visitor.next_stop())
      max(since + expected, @now + min(overrun, expected))
    }
  }
}

fn Forecast.ids(self, services: [Text]) -> List<ServiceId> {
  services.map(
    name => @plan.services.position(name) else panic("services are checked as they come in")
  )
}

// A wait only counts on the counters that are calling. Room counts on every counter that has a
// clerk, and takes one who is on a break to be back at once.
const calling: [Duty] = [:open]
const staffed: [Duty] = [:open, :paused]

// Its parties are those inside, in the floor's order, and then those who are booked.
fn Forecast.rehearsal(self, working: [Duty]) -> Rehearsal {
  var desks = @floor.counters.map(counter => Desk {
    skills: if working.has(counter.duty) { @ids(counter.skills) } else { [] },
    busy_until: none,
    appointments_running: counter.appointments_running,
  })

  var parties = List<Party>()
  for _, visitor in @floor.visitors {
    due = @busy_until(visitor)
    var stops = @ids(visitor.stops)
    if visitor.counter() is some(id) {
      desks[id].busy_until = due
      _ = stops.remove(0)
    }

    parties.push(Party { kind: visitor.kind, stops, due, is_marked: visitor.is_marked })
  }

  for appointment in @booked {
    due = since_midnight(appointment.at)
    parties.push(Party { kind: :appointment, stops: @ids(appointment.stops), due })
  }

  durations = @plan.services.map((name, _) => @pace.expected(name))
  Rehearsal { durations, max_appointments_running: @floor.max_appointments_running, desks, parties }
}

// How long until each waiting visitor is called. It leaves out those whom no open counter handles.
pub fn Forecast.waits(self) -> Map<Ticket, Duration> {
  calls = @rehearsal(calling).call_times(@now)
  var waits = Map<Ticket, Duration>()
  for at, ticket in @floor.visitors.keys() {
    if @floor.visitors[ticket].place is :waiting and calls[at].first() is some(call) {
      waits[ticket] = call - @now
    }
  }

  waits
}

// When a walk-in who came in now would be called to each of their stops.
fn Forecast.newcomer_calls(self, rehearsal: Rehearsal, stops: [Text]) -> List<Duration> {
  calls = rehearsal.call_times_with_walk_in(@ids(stops), @now)
  calls.last() else panic("the newcomer was just added")
}

// How long a walk-in who came in now would wait, if any open counter handles the service.
pub fn Forecast.walk_in_wait(self, service: Str) -> Duration? {
  @newcomer_calls(@rehearsal(calling), [copy service]).first().map(call => call - @now)
}
