// The hall file: what the hall offers today, and the settings for calling.
import json { Json }
import time { TimeOfDay }
import ./floor { Stops }

// A name is one word of a command or a notice, so it can't hold what separates their parts.
pub type Name = Text where is_name(it), "must be one word, without = , or \""

fn is_name(text: Str) -> Bool {
  not text.is_empty()
    and text.chars.all(c => not (c.is_space() or c.is_unsafe_to_print() or c is '=' | ',' | '"'))
}

pub type Positive = Int where it >= 1
pub type Minutes = Int where it >= 0

pub data Service {
  minutes: Positive,  // How long it usually takes.
}

pub data Appointment { at: TimeOfDay, stops: Stops }

pub data Plan {
  closes: TimeOfDay,
  max_appointments_running: Positive,
  call_seconds: Positive = 60,
  early_minutes: Minutes = 30,  // How long before an appointment its check-in begins.
  late_minutes: Minutes = 10,   // How late someone may be, and still count as an appointment.
  services: Map<Name, Service>,
  counters: Map<Name, List<Name>>,               // The services that each one handles.
  appointments: Map<Name, Appointment> = Map(),  // By visitor.
}

pub Plan is Json

pub fn since_midnight(time: TimeOfDay) -> Duration { Duration.from_ms(time.ms_since_midnight()) }

pub fn Plan.closing_time(self) -> Duration { since_midnight(@closes) }

pub fn Plan.check_in_begins(self, appointment: Appointment) -> Duration {
  since_midnight(appointment.at) - 1m * @early_minutes
}

pub fn Plan.is_late(self, appointment: Appointment, now: Duration) -> Bool {
  now > since_midnight(appointment.at) + 1m * @late_minutes
}

// Describes the first place where the file's parts don't fit together.
pub fn Plan.problem(self) -> Text? {
  if @services.is_empty() { return "there are no services" }

  for counter, skills in @counters {
    if skills.is_empty() { return "counter {counter} handles no service" }
    if @first_unknown(skills) is some(service) {
      return "counter {counter} handles {service}, which isn't a service"
    }
  }

  for service, _ in @services {
    if not @counters.any((_, skills) => skills.has(service)) {
      return "no counter handles {service}"
    }
  }

  for visitor, appointment in @appointments {
    if @first_unknown(appointment.stops) is some(service) {
      return "{visitor}'s appointment needs {service}, which isn't a service"
    }

    if since_midnight(appointment.at) >= @closing_time() {
      return "{visitor}'s appointment isn't before closing time"
    }
  }

  none
}

pub fn Plan.first_unknown(self, services: [Text]) -> Text? {
  services.first_where(service => not @services.has(service))
}
