// The hall file: what the hall offers today, and the settings for calling.
import json { Json }
import time { TimeOfDay }

// A name is one word of a command or a notice, so it can't hold what separates their parts.
pub type Name = Text where is_name(it), "must be one word, without = , or \""

fn is_name(text: Str) -> Bool {
  not text.is_empty()
    and text.chars.all(c => not (c.is_space() or c.is_unsafe_to_print() or c is '=' | ',' | '"'))
}

pub type Positive = Int where it >= 1

pub data Service {
  minutes: Positive,  // How long it usually takes.
}

pub data Plan {
  closes: TimeOfDay,
  max_appointments_running: Positive,
  call_seconds: Positive = 60,
  services: Map<Name, Service>,
  counters: Map<Name, List<Name>>,  // The services that each one handles.
}

pub Plan is Json

pub fn since_midnight(time: TimeOfDay) -> Duration { Duration.from_ms(time.ms_since_midnight()) }

pub fn Plan.closing_time(self) -> Duration { since_midnight(@closes) }

// Describes the first place where the file's parts don't fit together.
pub fn Plan.problem(self) -> Text? {
  if @services.is_empty() { return "there are no services" }

  for counter, skills in @counters {
    if skills.is_empty() { return "counter {counter} handles no service" }
    if @first_unknown(skills) is some(service) {
      return "counter {counter} handles {service}, which isn't a service"
    }
  }

  for service, _ in @services {
    if not @counters.any((_, skills) => skills.has(service)) {
      return "no counter handles {service}"
    }
  }

  none
}

pub fn Plan.first_unknown(self, services: [Text]) -> Text? {
  services.first_where(service => not @services.has(service))
}
