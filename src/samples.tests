// A small hall that the tests share, and helpers that several of them need.
import json
import time { TimeOfDay }
import ./notices { Notice }
import ./plan { Appointment, Plan }

pub const hall_file = """
  \{
    "closes": "16:00",
    "max_appointments_running": 2,
    "services": \{"rfc": \{"minutes": 10}, "pay": \{"minutes": 5}},
    "counters": \{"3": ["rfc", "pay"], "1": ["rfc"], "2": ["pay"]},
    "appointments": \{"eva": \{"at": "14:00", "stops": ["pay", "rfc"]}}
  }
  """

pub fn sample_plan() -> Plan {
  json.decode_strict<Plan>(hall_file) catch e { panic("{e}") }
}

pub fn time_at(since_midnight: Duration) -> TimeOfDay {
  TimeOfDay.from_ms_since_midnight(since_midnight.ms())
}

pub fn booking(at: Duration, take stops: List<Text>) -> Appointment {
  Appointment { at: time_at(at), stops }
}

pub fn lines_of(notices: [Notice]) -> List<Text> { notices.map(notice => notice.line()) }
