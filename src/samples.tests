// A small hall that the tests share.
import json
import ./plan { Plan }

pub const hall_file = """
  \{
    "closes": "16:00",
    "max_appointments_running": 2,
    "services": \{"rfc": \{"minutes": 10}, "pay": \{"minutes": 5}},
    "counters": \{"3": ["rfc", "pay"], "1": ["rfc"], "2": ["pay"]},
    "appointments": \{"eva": \{"at": "14:00", "stops": ["pay", "rfc"]}}
  }
  """

pub fn sample_plan() -> Plan {
  json.decode_strict<Plan>(hall_file) catch e { panic("{e}") }
}
