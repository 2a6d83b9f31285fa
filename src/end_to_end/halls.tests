// Hall files for the tests that run the real main.
import server/scenarios

// The services, counters and appointments are each the members of a JSON object.
pub data Hall {
  services: Text,
  counters: Text,
  appointments: Text = "",
  limit: Int = 1,  // On appointments running.
  closes: Text = "16:00",
}

pub const one_counter = Hall { services: `"rfc": {"minutes": 10}`, counters: `"1": ["rfc"]` }

pub const two_specialists = Hall {
  services: `"rfc": {"minutes": 10}, "pago": {"minutes": 5}`,
  counters: `"1": ["rfc"], "2": ["pago"]`,
}

pub const three_specialists = Hall {
  services: `"rfc": {"minutes": 10}, "pago": {"minutes": 5}, "efirma": {"minutes": 20}`,
  counters: `"1": ["rfc"], "2": ["pago"], "3": ["efirma"]`,
}

pub const rfc_and_pay = Hall {
  services: `"rfc": {"minutes": 10}, "pay": {"minutes": 5}`,
  counters: `"1": ["rfc"], "2": ["pay"]`,
  limit: 2,
}

// Its second counter is the only one for efirma.
pub const example_hall = Hall {
  services: `"rfc": {"minutes": 10}, "efirma": {"minutes": 20}`,
  counters: `"1": ["rfc"], "2": ["rfc", "efirma"]`,
  limit: 2,
}

pub fn write_hall(hall: Hall) {
  scenarios.write_file(
    "hall.json",
    """
      \{
        "closes": "{hall.closes}",
        "max_appointments_running": {hall.limit},
        "services": \{{hall.services}},
        "counters": \{{hall.counters}},
        "appointments": \{{hall.appointments}}
      }
      """,
  )
}
