{
  "closes": "16:00",
  "max_appointments_running": 2,
  "services": {"rfc": {"minutes": 10}, "efirma": {"minutes": 20}},
  "counters": {"1": ["rfc"], "2": ["rfc", "efirma"]},
  "appointments": {"eva": {"at": "15:30", "stops": ["efirma"]}}
}
