// How long each service has been taking.
import bytes { Bytes }
import ./plan { Plan }

const remembered = 10

// The latest times of each service, oldest first. They begin as the hall file's usual time, so that
// the day's first visit doesn't set the pace alone.
pub type Pace { recent: Map<Text, List<Duration>> }

pub Pace is Bytes

pub fn Pace.new(plan: Plan) -> Pace {
  var recent = Map<Text, List<Duration>>()
  for name, service in plan.services {
    recent[name] = List.filled(remembered, 1m * service.minutes)
  }

  Pace { recent }
}

pub fn Pace.record(edit self, service: Str, took: Duration) {
  edit times = @recent[service]
  _ = times.remove(0)
  times.push(took)
}

pub fn Pace.expected(self, service: Str) -> Duration {
  var total = 0s
  for took in @recent[service] { total += took }
  total / remembered
}
