// How long each service has been taking.
import bytes { Bytes }
import ./plan { Plan }

const remembered = 10

// The latest times of each service, oldest first. They begin as the hall file's usual time, so that
// the day's first visit doesn't set the pace alone.
pub type Pace { recent: Map<Text, List<Duration>> }

pub Pace is Bytes

pub fn Pace.new(plan: Plan) -> Pace {
  claim every name, _ in plan.services { result.mean(name) is not none }

  var recent = Map<Text, List<Duration>>()
  for name, service in plan.services {
    recent[name] = List.filled(remembered, 1m * service.minutes)
  }

  Pace { recent }
}

// A very long time is most likely a late `done`, so it's cut short. The limit rises with the
// expected time, so a service that really has slowed down is still followed.
pub fn Pace.record(edit self, service: Str, took: Duration, usual: Duration) {
  require took >= 0s

  longest = max(usual, @expected(service)) * 3
  edit times = @recent[service]
  _ = times.remove(0)
  times.push(min(took, longest))
}

// The mean of a service's last ten, in whole microseconds. A Duration's sum stops at its limit.
pub spec fn Pace.mean(self, service: Str) -> Int? {
  times = try @recent.get(service)
  if times.any(took => took < 0s) { return none }
  min(times.sum(took => took.micros()), 1 << 60) / 10
}

pub fn Pace.expected(self, service: Str) -> Duration {
  claim if @mean(service) is some(mean) { result.micros() == mean }

  var total = 0s
  times = @recent[service]
  for at, took in times {
    invariant if times.all(time => time >= 0s) {
      total >= 0s and total.micros() == min(times[..at].sum(time => time.micros()), 1 << 60)
    }

    total += took
  }

  total / remembered
}
