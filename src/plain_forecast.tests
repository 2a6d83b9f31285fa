// A slow, plain way to play out the rest of the day, written from NOTES.md. The auditor holds the
// program's forecast to it, so it mustn't use forecast.stet or rehearsal.stet.
pub data Post { skills: List<Text>, free_at: Duration, appointments_running: Int, is_free: Bool }

pub data Guest {
  is_appointment: Bool,
  stops: List<Text>,
  ready: Duration,
  is_marked: Bool = false,
  is_waiting: Bool = false,
}

pub data Outlook {
  now: Duration,
  expected: Map<Text, Duration>,
  max_appointments_running: Int,
  posts: List<Post>,    // In the order in which they call.
  guests: List<Guest>,  // In order of arrival.
  is_as_expected: Bool = true,
}

// For each guest, when they're called to each stop that they reach.
pub fn Outlook.calls(self) -> List<List<Duration>> {
  var posts = copy @posts, guests = copy @guests, now = @now
  var calls = @guests.map(_ => List<Duration>())

  // As the day is expected to go, counters that are free now go first to those who wait here.
  var only_those_here = @is_as_expected
  loop {
    if not only_those_here {
      for edit guest in guests { guest.is_waiting = guest.ready <= now }
    }

    var has_called = false
    for edit post in posts {
      if post.free_at > now or (only_those_here and not post.is_free) { continue }
      is_at_limit = post.appointments_running >= @max_appointments_running
      at = guests.find_min_by(guest => (not waits_for(guest, post), rank(guest, is_at_limit)))
        else continue
      if not waits_for(guests[at], post) { continue }

      edit guest = guests[at]
      guest.is_waiting = false
      post.appointments_running = if guest.is_appointment {
        post.appointments_running + 1
      } else {
        0
      }

      post.free_at = now + @expected[guest.stops.remove(0)]
      guest.ready = post.free_at
      calls[at].push(now)
      has_called = true
    }

    if has_called or only_those_here {
      only_those_here = false
      continue
    }

    times = posts.map(post => post.free_at) + guests.map(guest => guest.ready)
    now = times.filter(time => time > now).min() else return calls
  }
}

// The lowest is called first. The limit counts for more than a mark, and a mark for more than a
// kind.
fn rank(guest: Guest, is_at_limit: Bool) -> (Bool, Bool, Bool) {
  (is_at_limit and guest.is_appointment, not guest.is_marked, not guest.is_appointment)
}

fn waits_for(guest: Guest, post: Post) -> Bool {
  guest.is_waiting and guest.stops.first() is some(stop) and post.skills.has(stop)
}

// The same hall, with every stop that's owed to anyone in line already.
pub fn Outlook.with_all_in_line(self) -> Outlook {
  var guests = List<Guest>()
  for guest in @guests {
    for stop in guest.stops {
      guests.push(Guest {
        is_appointment: false,
        stops: [stop],
        ready: @now,
        is_marked: guest.is_marked,
      })
    }
  }

  Outlook { ..self, guests, is_as_expected: false }
}

fn Outlook.with_newcomer(self, stops: [Text]) -> Outlook {
  newcomer = Guest { is_appointment: false, stops: copy stops, ready: @now, is_waiting: true }
  Outlook { ..self, guests: @guests + [newcomer] }
}

// When a walk-in who came in now would be called to each of these stops.
pub fn Outlook.newcomer_calls(self, stops: [Text]) -> List<Duration> {
  @with_newcomer(stops).calls()[@guests.size]
}

// Why that walk-in wouldn't be done by `closes`, in the words of a refusal.
pub fn Outlook.hindrance(self, stops: [Text], closes: Duration) -> Text? {
  @hindrance_at(@newcomer_calls(stops), stops, closes)
}

// The same, for anyone who would be called to their stops at these times.
pub fn Outlook.hindrance_at(self, calls: [Duration], stops: [Text], closes: Duration) -> Text? {
  for at, stop in stops {
    if at == calls.size { return "unstaffed service={stop}" }
    if calls[at] + @expected[stop] > closes { return "full service={stop}" }
  }

  none
}

// When each guest is done, if they get through all their stops.
fn Outlook.finishes(self) -> List<Duration?> {
  calls = @calls()
  List.filled_by(@guests.size, at => {
    stops = @guests[at].stops
    if calls[at].size < stops.size { return none }
    if stops.is_empty() { return @guests[at].ready }
    calls[at][stops.size - 1] + @expected[stops[stops.size - 1]]
  })
}

// Whether that walk-in would make anyone else finish both after `closes` and later than without
// them.
fn Outlook.pushes_anyone_late(self, stops: [Text], closes: Duration) -> Bool {
  with_them = @with_newcomer(stops).finishes()
  for at, without_them in @finishes() {
    if without_them is some(was) and with_them[at] is some(end) and end > closes and end > was {
      return true
    }
  }

  false
}

// If so, the refusal names the first stop at which their visit so far does that.
pub fn Outlook.harm_to_others(self, stops: [Text], closes: Duration) -> Text? {
  if not @pushes_anyone_late(stops, closes) { return none }
  for at, stop in stops {
    if @pushes_anyone_late(stops[..at + 1], closes) { return "full service={stop}" }
  }

  panic("the whole visit does")
}
