import ./floor { Counter, Floor }

test "two desks share a line, and a second stop waits for the first" {
  rehearsal = Rehearsal {
    durations: [10m, 5m, 1m],
    max_appointments_running: 2,
    desks: [
      Desk { skills: [0], busy_until: 9h + 3m, appointments_running: 0 },
      Desk { skills: [0, 1], busy_until: 9h, appointments_running: 0 },
    ],
    parties: [
      Party { kind: :walk_in, stops: [0, 1], due: 9h },
      Party { kind: :walk_in, stops: [0, 2, 0], due: 9h },
      Party { kind: :walk_in, stops: [1], due: 9h },
    ],
  }

  expect rehearsal.call_times(9h) == [[9h, 9h + 10m], [9h + 3m], [9h + 15m]]
}

type Skill = Int where 0 <= it <= 2
type Skills = List<Skill> where 1 <= it.size <= 3
type Limit = Int where 1 <= it <= 3

fn names(skills: [Skill]) -> List<Text> { skills.map(skill => "{skill}") }

test "it foresees what the real floor does" (
  desks: List<Skills>,
  parties: List<(Kind, Skills, Bool)>,  // The last says whether they're marked.
  limit: Limit,
) {
  durations: List<Duration> = [1m, 2m, 3m]
  var hall = Floor.new(
    desks.map(skills => Counter { name: "", skills: names(skills), duty: :open }),
    limit,
    1m,
  )
  var calls = parties.map(_ => List<Duration>())

  // A party arrives each minute, and nobody needs more than nine.
  for minute in 0..parties.size * 10 {
    now = 1m * minute
    for id in 0..desks.size {
      ticket = hall.ticket_at(id) else continue
      done = calls[ticket - 1].size - 1
      if calls[ticket - 1][done] + durations[parties[ticket - 1].1[done]] == now {
        _ = hall.end_service(id, ticket, now)
      }
    }

    if parties.get(minute) is some((kind, stops, is_marked)) {
      ticket = hall.admit("{minute}", kind, names(stops), now)
      if is_marked { hall.mark(ticket) }
    }

    for id in 0..desks.size {
      ticket = hall.call_next(id, now) else continue
      hall.begin_service(id, ticket, now)
      calls[ticket - 1].push(now)
    }
  }

  rehearsal = Rehearsal {
    durations,
    max_appointments_running: limit,
    desks: desks.map(skills => Desk {
      skills: skills.map(s => s),
      busy_until: 0s,
      appointments_running: 0,
    }),
    parties: List.filled_by(parties.size, at => {
      (kind, stops, is_marked) = parties[at]
      Party { kind, stops: stops.map(s => s), due: 1m * at, is_marked }
    }),
  }

  expect rehearsal.call_times(0s) == calls
}

type WholeMinutes = Int where 0 <= it <= 2

test "everyone is called to each stop, as far as the first that no desk handles" (
  minutes: [WholeMinutes; 3],
  desks: List<(Skills, WholeMinutes)>,
  parties: List<(Kind, Skills, WholeMinutes, Bool)>,
  limit: Limit,
) {
  rehearsal = Rehearsal {
    durations: minutes.map(n => 1m * n),
    max_appointments_running: limit,
    desks: desks.map(((skills, busy_until)) => Desk {
      skills: skills.map(s => s),
      busy_until: 1m * busy_until,
      appointments_running: 0,
    }),
    parties: parties.map(((kind, stops, due, is_marked)) => Party {
      kind,
      stops: stops.map(s => s),
      due: 1m * due,
      is_marked,
    }),
  }

  calls = rehearsal.call_times(0s)
  for at, party in rehearsal.parties {
    unhandled =
      party.stops.find_where(stop => not rehearsal.desks.any(desk => desk.skills.has(stop)))
    expect calls[at].size == (unhandled else party.stops.size)
  }
}
