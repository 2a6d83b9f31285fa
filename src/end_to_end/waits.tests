// The waits that tickets and boards give.
import server/scenarios { start_command, wait }
import ../main { with_tool }
import ./halls { Hall, one_counter, write_hall }
import ./tool { expect_run, printed, send }

test "a board is printed when it changes, even with no input" with scenarios {
  with_tool(() => {
    hall = start_command("hall.json --time 09:00:30")
    send(hall, "open 1; walk-in ana rfc; here 1 1; walk-in beto rfc")
    wait(3m)
    expect printed(hall, ["board"]) == [
      "09:00:30 board service=rfc waiting=0 wait=unknown walk_ins=unstaffed",
      "09:00:30 board service=pay waiting=0 wait=unknown walk_ins=unstaffed",
      "09:00:30 board service=rfc waiting=1 wait=20m walk_ins=open",
      "09:02:00 board service=rfc waiting=1 wait=19m walk_ins=open",
      "09:03:00 board service=rfc waiting=1 wait=18m walk_ins=open",
    ]
  })
}

test "a walk-in at a free counter is told no wait, though an appointment is due" with scenarios {
  with_tool(() => {
    write_hall(Hall {
      ..one_counter,
      services: `"rfc": {"minutes": 20}`,
      appointments: `"eva": {"at": "10:00", "stops": ["rfc"]}, `
        + `"leo": {"at": "10:20", "stops": ["rfc"]}, "paz": {"at": "10:40", "stops": ["rfc"]}`,
      limit: 3,
    })

    expect_run("hall.json --time 10:05", "open 1; status; walk-in ana rfc", 1, [
      "10:05:00 board service=rfc waiting=0 wait=unknown walk_ins=unstaffed",
      "10:05:00 counter counter=1 duty=open",
      "10:05:00 counter counter=1 duty=open",
      "10:05:00 board service=rfc waiting=0 wait=0m walk_ins=open",
      "10:05:00 ticket ticket=1 visitor=ana kind=walk_in arrived=10:05:00 stops=rfc wait=0m",
      "10:05:00 call ticket=1 counter=1 service=rfc",
      "10:05:00 board service=rfc waiting=0 wait=80m walk_ins=open",
      "10:05:00 inside ticket=1 visitor=ana kind=walk_in arrived=10:05:00 stops=rfc place=called counter=1",
    ])
  })
}

test "one late done doesn't fill a service" with scenarios {
  with_tool(() => {
    write_hall(Hall { ..one_counter, services: `"rfc": {"minutes": 5}` })
    hall = start_command("hall.json --time 11:00")
    send(hall, "open 1; walk-in ana rfc; here 1 1")
    wait(3h)
    send(hall, "done 1 1; " + List.filled_by(7, n => "walk-in w{n} rfc").join("; "))
    expect printed(hall, ["refused"]).is_empty()
    expect printed(hall, ["ticket"])[1..].map(line => copy (line.cut_text(" wait=").1 else ""))
      == ["0m", "6m", "12m", "18m", "24m", "30m", "36m"]
  })
}
