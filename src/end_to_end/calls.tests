// Calls, their timers, and calls that are withdrawn.
import server/scenarios { start_command, wait }
import ../main { with_tool }
import ./halls { Hall, one_counter, rfc_and_pay, write_hall }
import ./tool { expect_run, printed, send, with_state }

test "several counters wait at once, each on its own timer, while input keeps coming"
    with scenarios {
  with_tool(() => {
    hall = start_command("hall.json --time 09:00")
    send(hall, "open 1; open 2; open 3; walk-in ana rfc")
    wait(20s)
    send(hall, "walk-in beto pay; walk-in caro rfc; walk-in dani rfc")
    wait(70s)
    send(hall, "here 2 2")
    wait(40s)
    expect printed(hall, ["call", "recall", "serving", "absent"]) == [
      "09:00:00 call ticket=1 counter=1 service=rfc",
      "09:00:20 call ticket=2 counter=2 service=pay",
      "09:00:20 call ticket=3 counter=3 service=rfc",
      "09:01:00 recall ticket=1 counter=1 service=rfc",
      "09:01:20 recall ticket=2 counter=2 service=pay",
      "09:01:20 recall ticket=3 counter=3 service=rfc",
      "09:01:30 serving ticket=2 counter=2",
      "09:02:00 absent ticket=1 counter=1",
      "09:02:00 call ticket=4 counter=1 service=rfc",
    ]
  })
}

test "a step in the system's clock doesn't cut a call short" with scenarios {
  with_tool(() => {
    hall = start_command("hall.json --time 09:00")
    send(hall, "open 1; walk-in ana rfc")
    scenarios.move_clock(1h)
    send(hall, "status")
    wait(59s)
    expect printed(hall, ["recall"]).is_empty()
  })
}

test "a slow disk doesn't use up a visitor's wait" with scenarios {
  with_tool(() => {
    hall = start_command(with_state)
    wait(1s)
    scenarios.set_disk_fault(:slow(20s))
    send(hall, "open 1; walk-in ana rfc")
    scenarios.wait_for(1h, () => printed(hall, ["call"]).size == 1)
    scenarios.set_disk_fault(:ok)
    wait(55s)
    expect printed(hall, ["recall"]).is_empty()
  })
}

test "a walk-in whose call is withdrawn still has the next turn" with scenarios {
  with_tool(() => {
    write_hall(Hall {
      ..one_counter,
      appointments: `"eva": {"at": "10:05", "stops": ["rfc"]}, "luz": {"at": "10:15", "stops": ["rfc"]}`,
    })

    expect_run(
      "hall.json --time 10:00",
      "pause 1; appointment eva; appointment luz; walk-in ana rfc; open 1; leave 1; pause 1; open 1",
      1,
      [
        "10:00:00 board service=rfc waiting=0 wait=unknown walk_ins=unstaffed",
        "10:00:00 counter counter=1 duty=paused",
        "10:00:00 ticket ticket=1 visitor=eva kind=appointment arrived=10:00:00 stops=rfc wait=unknown",
        "10:00:00 ticket ticket=2 visitor=luz kind=appointment arrived=10:00:00 stops=rfc wait=unknown",
        "10:00:00 ticket ticket=3 visitor=ana kind=walk_in arrived=10:00:00 stops=rfc wait=unknown",
        "10:00:00 counter counter=1 duty=open",
        "10:00:00 call ticket=1 counter=1 service=rfc",
        "10:00:00 left ticket=1",
        "10:00:00 call ticket=3 counter=1 service=rfc",
        "10:00:00 counter counter=1 duty=paused",
        "10:00:00 withdrawn ticket=3 counter=1",
        "10:00:00 counter counter=1 duty=open",
        "10:00:00 call ticket=3 counter=1 service=rfc",
        "10:00:00 board service=rfc waiting=1 wait=20m walk_ins=open",
        "10:00:00 inside ticket=2 visitor=luz kind=appointment arrived=10:00:00 stops=rfc place=waiting wait=10m",
        "10:00:00 inside ticket=3 visitor=ana kind=walk_in arrived=10:00:00 stops=rfc place=called counter=1",
      ],
    )
  })
}

test "a counter that closes hands its call on, but finishes its service" with scenarios {
  with_tool(() => {
    write_hall(Hall { ..rfc_and_pay, counters: `"3": ["rfc", "pay"], "1": ["rfc"]` })
    expect_run(
      "hall.json --time 10:00",
      "open 3; open 1; walk-in ana rfc; close 1; here 1 1; here 3 1; walk-in beto pay; "
        + "close 3; done 3 1; walk-in caro rfc",
      1,
      [
        "10:00:00 board service=rfc waiting=0 wait=unknown walk_ins=unstaffed",
        "10:00:00 board service=pay waiting=0 wait=unknown walk_ins=unstaffed",
        "10:00:00 counter counter=3 duty=open",
        "10:00:00 counter counter=1 duty=open",
        "10:00:00 ticket ticket=1 visitor=ana kind=walk_in arrived=10:00:00 stops=rfc wait=0m",
        "10:00:00 call ticket=1 counter=1 service=rfc",
        "10:00:00 counter counter=1 duty=closed",
        "10:00:00 withdrawn ticket=1 counter=1",
        "10:00:00 call ticket=1 counter=3 service=rfc",
        `10:00:00 rejected reason=not_called_here line="here 1 1"`,
        "10:00:00 serving ticket=1 counter=3",
        "10:00:00 ticket ticket=2 visitor=beto kind=walk_in arrived=10:00:00 stops=pay wait=10m",
        "10:00:00 counter counter=3 duty=closed",
        "10:00:00 finished ticket=1",
        "10:00:00 refused visitor=caro reason=unstaffed service=rfc",
        "10:00:00 board service=pay waiting=1 wait=unknown walk_ins=unstaffed",
        "10:00:00 inside ticket=2 visitor=beto kind=walk_in arrived=10:00:00 stops=pay place=waiting wait=unknown",
      ],
    )
  })
}
