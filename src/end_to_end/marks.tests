// Marking a visitor to go first, by `priority`.
import server/scenarios
import ../main { with_tool }
import ./halls { Hall, one_counter, rfc_and_pay, two_specialists, write_hall }
import ./tool { expect_run }

const eva_and_luis =
  `"eva": {"at": "10:00", "stops": ["rfc"]}, ` + `"luis": {"at": "10:00", "stops": ["rfc"]}`

test "marked visitors go first, in the order in which they came" with scenarios {
  with_tool(() => {
    write_hall(Hall { ..one_counter, limit: 2 })
    expect_run(
      "hall.json --time 10:00",
      "open 1; walk-in ana rfc; walk-in beto rfc; walk-in caro rfc; walk-in dora rfc; "
        + "priority 4; priority 3; priority 4; status; leave 1",
      1,
      [
        "10:00:00 board service=rfc waiting=0 wait=unknown walk_ins=unstaffed",
        "10:00:00 counter counter=1 duty=open",
        "10:00:00 ticket ticket=1 visitor=ana kind=walk_in arrived=10:00:00 stops=rfc wait=0m",
        "10:00:00 call ticket=1 counter=1 service=rfc",
        "10:00:00 ticket ticket=2 visitor=beto kind=walk_in arrived=10:00:00 stops=rfc wait=10m",
        "10:00:00 ticket ticket=3 visitor=caro kind=walk_in arrived=10:00:00 stops=rfc wait=20m",
        "10:00:00 ticket ticket=4 visitor=dora kind=walk_in arrived=10:00:00 stops=rfc wait=30m",
        "10:00:00 priority ticket=4 wait=10m",
        "10:00:00 priority ticket=3 wait=10m",
        "10:00:00 priority ticket=4 wait=20m",
        "10:00:00 counter counter=1 duty=open",
        "10:00:00 board service=rfc waiting=3 wait=40m walk_ins=open",
        "10:00:00 inside ticket=1 visitor=ana kind=walk_in arrived=10:00:00 stops=rfc place=called counter=1",
        "10:00:00 inside ticket=2 visitor=beto kind=walk_in arrived=10:00:00 stops=rfc place=waiting wait=30m",
        "10:00:00 inside ticket=3 visitor=caro kind=walk_in arrived=10:00:00 stops=rfc place=waiting wait=10m priority=yes",
        "10:00:00 inside ticket=4 visitor=dora kind=walk_in arrived=10:00:00 stops=rfc place=waiting wait=20m priority=yes",
        "10:00:00 left ticket=1",
        "10:00:00 call ticket=3 counter=1 service=rfc",
        "10:00:00 board service=rfc waiting=2 wait=30m walk_ins=open",
        "10:00:00 inside ticket=2 visitor=beto kind=walk_in arrived=10:00:00 stops=rfc place=waiting wait=20m",
        "10:00:00 inside ticket=3 visitor=caro kind=walk_in arrived=10:00:00 stops=rfc place=called counter=1 priority=yes",
        "10:00:00 inside ticket=4 visitor=dora kind=walk_in arrived=10:00:00 stops=rfc place=waiting wait=10m priority=yes",
      ],
    )
  })
}

test "a marked walk-in goes ahead of an appointment" with scenarios {
  with_tool(() => {
    write_hall(Hall { ..one_counter, appointments: eva_and_luis, limit: 2 })
    expect_run(
      "hall.json --time 10:00",
      "pause 1; appointment eva; walk-in ana rfc; priority 2; open 1",
      1,
      [
        "10:00:00 board service=rfc waiting=0 wait=unknown walk_ins=unstaffed",
        "10:00:00 counter counter=1 duty=paused",
        "10:00:00 ticket ticket=1 visitor=eva kind=appointment arrived=10:00:00 stops=rfc wait=unknown",
        "10:00:00 ticket ticket=2 visitor=ana kind=walk_in arrived=10:00:00 stops=rfc wait=unknown",
        "10:00:00 priority ticket=2 wait=unknown",
        "10:00:00 counter counter=1 duty=open",
        "10:00:00 call ticket=2 counter=1 service=rfc",
        "10:00:00 board service=rfc waiting=1 wait=30m walk_ins=open",
        "10:00:00 inside ticket=1 visitor=eva kind=appointment arrived=10:00:00 stops=rfc place=waiting wait=10m",
        "10:00:00 inside ticket=2 visitor=ana kind=walk_in arrived=10:00:00 stops=rfc place=called counter=1 priority=yes",
      ],
    )
  })
}

test "a marked appointment goes ahead of an earlier one" with scenarios {
  with_tool(() => {
    write_hall(Hall { ..one_counter, appointments: eva_and_luis, limit: 2 })
    expect_run(
      "hall.json --time 10:00",
      "appointment eva; appointment luis; priority 2; open 1",
      1,
      [
        "10:00:00 board service=rfc waiting=0 wait=unknown walk_ins=unstaffed",
        "10:00:00 ticket ticket=1 visitor=eva kind=appointment arrived=10:00:00 stops=rfc wait=unknown",
        "10:00:00 ticket ticket=2 visitor=luis kind=appointment arrived=10:00:00 stops=rfc wait=unknown",
        "10:00:00 priority ticket=2 wait=unknown",
        "10:00:00 counter counter=1 duty=open",
        "10:00:00 call ticket=2 counter=1 service=rfc",
        "10:00:00 board service=rfc waiting=1 wait=20m walk_ins=open",
        "10:00:00 inside ticket=1 visitor=eva kind=appointment arrived=10:00:00 stops=rfc place=waiting wait=10m",
        "10:00:00 inside ticket=2 visitor=luis kind=appointment arrived=10:00:00 stops=rfc place=called counter=1 priority=yes",
      ],
    )
  })
}

test "a mark holds at the next stop, and ends with the ticket" with scenarios {
  with_tool(() => {
    write_hall(Hall { ..two_specialists, limit: 2 })
    expect_run(
      "hall.json --time 10:00",
      "open 1; pause 2; walk-in ana pago; walk-in beto rfc pago; here 1 2; priority 2; "
        + "done 1 2; open 2; leave 2; walk-in beto pago",
      1,
      [
        "10:00:00 board service=rfc waiting=0 wait=unknown walk_ins=unstaffed",
        "10:00:00 board service=pago waiting=0 wait=unknown walk_ins=unstaffed",
        "10:00:00 counter counter=1 duty=open",
        "10:00:00 counter counter=2 duty=paused",
        "10:00:00 ticket ticket=1 visitor=ana kind=walk_in arrived=10:00:00 stops=pago wait=unknown",
        "10:00:00 ticket ticket=2 visitor=beto kind=walk_in arrived=10:00:00 stops=rfc,pago wait=0m",
        "10:00:00 call ticket=2 counter=1 service=rfc",
        "10:00:00 serving ticket=2 counter=1",
        "10:00:00 priority ticket=2",
        "10:00:00 next ticket=2 service=pago wait=unknown",
        "10:00:00 counter counter=2 duty=open",
        "10:00:00 call ticket=2 counter=2 service=pago",
        "10:00:00 left ticket=2",
        "10:00:00 call ticket=1 counter=2 service=pago",
        "10:00:00 ticket ticket=3 visitor=beto kind=walk_in arrived=10:00:00 stops=pago wait=5m",
        "10:00:00 board service=rfc waiting=0 wait=0m walk_ins=open",
        "10:00:00 board service=pago waiting=1 wait=10m walk_ins=open",
        "10:00:00 inside ticket=1 visitor=ana kind=walk_in arrived=10:00:00 stops=pago place=called counter=2",
        "10:00:00 inside ticket=3 visitor=beto kind=walk_in arrived=10:00:00 stops=pago place=waiting wait=5m",
      ],
    )
  })
}

test "a bad priority line is rejected" with scenarios {
  with_tool(() => {
    write_hall(Hall { ..one_counter, limit: 2 })
    expect_run(
      "hall.json --time 10:00",
      "open 1; walk-in ana rfc; priority; priority one; priority 1 2; priority 9; "
        + "priority 1; leave 1; priority 1",
      0,
      [
        "10:00:00 board service=rfc waiting=0 wait=unknown walk_ins=unstaffed",
        "10:00:00 counter counter=1 duty=open",
        "10:00:00 ticket ticket=1 visitor=ana kind=walk_in arrived=10:00:00 stops=rfc wait=0m",
        "10:00:00 call ticket=1 counter=1 service=rfc",
        `10:00:00 rejected reason=bad_command line="priority"`,
        `10:00:00 rejected reason=bad_command line="priority one"`,
        `10:00:00 rejected reason=bad_command line="priority 1 2"`,
        `10:00:00 rejected reason=unknown_ticket line="priority 9"`,
        "10:00:00 priority ticket=1",
        "10:00:00 left ticket=1",
        `10:00:00 rejected reason=unknown_ticket line="priority 1"`,
        "10:00:00 board service=rfc waiting=0 wait=0m walk_ins=open",
      ],
    )
  })
}

test "a mark lasts through a route, a restart and a withdrawn call" with scenarios {
  with_tool(() => {
    write_hall(Hall { ..two_specialists, limit: 2 })
    expect_run(
      "hall.json --state state --time 15:30",
      "open 1; open 2; walk-in ana rfc; walk-in beto pago; walk-in caro pago; "
        + "walk-in dora rfc; priority 4; route 4 pago; pause 2",
      1,
      [
        "15:30:00 board service=rfc waiting=0 wait=unknown walk_ins=unstaffed",
        "15:30:00 board service=pago waiting=0 wait=unknown walk_ins=unstaffed",
        "15:30:00 counter counter=1 duty=open",
        "15:30:00 counter counter=2 duty=open",
        "15:30:00 ticket ticket=1 visitor=ana kind=walk_in arrived=15:30:00 stops=rfc wait=0m",
        "15:30:00 call ticket=1 counter=1 service=rfc",
        "15:30:00 ticket ticket=2 visitor=beto kind=walk_in arrived=15:30:00 stops=pago wait=0m",
        "15:30:00 call ticket=2 counter=2 service=pago",
        "15:30:00 ticket ticket=3 visitor=caro kind=walk_in arrived=15:30:00 stops=pago wait=5m",
        "15:30:00 ticket ticket=4 visitor=dora kind=walk_in arrived=15:30:00 stops=rfc wait=10m",
        "15:30:00 priority ticket=4 wait=10m",
        "15:30:00 routed ticket=4 stops=pago wait=5m",
        "15:30:00 counter counter=2 duty=paused",
        "15:30:00 withdrawn ticket=2 counter=2",
        "15:30:00 board service=rfc waiting=0 wait=10m walk_ins=open",
        "15:30:00 board service=pago waiting=3 wait=unknown walk_ins=open",
        "15:30:00 inside ticket=1 visitor=ana kind=walk_in arrived=15:30:00 stops=rfc place=called counter=1",
        "15:30:00 inside ticket=2 visitor=beto kind=walk_in arrived=15:30:00 stops=pago place=waiting wait=unknown",
        "15:30:00 inside ticket=3 visitor=caro kind=walk_in arrived=15:30:00 stops=pago place=waiting wait=unknown",
        "15:30:00 inside ticket=4 visitor=dora kind=walk_in arrived=15:30:00 stops=pago place=waiting wait=unknown priority=yes",
      ],
    )

    expect_run("hall.json --state state --time 16:05", "open 2; priority 3; pause 2; open 2", 1, [
      "16:05:00 counter counter=1 duty=open",
      "16:05:00 counter counter=2 duty=paused",
      "16:05:00 inside ticket=1 visitor=ana kind=walk_in arrived=15:30:00 stops=rfc place=called counter=1",
      "16:05:00 inside ticket=2 visitor=beto kind=walk_in arrived=15:30:00 stops=pago place=waiting wait=unknown",
      "16:05:00 inside ticket=3 visitor=caro kind=walk_in arrived=15:30:00 stops=pago place=waiting wait=unknown",
      "16:05:00 inside ticket=4 visitor=dora kind=walk_in arrived=15:30:00 stops=pago place=waiting wait=unknown priority=yes",
      "16:05:00 call ticket=1 counter=1 service=rfc",
      "16:05:00 doors_closed inside=4",
      "16:05:00 board service=rfc waiting=0 wait=10m walk_ins=closed",
      "16:05:00 board service=pago waiting=3 wait=unknown walk_ins=closed",
      "16:05:00 counter counter=2 duty=open",
      "16:05:00 call ticket=4 counter=2 service=pago",
      "16:05:00 priority ticket=3 wait=5m",
      "16:05:00 counter counter=2 duty=paused",
      "16:05:00 withdrawn ticket=4 counter=2",
      "16:05:00 counter counter=2 duty=open",
      "16:05:00 call ticket=3 counter=2 service=pago",
      "16:05:00 board service=pago waiting=2 wait=15m walk_ins=closed",
      "16:05:00 inside ticket=1 visitor=ana kind=walk_in arrived=15:30:00 stops=rfc place=called counter=1",
      "16:05:00 inside ticket=2 visitor=beto kind=walk_in arrived=15:30:00 stops=pago place=waiting wait=10m",
      "16:05:00 inside ticket=3 visitor=caro kind=walk_in arrived=15:30:00 stops=pago place=called counter=2 priority=yes",
      "16:05:00 inside ticket=4 visitor=dora kind=walk_in arrived=15:30:00 stops=pago place=waiting wait=5m priority=yes",
    ])
  })
}

test "a counter at its limit calls a walk-in before a marked appointment" with scenarios {
  with_tool(() => {
    write_hall(Hall {
      ..rfc_and_pay,
      appointments: `"eva": {"at": "10:00", "stops": ["rfc"]}, "leo": {"at": "10:10", "stops": ["rfc"]}`,
      limit: 1,
    })

    expect_run(
      "hall.json --time 10:00",
      "open 1; appointment eva; appointment leo; priority 2; walk-in ana rfc; leave 1",
      1,
      [
        "10:00:00 board service=rfc waiting=0 wait=unknown walk_ins=unstaffed",
        "10:00:00 board service=pay waiting=0 wait=unknown walk_ins=unstaffed",
        "10:00:00 counter counter=1 duty=open",
        "10:00:00 ticket ticket=1 visitor=eva kind=appointment arrived=10:00:00 stops=rfc wait=0m",
        "10:00:00 call ticket=1 counter=1 service=rfc",
        "10:00:00 ticket ticket=2 visitor=leo kind=appointment arrived=10:00:00 stops=rfc wait=10m",
        "10:00:00 priority ticket=2 wait=10m",
        "10:00:00 ticket ticket=3 visitor=ana kind=walk_in arrived=10:00:00 stops=rfc wait=10m",
        "10:00:00 left ticket=1",
        "10:00:00 call ticket=3 counter=1 service=rfc",
        "10:00:00 board service=rfc waiting=1 wait=20m walk_ins=open",
        "10:00:00 inside ticket=2 visitor=leo kind=appointment arrived=10:00:00 stops=rfc place=waiting wait=10m priority=yes",
        "10:00:00 inside ticket=3 visitor=ana kind=walk_in arrived=10:00:00 stops=rfc place=called counter=1",
      ],
    )
  })
}
