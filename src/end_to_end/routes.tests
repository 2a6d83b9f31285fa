// Changing a visitor's stops, by `route` and `send`.
import server/scenarios
import ../main { with_tool }
import ./halls { Hall, three_specialists, two_specialists, write_hall }
import ./tool { expect_run }

test "a stop that's added during a service keeps the visitor's place" with scenarios {
  with_tool(() => {
    write_hall(two_specialists)
    expect_run(
      "hall.json --time 10:00",
      "open 1; open 2; walk-in ana rfc; here 1 1; walk-in beto pago; walk-in caro pago; "
        + "route 1 pago; done 1 1; leave 2",
      1,
      [
        "10:00:00 board service=rfc waiting=0 wait=unknown walk_ins=unstaffed",
        "10:00:00 board service=pago waiting=0 wait=unknown walk_ins=unstaffed",
        "10:00:00 counter counter=1 duty=open",
        "10:00:00 counter counter=2 duty=open",
        "10:00:00 ticket ticket=1 visitor=ana kind=walk_in arrived=10:00:00 stops=rfc wait=0m",
        "10:00:00 call ticket=1 counter=1 service=rfc",
        "10:00:00 serving ticket=1 counter=1",
        "10:00:00 ticket ticket=2 visitor=beto kind=walk_in arrived=10:00:00 stops=pago wait=0m",
        "10:00:00 call ticket=2 counter=2 service=pago",
        "10:00:00 ticket ticket=3 visitor=caro kind=walk_in arrived=10:00:00 stops=pago wait=5m",
        "10:00:00 routed ticket=1 stops=rfc,pago",
        "10:00:00 next ticket=1 service=pago wait=5m",
        "10:00:00 left ticket=2",
        "10:00:00 call ticket=1 counter=2 service=pago",
        "10:00:00 board service=rfc waiting=0 wait=0m walk_ins=open",
        "10:00:00 board service=pago waiting=1 wait=10m walk_ins=open",
        "10:00:00 inside ticket=1 visitor=ana kind=walk_in arrived=10:00:00 stops=pago place=called counter=2",
        "10:00:00 inside ticket=3 visitor=caro kind=walk_in arrived=10:00:00 stops=pago place=waiting wait=5m",
      ],
    )
  })
}

test "a send frees the counter, and the visitor comes back to it later" with scenarios {
  with_tool(() => {
    write_hall(two_specialists)
    expect_run(
      "hall.json --time 10:00",
      "open 1; open 2; walk-in ana rfc; here 1 1; walk-in beto rfc; send 1 1 pago rfc",
      1,
      [
        "10:00:00 board service=rfc waiting=0 wait=unknown walk_ins=unstaffed",
        "10:00:00 board service=pago waiting=0 wait=unknown walk_ins=unstaffed",
        "10:00:00 counter counter=1 duty=open",
        "10:00:00 counter counter=2 duty=open",
        "10:00:00 ticket ticket=1 visitor=ana kind=walk_in arrived=10:00:00 stops=rfc wait=0m",
        "10:00:00 call ticket=1 counter=1 service=rfc",
        "10:00:00 serving ticket=1 counter=1",
        "10:00:00 ticket ticket=2 visitor=beto kind=walk_in arrived=10:00:00 stops=rfc wait=10m",
        "10:00:00 routed ticket=1 stops=pago,rfc wait=0m",
        "10:00:00 call ticket=2 counter=1 service=rfc",
        "10:00:00 call ticket=1 counter=2 service=pago",
        "10:00:00 board service=rfc waiting=0 wait=20m walk_ins=open",
        "10:00:00 board service=pago waiting=0 wait=5m walk_ins=open",
        "10:00:00 inside ticket=1 visitor=ana kind=walk_in arrived=10:00:00 stops=pago,rfc place=called counter=2",
        "10:00:00 inside ticket=2 visitor=beto kind=walk_in arrived=10:00:00 stops=rfc place=called counter=1",
      ],
    )
  })
}

test "a call that a route withdraws counts as one that a pause does" with scenarios {
  with_tool(() => {
    write_hall(Hall {
      ..two_specialists,
      appointments: `"eva": {"at": "10:05", "stops": ["rfc"]}, "luz": {"at": "10:15", "stops": ["rfc"]}`,
    })

    expect_run(
      "hall.json --time 10:00",
      "pause 1; open 2; appointment eva; appointment luz; walk-in ana rfc; walk-in beto rfc; "
        + "open 1; route 1 rfc pago; route 1 pago; route 3 pago",
      1,
      [
        "10:00:00 board service=rfc waiting=0 wait=unknown walk_ins=unstaffed",
        "10:00:00 board service=pago waiting=0 wait=unknown walk_ins=unstaffed",
        "10:00:00 counter counter=1 duty=paused",
        "10:00:00 counter counter=2 duty=open",
        "10:00:00 ticket ticket=1 visitor=eva kind=appointment arrived=10:00:00 stops=rfc wait=unknown",
        "10:00:00 ticket ticket=2 visitor=luz kind=appointment arrived=10:00:00 stops=rfc wait=unknown",
        "10:00:00 ticket ticket=3 visitor=ana kind=walk_in arrived=10:00:00 stops=rfc wait=unknown",
        "10:00:00 ticket ticket=4 visitor=beto kind=walk_in arrived=10:00:00 stops=rfc wait=unknown",
        "10:00:00 counter counter=1 duty=open",
        "10:00:00 call ticket=1 counter=1 service=rfc",
        "10:00:00 routed ticket=1 stops=rfc,pago",
        "10:00:00 routed ticket=1 stops=pago wait=0m",
        "10:00:00 withdrawn ticket=1 counter=1",
        "10:00:00 call ticket=3 counter=1 service=rfc",
        "10:00:00 call ticket=1 counter=2 service=pago",
        "10:00:00 routed ticket=3 stops=pago wait=5m",
        "10:00:00 withdrawn ticket=3 counter=1",
        "10:00:00 call ticket=4 counter=1 service=rfc",
        "10:00:00 board service=rfc waiting=1 wait=20m walk_ins=open",
        "10:00:00 board service=pago waiting=1 wait=10m walk_ins=open",
        "10:00:00 inside ticket=1 visitor=eva kind=appointment arrived=10:00:00 stops=pago place=called counter=2",
        "10:00:00 inside ticket=2 visitor=luz kind=appointment arrived=10:00:00 stops=rfc place=waiting wait=10m",
        "10:00:00 inside ticket=3 visitor=ana kind=walk_in arrived=10:00:00 stops=pago place=waiting wait=5m",
        "10:00:00 inside ticket=4 visitor=beto kind=walk_in arrived=10:00:00 stops=rfc place=called counter=1",
      ],
    )
  })
}

test "an added stop needs a clerk and room, which another's route may free" with scenarios {
  with_tool(() => {
    write_hall(three_specialists)
    expect_run(
      "hall.json --time 15:33",
      "open 1; open 2; walk-in ana rfc; walk-in beto rfc; walk-in caro pago; here 2 3; "
        + "route 3 rfc; send 2 3 efirma; route 2 pago; route 3 rfc",
      1,
      [
        "15:33:00 board service=rfc waiting=0 wait=unknown walk_ins=unstaffed",
        "15:33:00 board service=pago waiting=0 wait=unknown walk_ins=unstaffed",
        "15:33:00 board service=efirma waiting=0 wait=unknown walk_ins=unstaffed",
        "15:33:00 counter counter=1 duty=open",
        "15:33:00 counter counter=2 duty=open",
        "15:33:00 ticket ticket=1 visitor=ana kind=walk_in arrived=15:33:00 stops=rfc wait=0m",
        "15:33:00 call ticket=1 counter=1 service=rfc",
        "15:33:00 ticket ticket=2 visitor=beto kind=walk_in arrived=15:33:00 stops=rfc wait=10m",
        "15:33:00 ticket ticket=3 visitor=caro kind=walk_in arrived=15:33:00 stops=pago wait=0m",
        "15:33:00 call ticket=3 counter=2 service=pago",
        "15:33:00 serving ticket=3 counter=2",
        "15:33:00 not_routed ticket=3 reason=full service=rfc",
        "15:33:00 not_routed ticket=3 reason=unstaffed service=efirma",
        "15:33:00 routed ticket=2 stops=pago wait=5m",
        "15:33:00 routed ticket=3 stops=pago,rfc",
        "15:33:00 board service=rfc waiting=0 wait=20m walk_ins=full",
        "15:33:00 board service=pago waiting=1 wait=10m walk_ins=open",
        "15:33:00 inside ticket=1 visitor=ana kind=walk_in arrived=15:33:00 stops=rfc place=called counter=1",
        "15:33:00 inside ticket=2 visitor=beto kind=walk_in arrived=15:33:00 stops=pago place=waiting wait=5m",
        "15:33:00 inside ticket=3 visitor=caro kind=walk_in arrived=15:33:00 stops=pago,rfc place=served counter=2",
      ],
    )
  })
}

test "a whole visit has to fit for a stop to be added" with scenarios {
  with_tool(() => {
    write_hall(three_specialists)
    expect_run(
      "hall.json --time 15:32",
      "open 1; open 2; open 3; walk-in ana rfc; walk-in beto rfc; walk-in caro efirma; "
        + "route 3 efirma pago pago; route 3 efirma pago; route 1 rfc pago",
      1,
      [
        "15:32:00 board service=rfc waiting=0 wait=unknown walk_ins=unstaffed",
        "15:32:00 board service=pago waiting=0 wait=unknown walk_ins=unstaffed",
        "15:32:00 board service=efirma waiting=0 wait=unknown walk_ins=unstaffed",
        "15:32:00 counter counter=1 duty=open",
        "15:32:00 counter counter=2 duty=open",
        "15:32:00 counter counter=3 duty=open",
        "15:32:00 ticket ticket=1 visitor=ana kind=walk_in arrived=15:32:00 stops=rfc wait=0m",
        "15:32:00 call ticket=1 counter=1 service=rfc",
        "15:32:00 ticket ticket=2 visitor=beto kind=walk_in arrived=15:32:00 stops=rfc wait=10m",
        "15:32:00 ticket ticket=3 visitor=caro kind=walk_in arrived=15:32:00 stops=efirma wait=0m",
        "15:32:00 call ticket=3 counter=3 service=efirma",
        "15:32:00 not_routed ticket=3 reason=full service=pago",
        "15:32:00 routed ticket=3 stops=efirma,pago",
        "15:32:00 routed ticket=1 stops=rfc,pago",
        "15:32:00 board service=rfc waiting=1 wait=20m walk_ins=full",
        "15:32:00 board service=pago waiting=0 wait=0m walk_ins=open",
        "15:32:00 board service=efirma waiting=0 wait=20m walk_ins=full",
        "15:32:00 inside ticket=1 visitor=ana kind=walk_in arrived=15:32:00 stops=rfc,pago place=called counter=1",
        "15:32:00 inside ticket=2 visitor=beto kind=walk_in arrived=15:32:00 stops=rfc place=waiting wait=10m",
        "15:32:00 inside ticket=3 visitor=caro kind=walk_in arrived=15:32:00 stops=efirma,pago place=called counter=3",
      ],
    )
  })
}

test "a bad route or send gets the first reason that applies" with scenarios {
  with_tool(() => {
    write_hall(two_specialists)
    expect_run(
      "hall.json --time 10:00",
      "open 1; pause 2; walk-in ana rfc pago; walk-in beto pago; route 1; send 1 1 pago; "
        + "here 1 1; route 9 nope; route 2 nope; route 2; send 7 9 pago; send 2 1 nope; "
        + "send 1 1; route 1; done 1 1",
      1,
      [
        "10:00:00 board service=rfc waiting=0 wait=unknown walk_ins=unstaffed",
        "10:00:00 board service=pago waiting=0 wait=unknown walk_ins=unstaffed",
        "10:00:00 counter counter=1 duty=open",
        "10:00:00 counter counter=2 duty=paused",
        "10:00:00 ticket ticket=1 visitor=ana kind=walk_in arrived=10:00:00 stops=rfc,pago wait=0m",
        "10:00:00 call ticket=1 counter=1 service=rfc",
        "10:00:00 ticket ticket=2 visitor=beto kind=walk_in arrived=10:00:00 stops=pago wait=unknown",
        `10:00:00 rejected reason=no_stops line="route 1"`,
        `10:00:00 rejected reason=not_served_here line="send 1 1 pago"`,
        "10:00:00 serving ticket=1 counter=1",
        `10:00:00 rejected reason=unknown_ticket line="route 9 nope"`,
        `10:00:00 rejected reason=unknown_service line="route 2 nope"`,
        `10:00:00 rejected reason=no_stops line="route 2"`,
        `10:00:00 rejected reason=unknown_counter line="send 7 9 pago"`,
        `10:00:00 rejected reason=not_served_here line="send 2 1 nope"`,
        `10:00:00 rejected reason=bad_command line="send 1 1"`,
        "10:00:00 routed ticket=1 stops=rfc",
        "10:00:00 finished ticket=1",
        "10:00:00 board service=rfc waiting=0 wait=0m walk_ins=open",
        "10:00:00 board service=pago waiting=1 wait=unknown walk_ins=open",
        "10:00:00 inside ticket=2 visitor=beto kind=walk_in arrived=10:00:00 stops=pago place=waiting wait=unknown",
      ],
    )
  })
}

test "a new route is saved, and after closing only one that adds nothing is taken" with scenarios {
  with_tool(() => {
    write_hall(Hall { ..two_specialists, appointments: `"eva": {"at": "15:30", "stops": ["rfc"]}` })
    expect_run(
      "hall.json --state state --time 15:28",
      "open 1; open 2; appointment eva; here 1 1; route 1 pago",
      1,
      [
        "15:28:00 board service=rfc waiting=0 wait=unknown walk_ins=unstaffed",
        "15:28:00 board service=pago waiting=0 wait=unknown walk_ins=unstaffed",
        "15:28:00 counter counter=1 duty=open",
        "15:28:00 counter counter=2 duty=open",
        "15:28:00 ticket ticket=1 visitor=eva kind=appointment arrived=15:28:00 stops=rfc wait=0m",
        "15:28:00 call ticket=1 counter=1 service=rfc",
        "15:28:00 serving ticket=1 counter=1",
        "15:28:00 routed ticket=1 stops=rfc,pago",
        "15:28:00 board service=rfc waiting=0 wait=10m walk_ins=open",
        "15:28:00 board service=pago waiting=0 wait=0m walk_ins=open",
        "15:28:00 inside ticket=1 visitor=eva kind=appointment arrived=15:28:00 stops=rfc,pago place=served counter=1",
      ],
    )

    expect_run(
      "hall.json --state state --time 16:05",
      "route 1 pago pago; send 1 1 pago rfc; route 1 pago",
      1,
      [
        "16:05:00 counter counter=1 duty=open",
        "16:05:00 counter counter=2 duty=open",
        "16:05:00 inside ticket=1 visitor=eva kind=appointment arrived=15:28:00 stops=rfc,pago place=served counter=1",
        "16:05:00 doors_closed inside=1",
        "16:05:00 board service=rfc waiting=0 wait=1m walk_ins=closed",
        "16:05:00 board service=pago waiting=0 wait=0m walk_ins=closed",
        "16:05:00 not_routed ticket=1 reason=closed",
        "16:05:00 routed ticket=1 stops=pago,rfc wait=0m",
        "16:05:00 call ticket=1 counter=2 service=pago",
        "16:05:00 routed ticket=1 stops=pago",
        "16:05:00 board service=rfc waiting=0 wait=0m walk_ins=closed",
        "16:05:00 board service=pago waiting=0 wait=5m walk_ins=closed",
        "16:05:00 inside ticket=1 visitor=eva kind=appointment arrived=15:28:00 stops=pago place=called counter=2",
      ],
    )
  })
}
