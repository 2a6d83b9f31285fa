// Whether there's room for a walk-in before closing.
import server/scenarios
import ../main { with_tool }
import ./halls { Hall, example_hall, one_counter, rfc_and_pay, write_hall }
import ./tool { expect_run }

test "a clerk on a break counts as back at once" with scenarios {
  with_tool(() => {
    write_hall(one_counter)
    expect_run(
      "hall.json --time 15:35",
      "pause 1; walk-in ana rfc; walk-in beto rfc; walk-in caro rfc",
      1,
      [
        "15:35:00 board service=rfc waiting=0 wait=unknown walk_ins=unstaffed",
        "15:35:00 counter counter=1 duty=paused",
        "15:35:00 ticket ticket=1 visitor=ana kind=walk_in arrived=15:35:00 stops=rfc wait=unknown",
        "15:35:00 ticket ticket=2 visitor=beto kind=walk_in arrived=15:35:00 stops=rfc wait=unknown",
        "15:35:00 refused visitor=caro reason=full service=rfc",
        "15:35:00 board service=rfc waiting=2 wait=unknown walk_ins=full",
        "15:35:00 inside ticket=1 visitor=ana kind=walk_in arrived=15:35:00 stops=rfc place=waiting wait=unknown",
        "15:35:00 inside ticket=2 visitor=beto kind=walk_in arrived=15:35:00 stops=rfc place=waiting wait=unknown",
      ],
    )
  })
}

test "a walk-in who would push an appointment past closing is refused" with scenarios {
  with_tool(() => {
    write_hall(Hall {
      ..example_hall,
      appointments: `"eva": {"at": "15:20", "stops": ["efirma"]}, "leo": {"at": "15:40", "stops": ["efirma"]}`,
    })

    expect_run(
      "hall.json --time 15:19",
      "open 1; open 2; walk-in ana rfc; walk-in beto rfc; appointment eva; appointment leo",
      1,
      [
        "15:19:00 board service=rfc waiting=0 wait=unknown walk_ins=unstaffed",
        "15:19:00 board service=efirma waiting=0 wait=unknown walk_ins=unstaffed",
        "15:19:00 counter counter=1 duty=open",
        "15:19:00 counter counter=2 duty=open",
        "15:19:00 ticket ticket=1 visitor=ana kind=walk_in arrived=15:19:00 stops=rfc wait=0m",
        "15:19:00 call ticket=1 counter=1 service=rfc",
        "15:19:00 refused visitor=beto reason=full service=rfc",
        "15:19:00 ticket ticket=2 visitor=eva kind=appointment arrived=15:19:00 stops=efirma wait=0m",
        "15:19:00 call ticket=2 counter=2 service=efirma",
        "15:19:00 ticket ticket=3 visitor=leo kind=appointment arrived=15:19:00 stops=efirma wait=20m",
        "15:19:00 board service=rfc waiting=0 wait=10m walk_ins=open",
        "15:19:00 board service=efirma waiting=1 wait=40m walk_ins=full",
        "15:19:00 inside ticket=1 visitor=ana kind=walk_in arrived=15:19:00 stops=rfc place=called counter=1",
        "15:19:00 inside ticket=2 visitor=eva kind=appointment arrived=15:19:00 stops=efirma place=called counter=2",
        "15:19:00 inside ticket=3 visitor=leo kind=appointment arrived=15:19:00 stops=efirma place=waiting wait=20m",
      ],
    )
  })
}

test "an appointment who ends late anyway, and no later, keeps no walk-in out" with scenarios {
  with_tool(() => {
    write_hall(Hall { ..example_hall, appointments: `"leo": {"at": "15:50", "stops": ["efirma"]}` })
    expect_run("hall.json --time 15:19", "open 1; open 2; walk-in ana rfc; walk-in beto rfc", 1, [
      "15:19:00 board service=rfc waiting=0 wait=unknown walk_ins=unstaffed",
      "15:19:00 board service=efirma waiting=0 wait=unknown walk_ins=unstaffed",
      "15:19:00 counter counter=1 duty=open",
      "15:19:00 counter counter=2 duty=open",
      "15:19:00 ticket ticket=1 visitor=ana kind=walk_in arrived=15:19:00 stops=rfc wait=0m",
      "15:19:00 call ticket=1 counter=1 service=rfc",
      "15:19:00 ticket ticket=2 visitor=beto kind=walk_in arrived=15:19:00 stops=rfc wait=0m",
      "15:19:00 call ticket=2 counter=2 service=rfc",
      "15:19:00 board service=rfc waiting=0 wait=10m walk_ins=open",
      "15:19:00 board service=efirma waiting=0 wait=10m walk_ins=full",
      "15:19:00 inside ticket=1 visitor=ana kind=walk_in arrived=15:19:00 stops=rfc place=called counter=1",
      "15:19:00 inside ticket=2 visitor=beto kind=walk_in arrived=15:19:00 stops=rfc place=called counter=2",
    ])
  })
}

test "a walk-in who would push an earlier one past closing is refused at that stop" with scenarios {
  with_tool(() => {
    write_hall(Hall {
      services: `"rfc": {"minutes": 10}, "efirma": {"minutes": 20}, "pay": {"minutes": 9}`,
      counters: `"1": ["rfc"], "2": ["efirma"], "3": ["pay"]`,
      limit: 2,
    })

    expect_run(
      "hall.json --time 15:19",
      "open 1; open 2; open 3; walk-in a rfc efirma pay; walk-in b pay efirma; walk-in c pay",
      1,
      [
        "15:19:00 board service=rfc waiting=0 wait=unknown walk_ins=unstaffed",
        "15:19:00 board service=efirma waiting=0 wait=unknown walk_ins=unstaffed",
        "15:19:00 board service=pay waiting=0 wait=unknown walk_ins=unstaffed",
        "15:19:00 counter counter=1 duty=open",
        "15:19:00 counter counter=2 duty=open",
        "15:19:00 counter counter=3 duty=open",
        "15:19:00 ticket ticket=1 visitor=a kind=walk_in arrived=15:19:00 stops=rfc,efirma,pay wait=0m",
        "15:19:00 call ticket=1 counter=1 service=rfc",
        "15:19:00 refused visitor=b reason=full service=efirma",
        "15:19:00 ticket ticket=2 visitor=c kind=walk_in arrived=15:19:00 stops=pay wait=0m",
        "15:19:00 call ticket=2 counter=3 service=pay",
        "15:19:00 board service=rfc waiting=0 wait=10m walk_ins=open",
        "15:19:00 board service=efirma waiting=0 wait=0m walk_ins=full",
        "15:19:00 board service=pay waiting=0 wait=9m walk_ins=open",
        "15:19:00 inside ticket=1 visitor=a kind=walk_in arrived=15:19:00 stops=rfc,efirma,pay place=called counter=1",
        "15:19:00 inside ticket=2 visitor=c kind=walk_in arrived=15:19:00 stops=pay place=called counter=3",
      ],
    )
  })
}

test "someone with a stop that no open or paused counter handles keeps no walk-in out"
    with scenarios {
  with_tool(() => {
    write_hall(Hall {
      ..rfc_and_pay,
      appointments: `"eva": {"at": "15:45", "stops": ["rfc", "pay"]}`,
    })

    expect_run(
      "hall.json --time 15:37",
      "open 1; open 2; walk-in ana rfc; close 2; walk-in ana rfc",
      1,
      [
        "15:37:00 board service=rfc waiting=0 wait=unknown walk_ins=unstaffed",
        "15:37:00 board service=pay waiting=0 wait=unknown walk_ins=unstaffed",
        "15:37:00 counter counter=1 duty=open",
        "15:37:00 counter counter=2 duty=open",
        "15:37:00 refused visitor=ana reason=full service=rfc",
        "15:37:00 counter counter=2 duty=closed",
        "15:37:00 ticket ticket=1 visitor=ana kind=walk_in arrived=15:37:00 stops=rfc wait=0m",
        "15:37:00 call ticket=1 counter=1 service=rfc",
        "15:37:00 board service=rfc waiting=0 wait=20m walk_ins=full",
        "15:37:00 inside ticket=1 visitor=ana kind=walk_in arrived=15:37:00 stops=rfc place=called counter=1",
      ],
    )
  })
}

test "when both forecasts fail, the one with every stop in line names the refused stop"
    with scenarios {
  with_tool(() => {
    write_hall(Hall { ..rfc_and_pay, appointments: `"eva": {"at": "15:50", "stops": ["rfc"]}` })
    expect_run("hall.json --time 15:37", "open 1; open 2; walk-in ana rfc pay rfc", 0, [
      "15:37:00 board service=rfc waiting=0 wait=unknown walk_ins=unstaffed",
      "15:37:00 board service=pay waiting=0 wait=unknown walk_ins=unstaffed",
      "15:37:00 counter counter=1 duty=open",
      "15:37:00 counter counter=2 duty=open",
      "15:37:00 refused visitor=ana reason=full service=pay",
      "15:37:00 board service=rfc waiting=0 wait=0m walk_ins=open",
      "15:37:00 board service=pay waiting=0 wait=0m walk_ins=open",
    ])
  })
}
