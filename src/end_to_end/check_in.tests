// Who gets a ticket, and of which kind.
import server/scenarios
import ../main { with_tool }
import ./halls { Hall, rfc_and_pay, write_hall }
import ./tool { expect_run }

test "an appointment gives one ticket, not too early, and a walk-in's if it's too late"
    with scenarios {
  with_tool(() => {
    write_hall(Hall {
      ..rfc_and_pay,
      appointments: `"eva": {"at": "10:20", "stops": ["rfc"]}, `
        + `"leo": {"at": "11:00", "stops": ["rfc"]}, "paz": {"at": "09:45", "stops": ["rfc"]}`,
    })

    expect_run(
      "hall.json --time 10:00",
      "open 1; appointment ana; appointment leo; appointment eva; appointment eva; "
        + "appointment paz; walk-in ana rfc pay; leave 1; appointment eva",
      1,
      [
        "10:00:00 board service=rfc waiting=0 wait=unknown walk_ins=unstaffed",
        "10:00:00 board service=pay waiting=0 wait=unknown walk_ins=unstaffed",
        "10:00:00 counter counter=1 duty=open",
        "10:00:00 refused visitor=ana reason=no_appointment",
        "10:00:00 refused visitor=leo reason=too_early until=10:30:00",
        "10:00:00 ticket ticket=1 visitor=eva kind=appointment arrived=10:00:00 stops=rfc wait=0m",
        "10:00:00 call ticket=1 counter=1 service=rfc",
        "10:00:00 refused visitor=eva reason=already_inside ticket=1",
        "10:00:00 ticket ticket=2 visitor=paz kind=walk_in arrived=10:00:00 stops=rfc wait=10m",
        "10:00:00 refused visitor=ana reason=unstaffed service=pay",
        "10:00:00 left ticket=1",
        "10:00:00 call ticket=2 counter=1 service=rfc",
        "10:00:00 refused visitor=eva reason=appointment_used",
        "10:00:00 board service=rfc waiting=0 wait=10m walk_ins=open",
        "10:00:00 inside ticket=2 visitor=paz kind=walk_in arrived=10:00:00 stops=rfc place=called counter=1",
      ],
    )
  })
}
