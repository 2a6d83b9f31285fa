// What a restart picks up, and when it begins the day afresh.
import random
import server/scenarios { run_command, start_command, wait }
import ../main { with_tool }
import ../notices { clock_text }
import ../samples { hall_file }
import ./halls { Hall, one_counter, rfc_and_pay, write_hall }
import ./tool { expect_run, printed, real_with_state, send, set_machine_time, with_state }

// What the starts so far should have left in the state folder.
data Left { saved_at: Duration, hall: Text, tickets: Int }

test "after a power cut, everyone keeps their place and an open call gets a whole wait"
    with scenarios {
  with_tool(() => {
    first = start_command(with_state)
    send(first, "open 1; open 2; walk-in ana rfc pay; walk-in beto rfc; walk-in caro pay; here 1 1")
    wait(110s)
    scenarios.power_loss()

    second = start_command("hall.json --state state --time 09:30")
    wait(59.5s)
    send(second, "here 2 3; done 1 1; walk-in dani rfc")
    wait(500ms)
    expect printed(second, ["inside", "call", "recall", "absent", "next", "ticket"]) == [
      "09:30:00 inside ticket=1 visitor=ana kind=walk_in arrived=09:00:00 stops=rfc,pay place=served counter=1",
      "09:30:00 inside ticket=2 visitor=beto kind=walk_in arrived=09:00:00 stops=rfc place=waiting wait=1m",
      "09:30:00 inside ticket=3 visitor=caro kind=walk_in arrived=09:00:00 stops=pay place=recalled counter=2",
      "09:30:00 recall ticket=3 counter=2 service=pay",
      "09:30:59 next ticket=1 service=pay wait=5m",
      "09:30:59 call ticket=2 counter=1 service=rfc",
      "09:30:59 ticket ticket=4 visitor=dani kind=walk_in arrived=09:30:59 stops=rfc wait=10m",
    ]
  })
}

test "a service that spans a restart isn't counted, even if the clock hasn't moved" with scenarios {
  with_tool(() => {
    write_hall(one_counter)
    _ = run_command(
      "hall.json --state state --time 09:00:30",
      input: "open 1\nwalk-in a rfc\nhere 1 1\n",
    )
    resumed =
      run_command(with_state, input: "done 1 1\nwalk-in b rfc\nwalk-in c rfc\nwalk-in d rfc\n")
    expect resumed.stdout.contains("visitor=d kind=walk_in arrived=09:00:30 stops=rfc wait=20m")
  })
}

test "a day that has issued a ticket keeps its hall file and its clock, until the next date"
    with scenarios {
  with_tool(() => {
    _ = run_command("hall.json --state state --time 10:00", input: "open 1\nwalk-in ana rfc\n")
    scenarios.write_file("hall.json", hall_file.replace("16:00", "15:00"))
    resumed = run_command(with_state)
    expect resumed.stderr.contains("the hall file has changed")
    expect resumed.stdout.contains("10:00:00 call ticket=1")

    scenarios.move_clock(24h)
    expect run_command(with_state).exit_code == 0
  })
}

test "a start with a wrong clock or hall file doesn't spoil a day that has no ticket"
    with scenarios {
  with_tool(() => {
    write_hall(Hall { ..one_counter, limit: 2 })
    expect_run("hall.json --state state --time 18:30", "", 0, [
      "18:30:00 doors_closed inside=0",
      "18:30:00 board service=rfc waiting=0 wait=unknown walk_ins=closed",
      "18:30:00 day_over tickets=0",
    ])

    expect_run(
      "hall.json --state state --time 09:30",
      "open 1",
      0,
      [
        "09:30:00 board service=rfc waiting=0 wait=unknown walk_ins=unstaffed",
        "09:30:00 counter counter=1 duty=open",
        "09:30:00 board service=rfc waiting=0 wait=0m walk_ins=open",
      ],
      warning: "afresh",
    )

    write_hall(Hall {
      ..one_counter,
      appointments: `"leo": {"at": "09:40", "stops": ["rfc"]}`,
      limit: 2,
    })

    expect_run(
      "hall.json --state state --time 09:35",
      "open 1; appointment leo; here 1 1",
      1,
      [
        "09:35:00 board service=rfc waiting=0 wait=unknown walk_ins=unstaffed",
        "09:35:00 counter counter=1 duty=open",
        "09:35:00 ticket ticket=1 visitor=leo kind=appointment arrived=09:35:00 stops=rfc wait=0m",
        "09:35:00 call ticket=1 counter=1 service=rfc",
        "09:35:00 serving ticket=1 counter=1",
        "09:35:00 board service=rfc waiting=0 wait=10m walk_ins=open",
        "09:35:00 inside ticket=1 visitor=leo kind=appointment arrived=09:35:00 stops=rfc place=served counter=1",
      ],
      warning: "afresh",
    )

    expect_run(
      "hall.json --state state --time 08:00",
      "done 1 1; walk-in b rfc; walk-in c rfc; walk-in d rfc",
      1,
      [
        "09:35:00 counter counter=1 duty=open",
        "09:35:00 inside ticket=1 visitor=leo kind=appointment arrived=09:35:00 stops=rfc place=served counter=1",
        "09:35:00 board service=rfc waiting=0 wait=10m walk_ins=open",
        "09:35:00 finished ticket=1",
        "09:35:00 ticket ticket=2 visitor=b kind=walk_in arrived=09:35:00 stops=rfc wait=0m",
        "09:35:00 call ticket=2 counter=1 service=rfc",
        "09:35:00 ticket ticket=3 visitor=c kind=walk_in arrived=09:35:00 stops=rfc wait=10m",
        "09:35:00 ticket ticket=4 visitor=d kind=walk_in arrived=09:35:00 stops=rfc wait=20m",
        "09:35:00 board service=rfc waiting=2 wait=30m walk_ins=open",
        "09:35:00 inside ticket=2 visitor=b kind=walk_in arrived=09:35:00 stops=rfc place=called counter=1",
        "09:35:00 inside ticket=3 visitor=c kind=walk_in arrived=09:35:00 stops=rfc place=waiting wait=10m",
        "09:35:00 inside ticket=4 visitor=d kind=walk_in arrived=09:35:00 stops=rfc place=waiting wait=20m",
      ],
      warning: "clock",
    )
  })
}

test "a day that begins afresh takes the old one's place, even if nothing happens in it"
    with scenarios {
  with_tool(() => {
    set_machine_time(12h)
    _ = run_command(real_with_state, input: "open 1\n")

    set_machine_time(9h)
    expect run_command(real_with_state).stderr.contains("afresh")

    set_machine_time(each(9h + 1m, 13h))
    later = run_command(real_with_state, input: "status\n")
    expect later.stderr == "" and not later.stdout.contains("duty=open")
  })
}

test "a start begins afresh just when it's putting a mistake right, and never loses a ticket"
    with scenarios {
  with_tool(() => {
    var rng = random.new(u64(each(0..30)))
    is_drill = each(false, true)
    var left: Left? = none, now = 12h, hall = copy hall_file
    for n in 0..8 {
      now = (left?.saved_at else now) + [-40m, -1m, -59s, 0s, 1s, 10m][rng.below(6)]
      if rng.below(3) == 0 { hall = hall_file.replace("14:00", "14:0{rng.below(3)}") }
      scenarios.write_file("hall.json", hall)
      option: Text = if is_drill { " --time {clock_text(now)}" } else { "" }
      has_visitor = rng.below(5) == 0
      script: Text = if has_visitor { "pause 3\nwalk-in w{n} pay\n" } else { "pause 1\n" }
      set_machine_time(now)
      in_new_folder = run_command("hall.json --state new{n}{option}", input: script)
      set_machine_time(now)
      result = run_command("hall.json --state state{option}", input: script)

      is_behind = left is some(was) and was.saved_at - now >= 1m
      is_afresh = left is some(was) and was.tickets == 0 and (is_behind or was.hall != hall)
      expect result.stderr.contains("afresh") == is_afresh
      expect result.stderr.contains("clock") == (is_behind and not is_afresh)
      if is_afresh { left = none }
      expect (result.stdout == in_new_folder.stdout) == (left is none)

      kept = left else Left { saved_at: now, hall, tickets: 0 }
      tickets = kept.tickets + if has_visitor { 1 } else { 0 }
      expect result.stdout.contains("{clock_text(max(now, kept.saved_at))} counter ")
      for ticket in 1..=tickets { expect result.stdout.contains(" inside ticket={ticket} ") }
      left = Left { ..kept, saved_at: max(now, kept.saved_at), tickets }
    }
  })
}

test "a resumed day closes at its old time, and finishes with those inside" with scenarios {
  with_tool(() => {
    write_hall(rfc_and_pay)
    expect_run(
      "hall.json --state state --time 15:30",
      "open 1; open 2; walk-in ana rfc pay; here 1 1",
      1,
      [
        "15:30:00 board service=rfc waiting=0 wait=unknown walk_ins=unstaffed",
        "15:30:00 board service=pay waiting=0 wait=unknown walk_ins=unstaffed",
        "15:30:00 counter counter=1 duty=open",
        "15:30:00 counter counter=2 duty=open",
        "15:30:00 ticket ticket=1 visitor=ana kind=walk_in arrived=15:30:00 stops=rfc,pay wait=0m",
        "15:30:00 call ticket=1 counter=1 service=rfc",
        "15:30:00 serving ticket=1 counter=1",
        "15:30:00 board service=rfc waiting=0 wait=10m walk_ins=open",
        "15:30:00 board service=pay waiting=0 wait=0m walk_ins=open",
        "15:30:00 inside ticket=1 visitor=ana kind=walk_in arrived=15:30:00 stops=rfc,pay place=served counter=1",
      ],
    )

    write_hall(Hall { ..rfc_and_pay, closes: "18:00" })
    expect_run(
      "hall.json --state state --time 16:05",
      "walk-in beto pay; done 1 1; here 2 1; done 2 1",
      0,
      [
        "16:05:00 counter counter=1 duty=open",
        "16:05:00 counter counter=2 duty=open",
        "16:05:00 inside ticket=1 visitor=ana kind=walk_in arrived=15:30:00 stops=rfc,pay place=served counter=1",
        "16:05:00 doors_closed inside=1",
        "16:05:00 board service=rfc waiting=0 wait=1m walk_ins=closed",
        "16:05:00 board service=pay waiting=0 wait=0m walk_ins=closed",
        "16:05:00 refused visitor=beto reason=closed",
        "16:05:00 next ticket=1 service=pay wait=0m",
        "16:05:00 call ticket=1 counter=2 service=pay",
        "16:05:00 serving ticket=1 counter=2",
        "16:05:00 finished ticket=1",
        "16:05:00 board service=rfc waiting=0 wait=0m walk_ins=closed",
        "16:05:00 day_over tickets=1",
      ],
      warning: "changed",
    )
  })
}
