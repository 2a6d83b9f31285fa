// A hall can't serve past midnight.
import time
import server/scenarios { run_command, start_command, wait }
import ../day { Day }
import ../main { with_tool }
import ../notices { clock_text }
import ../samples { sample_plan }
import ../saving { DayFile }
import ./halls { Hall, one_counter, write_hall }
import ./tool { expect_run, printed, real_with_state, send, set_machine_time, with_state }

test "a hall may close just before midnight" with scenarios {
  with_tool(() => {
    write_hall(Hall { ..one_counter, closes: "23:55" })
    expect_run(
      "hall.json --time 23:30",
      "open 1; walk-in ana rfc; walk-in beto rfc; walk-in caro rfc",
      1,
      [
        "23:30:00 board service=rfc waiting=0 wait=unknown walk_ins=unstaffed",
        "23:30:00 counter counter=1 duty=open",
        "23:30:00 ticket ticket=1 visitor=ana kind=walk_in arrived=23:30:00 stops=rfc wait=0m",
        "23:30:00 call ticket=1 counter=1 service=rfc",
        "23:30:00 ticket ticket=2 visitor=beto kind=walk_in arrived=23:30:00 stops=rfc wait=10m",
        "23:30:00 refused visitor=caro reason=full service=rfc",
        "23:30:00 board service=rfc waiting=1 wait=20m walk_ins=full",
        "23:30:00 inside ticket=1 visitor=ana kind=walk_in arrived=23:30:00 stops=rfc place=called counter=1",
        "23:30:00 inside ticket=2 visitor=beto kind=walk_in arrived=23:30:00 stops=rfc place=waiting wait=10m",
      ],
    )
  })
}

test "a forgotten done doesn't shut the hall next morning" with scenarios {
  with_tool(() => {
    set_machine_time(15h)
    today = start_command(real_with_state)
    send(today, "open 1; walk-in ana rfc; here 1 1")
    expect today.wait_for_exit(9h - 1s) is none
    expect today.wait_for_exit(2s) == 1
    expect printed(today, ["inside"]) == [
      "24:00:00 inside ticket=1 visitor=ana kind=walk_in arrived=15:00:00 stops=rfc place=served counter=1",
    ]

    wait(8h)
    tomorrow = run_command(real_with_state, input: "open 1\nwalk-in beto rfc\n")
    expect tomorrow.stdout.contains("08:00:00 ticket ticket=1 visitor=beto ")
  })
}

test "whoever is inside and whatever is being sent, the worker stops at midnight" with scenarios {
  with_tool(() => {
    _ = run_command(with_state, input: "pause 1\nwalk-in ana rfc\n")
    hall = start_command("hall.json --state state --time 23:59:30")
    (script, place) = each(
      ("close 1", "waiting wait=unknown"),
      ("open 1", "called counter=1"),
      ("open 1; here 1 1", "served counter=1"),
    )

    send(hall, script)
    chatter = each("", "pause 2\n", "\n", "a line without an end")
    for _ in 0..100 {
      expect hall.exit_code() is none
      hall.type_text(chatter)
      wait(299ms)
    }

    expect hall.wait_for_exit(200ms) == 1
    expect hall.stdout().lines().last()
      == "24:00:00 inside ticket=1 visitor=ana kind=walk_in arrived=09:00:00 stops=rfc place={place}"
  })
}

test "a backlog doesn't put midnight off, and a here that's left unread isn't an absence"
    with scenarios {
  with_tool(() => {
    _ = run_command(with_state, input: "open 1\nwalk-in ana rfc\n")
    hall = start_command("hall.json --state state --time 23:57:59")
    wait(119s)
    scenarios.set_disk_fault(:slow(1s))
    send(hall, "status; ".repeat(4000) + "here 1 1")
    expect hall.wait_for_exit(1m) == 1
    scenarios.set_disk_fault(:ok)
    expect printed(hall, ["serving", "absent"]).is_empty()
    expect printed(hall, ["inside"]).last() is some(line)
      and line.starts_with("24:00:")
      and line.ends_with("place=recalled counter=1")
  })
}

test "a real day that was saved at or past midnight stops at once" with scenarios {
  with_tool(() => {
    at = each(24h, 32h)
    var day = Day.new(sample_plan())
    for line in ["open 1", "walk-in ana rfc", "here 1 1"] { _ = day.handle(line, 15h) }
    scenarios.main_host().run_function(() => {
      DayFile.open("state", time.date(Clock.now()), :real).save(day, at) catch e { panic("{e}") }
    })

    hall = start_command(real_with_state)
    send(hall, "done 1 1")
    expect hall.wait_for_exit(1s) == 1 and printed(hall, ["finished"]).is_empty()
    expect printed(hall, ["inside"]).last() is some(line) and line.starts_with(clock_text(at))
  })
}

test "an empty hall's day still ends if the worker is held up until after midnight" with scenarios {
  with_tool(() => {
    hall = start_command("hall.json --time 15:00")
    wait(1s)
    scenarios.main_host().pause(10h)
    expect hall.wait_for_exit(11h) == 0 and printed(hall, ["day_over"]).size == 1
  })
}
