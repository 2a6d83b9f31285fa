// Closing time, and the clock that it goes by.
import server/scenarios { run_command, start_command, wait }
import ../main { with_tool }
import ../notices { clock_text }
import ./tool { machine_time, printed, real_with_state, send, set_machine_time }

test "after closing time it refuses newcomers, finishes with those inside, and exits"
    with scenarios {
  with_tool(() => {
    hall = start_command("hall.json --time 15:30")
    send(hall, "open 3; walk-in ana rfc pay; walk-in beto pay; here 3 1")
    wait(45m)
    send(hall, "walk-in caro pay; done 3 1; here 3 1; done 3 1; here 3 2")
    expect hall.wait_for_exit(10m) is none

    send(hall, "done 3 2")
    expect hall.wait_for_exit(1s) == 0
    expect printed(hall, ["doors_closed", "refused", "finished", "day_over"]) == [
      "16:00:00 doors_closed inside=2",
      "16:15:00 refused visitor=caro reason=closed",
      "16:15:00 finished ticket=1",
      "16:25:00 finished ticket=2",
      "16:25:00 day_over tickets=2",
    ]
  })
}

test "a walk-in is judged as of when she comes, and not when the worker started" with scenarios {
  with_tool(() => {
    hall = start_command("hall.json --time 15:30")
    send(hall, "open 1; open 2; walk-in ana rfc; here 1 1")
    wait(35m)
    send(hall, "walk-in beto pay")
    expect printed(hall, ["refused"]) == ["16:05:00 refused visitor=beto reason=closed"]
  })
}

test "an empty hall's day ends at closing time" with scenarios {
  with_tool(() => {
    hall = start_command("hall.json --time 15:58")
    expect hall.wait_for_exit(3m) == 0
    expect printed(hall, ["day_over"]) == ["16:00:00 day_over tickets=0"]
  })
}

test "a slow start doesn't keep the doors open after closing time" with scenarios {
  with_tool(() => {
    set_machine_time(15h)
    scenarios.set_disk_fault(:slow(20s))
    hall = start_command(real_with_state)
    wait(30m)
    scenarios.set_disk_fault(:ok)
    expect hall.wait_for_exit(30m + 1s) == 0
  })
}

test "the hall keeps local time, on a new day or a resumed one, however slow the disk"
    with scenarios {
  with_tool(() => {
    set_machine_time(9h)
    if each(false, true) { _ = run_command(real_with_state, input: "open 1\n") }

    scenarios.set_disk_fault(:slow(each(1ms, 1s, 20s)))
    hall = start_command(real_with_state)
    wait(30m + 500ms)
    scenarios.set_disk_fault(:ok)
    now = clock_text(machine_time())
    send(hall, "open 2; walk-in ana pay")
    wait(1s)
    expect printed(hall, ["call"]) == ["{now} call ticket=1 counter=2 service=pay"]
  })
}
