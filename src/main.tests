// These tests run the real main on a simulated machine, with simulated time.
import server/scenarios { CommandResult, HostProcess, run_command, start_command, wait }
import ./samples { hall_file }

fn with_tool(scene: fn()) {
  scenarios.run(main, autostart: false, files: [("hall.json", hall_file)], scene)
}

// Sends commands that are separated by "; ", and gives the worker a moment to answer.
fn send(hall: HostProcess, script: Str) {
  hall.type_text(script.replace("; ", "\n") + "\n")
  wait(10ms)
}

// The lines printed so far that are of one of these kinds.
fn printed(hall: HostProcess, kinds: [Str]) -> List<Text> {
  hall.stdout()
    .lines()
    .filter(line => kinds.has(line.words().get(1) else ""))
    .map(line => copy line)
}

test "several counters wait at once, each on its own timer, while input keeps coming"
    with scenarios {
  with_tool(() => {
    hall = start_command("hall.json --time 09:00")
    send(hall, "open 1; open 2; open 3; walk-in ana rfc")
    wait(20s)
    send(hall, "walk-in beto pay; walk-in caro rfc; walk-in dani rfc")
    wait(70s)
    send(hall, "here 2 2")
    wait(40s)
    expect printed(hall, ["call", "recall", "serving", "absent"]) == [
      "09:00:00 call ticket=1 counter=1 service=rfc",
      "09:00:20 call ticket=2 counter=2 service=pay",
      "09:00:20 call ticket=3 counter=3 service=rfc",
      "09:01:00 recall ticket=1 counter=1 service=rfc",
      "09:01:20 recall ticket=2 counter=2 service=pay",
      "09:01:20 recall ticket=3 counter=3 service=rfc",
      "09:01:30 serving ticket=2 counter=2",
      "09:02:00 absent ticket=1 counter=1",
      "09:02:00 call ticket=4 counter=1 service=rfc",
    ]
  })
}

test "a line may come in pieces, and the last needs no newline" with scenarios {
  with_tool(() => {
    hall = start_command("hall.json --time 09:00")
    hall.type_text("open 1\r\nwalk-in a")
    wait(1s)
    hall.type_text("na rfc\nleave 1")
    hall.close_input()
    expect hall.wait_for_exit(1s) == 0
    expect printed(hall, ["rejected", "left"]) == ["09:00:01 left ticket=1"]
  })
}

test "a step in the system's clock doesn't cut a call short" with scenarios {
  with_tool(() => {
    hall = start_command("hall.json --time 09:00")
    send(hall, "open 1; walk-in ana rfc")
    scenarios.move_clock(1h)
    send(hall, "status")
    wait(59s)
    expect printed(hall, ["recall"]).is_empty()
  })
}

test "when it's stopped early, it says who is still inside" with scenarios {
  with_tool(() => {
    hall = start_command("hall.json --time 09:00")
    send(hall, "open 1; walk-in ana rfc; here 1 1")
    is_signaled = each(false, true)
    if is_signaled { hall.signal(:term) } else { hall.close_input() }
    expect hall.wait_for_exit(1s) == if is_signaled { 143 } else { 1 }
    expect printed(hall, ["inside"]) == [
      "09:00:00 inside ticket=1 visitor=ana kind=walk_in arrived=09:00:00 stops=rfc place=served counter=1",
    ]
    expect hall.stderr() == "hall-caller: stopped with 1 visitor still inside\n"
  })
}

test "it stops when nobody can see its calls" with scenarios {
  with_tool(() => {
    hall = start_command("hall.json --time 09:00")
    hall.close_output()
    send(hall, "open 1")
    expect hall.wait_for_exit(1s) == 3
  })
}

test "a bad hall file or option stops it from starting" with scenarios {
  with_tool(() => {
    scenarios.write_file("odd.json", hall_file.replace(`["pay"]`, "[]"))
    expect run_command("odd.json") == CommandResult {
      exit_code: 2,
      stderr: "hall-caller: odd.json: counter 2 handles no service\n",
    }

    expect run_command(each("missing.json", "hall.json --time noon", "")).exit_code == 2
  })
}

test "a board is printed when it changes, even with no input" with scenarios {
  with_tool(() => {
    hall = start_command("hall.json --time 09:00:30")
    send(hall, "open 1; walk-in ana rfc; here 1 1; walk-in beto rfc")
    wait(3m)
    expect printed(hall, ["board"]) == [
      "09:00:30 board service=rfc waiting=0 wait=unknown walk_ins=unstaffed",
      "09:00:30 board service=pay waiting=0 wait=unknown walk_ins=unstaffed",
      "09:00:30 board service=rfc waiting=1 wait=20m walk_ins=open",
      "09:02:00 board service=rfc waiting=1 wait=19m walk_ins=open",
      "09:03:00 board service=rfc waiting=1 wait=18m walk_ins=open",
    ]
  })
}

test "after closing time it refuses newcomers, finishes with those inside, and exits"
    with scenarios {
  with_tool(() => {
    hall = start_command("hall.json --time 15:30")
    send(hall, "open 3; walk-in ana rfc pay; walk-in beto pay; here 3 1")
    wait(45m)
    send(hall, "walk-in caro pay; done 3 1; here 3 1; done 3 1; here 3 2")
    expect hall.wait_for_exit(10m) is none

    send(hall, "done 3 2")
    expect hall.wait_for_exit(1s) == 0
    expect printed(hall, ["doors_closed", "refused", "finished", "day_over"]) == [
      "16:00:00 doors_closed inside=2",
      "16:15:00 refused visitor=caro reason=closed",
      "16:15:00 finished ticket=1",
      "16:25:00 finished ticket=2",
      "16:25:00 day_over tickets=2",
    ]
  })
}

test "an empty hall's day ends at closing time" with scenarios {
  with_tool(() => {
    hall = start_command("hall.json --time 15:58")
    expect hall.wait_for_exit(3m) == 0
    expect printed(hall, ["day_over"]) == ["16:00:00 day_over tickets=0"]
  })
}
