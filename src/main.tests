// These tests run the real main on a simulated machine, with simulated time. They cover its command
// line, its input and its output, and end_to_end/ has a file for each other subject.
import server/scenarios { CommandResult, run_command, start_command, wait }
import ./end_to_end/halls { Hall, rfc_and_pay, write_hall }
import ./end_to_end/tool { expect_run, printed, send }
import ./samples { hall_file }

// Plays a scene on a machine that has the tool, and the sample hall in hall.json.
pub fn with_tool(scene: fn()) {
  scenarios.run(main, autostart: false, files: [("hall.json", hall_file)], scene)
}

const example_file: [u8] = embed "../hall.example.json"

test "README.md's example takes a visitor through two counters" with scenarios {
  with_tool(() => {
    scenarios.write_file("hall.example.json", example_file)
    expect_run(
      "hall.example.json --time 09:00",
      "open 1; open 2; walk-in ana rfc efirma; here 1 1; done 1 1; here 2 1; done 2 1",
      0,
      [
        "09:00:00 board service=rfc waiting=0 wait=unknown walk_ins=unstaffed",
        "09:00:00 board service=efirma waiting=0 wait=unknown walk_ins=unstaffed",
        "09:00:00 counter counter=1 duty=open",
        "09:00:00 counter counter=2 duty=open",
        "09:00:00 ticket ticket=1 visitor=ana kind=walk_in arrived=09:00:00 stops=rfc,efirma wait=0m",
        "09:00:00 call ticket=1 counter=1 service=rfc",
        "09:00:00 serving ticket=1 counter=1",
        "09:00:00 next ticket=1 service=efirma wait=0m",
        "09:00:00 call ticket=1 counter=2 service=efirma",
        "09:00:00 serving ticket=1 counter=2",
        "09:00:00 finished ticket=1",
        "09:00:00 board service=rfc waiting=0 wait=0m walk_ins=open",
        "09:00:00 board service=efirma waiting=0 wait=0m walk_ins=open",
      ],
    )
  })
}

test "a line may come in pieces, and the last needs no newline" with scenarios {
  with_tool(() => {
    hall = start_command("hall.json --time 09:00")
    hall.type_text("open 1\r\nwalk-in a")
    wait(1s)
    hall.type_text("na rfc\nleave 1")
    hall.close_input()
    expect hall.wait_for_exit(1s) == 0
    expect printed(hall, ["rejected", "left"]) == ["09:00:01 left ticket=1"]
  })
}

test "when it's stopped early, it says who is still inside" with scenarios {
  with_tool(() => {
    hall = start_command("hall.json --time 09:00")
    send(hall, "open 1; walk-in ana rfc; here 1 1")
    is_signaled = each(false, true)
    if is_signaled { hall.signal(:term) } else { hall.close_input() }
    expect hall.wait_for_exit(1s) == if is_signaled { 143 } else { 1 }
    expect printed(hall, ["inside"]) == [
      "09:00:00 inside ticket=1 visitor=ana kind=walk_in arrived=09:00:00 stops=rfc place=served counter=1",
    ]
    expect hall.stderr() == "hall-caller: stopped with 1 visitor still inside\n"
  })
}

test "it stops when nobody can see its calls" with scenarios {
  with_tool(() => {
    hall = start_command("hall.json --time 09:00")
    hall.close_output()
    send(hall, "open 1")
    expect hall.wait_for_exit(1s) == 3
  })
}

test "a bad hall file or option stops it from starting" with scenarios {
  with_tool(() => {
    scenarios.write_file("odd.json", hall_file.replace(`["pay"]`, "[]"))
    expect run_command("odd.json") == CommandResult {
      exit_code: 2,
      stderr: "hall-caller: odd.json: counter 2 handles no service\n",
    }

    expect run_command(each("missing.json", "hall.json --time noon", "")).exit_code == 2
  })
}

test "a service that no counter handles stops it from starting" with scenarios {
  with_tool(() => {
    write_hall(Hall { ..rfc_and_pay, counters: `"1": ["rfc"]` })
    expect run_command("hall.json --time 10:00", input: "open 1\n")
      == CommandResult { exit_code: 2, stderr: "hall-caller: hall.json: no counter handles pay\n" }
  })
}

test "the help names the commands that change stops" with scenarios {
  with_tool(() => {
    help = run_command("--help").stdout
    expect help.contains("route TICKET [SERVICE...]")
    expect help.contains("send COUNTER TICKET SERVICE...")
  })
}

test "the help names the command that marks a visitor" with scenarios {
  with_tool(() => {
    expect run_command("--help").stdout.contains("priority TICKET")
  })
}
