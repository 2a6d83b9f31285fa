// These tests run the real main on a simulated machine, with simulated time. They cover its command
// line, its input and its output, and end_to_end/ has a file for each other subject.
import io
import json
import random
import sim
import server/scenarios { CommandResult, HostProcess, run_command, start_command, wait }
import ./auditor { Auditor, time_in }
import ./crowd { booked_plan, change_of_stops, marking, next_commands }
import ./end_to_end/tool { printed, real_with_state, send, set_machine_time, with_state }
import ./notices { clock_text }
import ./samples { hall_file }

// Plays a scene on a machine that has the tool, and the sample hall in hall.json.
pub fn with_tool(scene: fn()) {
  scenarios.run(main, autostart: false, files: [("hall.json", hall_file)], scene)
}

test "a line may come in pieces, and the last needs no newline" with scenarios {
  with_tool(() => {
    hall = start_command("hall.json --time 09:00")
    hall.type_text("open 1\r\nwalk-in a")
    wait(1s)
    hall.type_text("na rfc\nleave 1")
    hall.close_input()
    expect hall.wait_for_exit(1s) == 0
    expect printed(hall, ["rejected", "left"]) == ["09:00:01 left ticket=1"]
  })
}

test "when it's stopped early, it says who is still inside" with scenarios {
  with_tool(() => {
    hall = start_command("hall.json --time 09:00")
    send(hall, "open 1; walk-in ana rfc; here 1 1")
    is_signaled = each(false, true)
    if is_signaled { hall.signal(:term) } else { hall.close_input() }
    expect hall.wait_for_exit(1s) == if is_signaled { 143 } else { 1 }
    expect printed(hall, ["inside"]) == [
      "09:00:00 inside ticket=1 visitor=ana kind=walk_in arrived=09:00:00 stops=rfc place=served counter=1",
    ]
    expect hall.stderr() == "hall-caller: stopped with 1 visitor still inside\n"
  })
}

test "it stops when nobody can see its calls" with scenarios {
  with_tool(() => {
    hall = start_command("hall.json --time 09:00")
    hall.close_output()
    send(hall, "open 1")
    expect hall.wait_for_exit(1s) == 3
  })
}

test "a bad hall file or option stops it from starting" with scenarios {
  with_tool(() => {
    scenarios.write_file("odd.json", hall_file.replace(`["pay"]`, "[]"))
    expect run_command("odd.json") == CommandResult {
      exit_code: 2,
      stderr: "hall-caller: odd.json: counter 2 handles no service\n",
    }

    expect run_command(each("missing.json", "hall.json --time noon", "")).exit_code == 2
  })
}

test "the help names the commands that change stops" with scenarios {
  with_tool(() => {
    help = run_command("--help").stdout
    expect help.contains("route TICKET [SERVICE...]")
    expect help.contains("send COUNTER TICKET SERVICE...")
  })
}

test "the help names the command that marks a visitor" with scenarios {
  with_tool(() => {
    expect run_command("--help").stdout.contains("priority TICKET")
  })
}

test "whatever fails, a ticket that was printed is still there after a restart" with scenarios {
  with_tool(() => {
    var issued = List<Text>()
    simulate(() => {
      hall = start_command(with_state)
      for name in ["ana", "beto"] {
        send(hall, "pause 1; walk-in {name} rfc")
        wait(1s)
      }

      hall.close_input()
      _ = hall.wait_for_exit(1h)
      issued = printed(hall, ["ticket"])
    })

    scenarios.power_loss()
    after = run_command(with_state)
    expect after.exit_code <= 1
    for line in issued {
      words = line.words().list()
      expect after.stdout.contains("inside {words[2]} {words[3]} ")
    }
  })
}

test "a ticket that can't be saved isn't printed" with scenarios {
  with_tool(() => {
    hall = start_command(with_state)
    wait(1s)
    scenarios.set_disk_fault(:full)
    send(hall, "open 1; walk-in ana rfc")
    expect hall.wait_for_exit(1s) == 3 and printed(hall, ["ticket"]).is_empty()
    scenarios.set_disk_fault(:ok)
  })
}

test "a second worker can't use the same folder" with scenarios {
  with_tool(() => {
    set_machine_time(9h)
    _ = start_command(each(with_state, real_with_state))
    wait(1s)
    expect run_command(each(with_state, real_with_state))
      == CommandResult { exit_code: 2, stderr: "hall-caller: another worker is using state\n" }
  })
}

test "a damaged day is reported, isn't overwritten, and doesn't stop the other kind"
    with scenarios {
  with_tool(() => {
    (extension, own, other) =
      each(("day", real_with_state, with_state), ("drill", with_state, real_with_state))

    path = "state/{time.date(Clock.now())}.{extension}"
    scenarios.write_file(path, "nonsense")
    result = run_command(own, input: "open 1\n")
    expect result.exit_code == 2 and result.stderr.contains("is damaged")
    expect run_command(other, input: "open 1\n").exit_code == 0
    expect scenarios.read_file(path) == "nonsense"
  })
}

type Upset = removed | made_again | moved | copied_back

// Does this to the state folder, behind the back of the worker that's using it.
fn upset_folder(upset: Upset) {
  scenarios.main_host().run_function(() => {
    {
      if upset is :removed | :made_again {
        io.remove_tree("state")
      } else {
        io.rename("state", "old")
      }

      if upset is :made_again | :copied_back { io.make_folders("state") }
      if upset is :copied_back {
        for name in io.list_names("old") { io.copy_file("old/{name}", "state/{name}") }
      }
    } catch e {
      panic("{e}")
    }
  })
}

test "a worker whose folder has been replaced stops, and leaves the next one's tickets alone"
    with scenarios {
  with_tool(() => {
    first = start_command(with_state)
    wait(1s)
    send(first, "open 1")
    wait(1s)
    upset_folder(each(Upset.all))
    expect run_command(with_state, input: "open 1\nwalk-in beto rfc\n").stdout
      .contains(" ticket ticket=1 visitor=beto ")

    send(first, "walk-in ana rfc")
    expect first.wait_for_exit(1s) == 3 and printed(first, ["ticket", "call"]).is_empty()
    expect run_command(with_state).stdout.contains(" inside ticket=1 visitor=beto ")
  })
}

// The name and contents of each file in the state folder, if there is one.
fn state_files() -> List<(Text, List<u8>)>? {
  scenarios.main_host().run_function(() => {
    {
      if not io.exists("state") { return none }
      io.list_names("state").map(name => (copy name, io.read("state/{name}")))
    } catch e {
      panic("{e}")
    }
  })
}

test "at whatever point of a save its folder is upset, a worker prints no ticket and stays out"
    with scenarios {
  with_tool(() => {
    upset = each(Upset.all)
    operation = each(1..=25)
    hall = start_command(with_state)
    wait(1s)
    send(hall, "open 1")
    wait(1s)
    (_, left) = sim.pause_at_file_operation(
      operation,
      1m,
      () => {
        send(hall, "walk-in ana rfc")
        wait(10s)
      },
      _ => {
        upset_folder(upset)
        state_files()
      },
    )

    if operation == 25 { expect left is none }  // So no operation was left out.
    if left is some(files) {
      expect hall.exit_code() == 3 and printed(hall, ["ticket"]).is_empty()
      expect state_files() == files
    } else {
      expect hall.exit_code() is none and printed(hall, ["ticket"]).size == 1
    }
  })
}

// A worker that began with the hall's clock at `start`, and how much of its output has been read.
type Watched { process: HostProcess, start: Duration, started: MonotonicTime, bytes_read: Size = 0 }

fn Watched.new(start: Duration) -> Watched {
  process = start_command("booked.json --state state --time {clock_text(start)}")
  Watched { process, start, started: Clock.monotonic() }
}

// What has been printed by this time and not yet read, all of which has to be from this second.
fn Watched.read_until(edit self, now: Duration) -> List<Text> {
  wait(now - @start - (Clock.monotonic() - @started))
  output = @process.stdout()
  lines = output[@bytes_read..].lines()
  @bytes_read = output.size
  expect lines.all(line => time_in(line.cut(' ').0) == now.round_down(1s))
  lines.map(line => copy (line.cut(' ').1 else ""))
}

test "the rules hold in the real worker, through power cuts" with scenarios {
  with_tool(() => {
    seed = each(0..7)
    changes_stops = seed >= 3
    marks = seed >= 5
    var rng = random.new(u64(seed))
    var auditor = Auditor.new(booked_plan(edit rng), knows_exact_time: false)
    scenarios.write_file("booked.json", json.encode(auditor.plan))

    // Each second has at most one command, which is sent in the middle of it.
    var second = 14h, hall = Watched.new(second)
    var to_send: List<Text> = ["open 1", "open 2", "open 3"]
    while not auditor.seen.has("day_over") {
      expect second < 24h
      if auditor.seen.has("ticket") and rng.below(600) == 0 {
        scenarios.power_loss()
        second += 1s * rng.below(200)
        hall = Watched.new(second)
        auditor.hear_restart(hall.read_until(second + 500ms), second + 500ms)
      }

      now = second + 500ms
      auditor.hear_all("", hall.read_until(now), now)
      if second.seconds() % 30 == 0 {
        to_send += next_commands(edit rng, auditor, second, is_orderly: false)
        if changes_stops and rng.below(3) == 0 { to_send.push(change_of_stops(edit rng, auditor)) }
        if marks and rng.below(6) == 0 { to_send.push(marking(edit rng, auditor)) }
      }

      command: Text = if to_send.is_empty() or auditor.seen.has("day_over") {
        ""
      } else {
        to_send.remove(0)
      }

      if command != "" { hall.process.type_text("{command}\n") }
      auditor.hear_all(command, hall.read_until(now + 400ms), now)
      second += 1s
    }

    expect hall.process.wait_for_exit(1s) == 0 and auditor.seen["ticket"] >= 10
    expect auditor.seen.has("repeated_call") or auditor.seen.has("repeated_recall")
    expect auditor.seen.has("routed") == changes_stops and auditor.seen.has("priority") == marks
  })
}
