// Saving the day, in a folder that may fail, be in use or be replaced.
import io
import sim
import time
import server/scenarios { CommandResult, run_command, start_command, wait }
import ../main { with_tool }
import ./tool { printed, real_with_state, send, set_machine_time, with_state }

type Upset = removed | made_again | moved | copied_back

// Does this to the state folder, behind the back of the worker that's using it.
fn upset_folder(upset: Upset) {
  scenarios.main_host().run_function(() => {
    {
      if upset is :removed | :made_again {
        io.remove_tree("state")
      } else {
        io.rename("state", "old")
      }

      if upset is :made_again | :copied_back { io.make_folders("state") }
      if upset is :copied_back {
        for name in io.list_names("old") { io.copy_file("old/{name}", "state/{name}") }
      }
    } catch e {
      panic("{e}")
    }
  })
}

// The name and contents of each file in the state folder, if there is one.
fn state_files() -> List<(Text, List<u8>)>? {
  scenarios.main_host().run_function(() => {
    {
      if not io.exists("state") { return none }
      io.list_names("state").map(name => (copy name, io.read("state/{name}")))
    } catch e {
      panic("{e}")
    }
  })
}

test "whatever fails, a ticket that was printed is still there after a restart" with scenarios {
  with_tool(() => {
    var issued = List<Text>()
    simulate(() => {
      hall = start_command(with_state)
      for name in ["ana", "beto"] {
        send(hall, "pause 1; walk-in {name} rfc")
        wait(1s)
      }

      hall.close_input()
      _ = hall.wait_for_exit(1h)
      issued = printed(hall, ["ticket"])
    })

    scenarios.power_loss()
    after = run_command(with_state)
    expect after.exit_code <= 1
    for line in issued {
      words = line.words().list()
      expect after.stdout.contains("inside {words[2]} {words[3]} ")
    }
  })
}

test "a ticket that can't be saved isn't printed" with scenarios {
  with_tool(() => {
    hall = start_command(with_state)
    wait(1s)
    scenarios.set_disk_fault(:full)
    send(hall, "open 1; walk-in ana rfc")
    expect hall.wait_for_exit(1s) == 3 and printed(hall, ["ticket"]).is_empty()
    scenarios.set_disk_fault(:ok)
  })
}

test "a damaged day is reported, isn't overwritten, and doesn't stop the other kind"
    with scenarios {
  with_tool(() => {
    (extension, own, other) =
      each(("day", real_with_state, with_state), ("drill", with_state, real_with_state))

    path = "state/{time.date(Clock.now())}.{extension}"
    scenarios.write_file(path, "nonsense")
    result = run_command(own, input: "open 1\n")
    expect result.exit_code == 2 and result.stderr.contains("is damaged")
    expect run_command(other, input: "open 1\n").exit_code == 0
    expect scenarios.read_file(path) == "nonsense"
  })
}

test "a second worker can't use the same folder" with scenarios {
  with_tool(() => {
    set_machine_time(9h)
    _ = start_command(each(with_state, real_with_state))
    wait(1s)
    expect run_command(each(with_state, real_with_state))
      == CommandResult { exit_code: 2, stderr: "hall-caller: another worker is using state\n" }
  })
}

test "a worker whose folder has been replaced stops, and leaves the next one's tickets alone"
    with scenarios {
  with_tool(() => {
    first = start_command(with_state)
    wait(1s)
    send(first, "open 1")
    wait(1s)
    upset_folder(each(Upset.all))
    expect run_command(with_state, input: "open 1\nwalk-in beto rfc\n").stdout
      .contains(" ticket ticket=1 visitor=beto ")

    send(first, "walk-in ana rfc")
    expect first.wait_for_exit(1s) == 3 and printed(first, ["ticket", "call"]).is_empty()
    expect run_command(with_state).stdout.contains(" inside ticket=1 visitor=beto ")
  })
}

test "at whatever point of a save its folder is upset, a worker prints no ticket and stays out"
    with scenarios {
  with_tool(() => {
    upset = each(Upset.all)
    operation = each(1..=25)
    hall = start_command(with_state)
    wait(1s)
    send(hall, "open 1")
    wait(1s)
    (_, left) = sim.pause_at_file_operation(
      operation,
      1m,
      () => {
        send(hall, "walk-in ana rfc")
        wait(10s)
      },
      _ => {
        upset_folder(upset)
        state_files()
      },
    )

    if operation == 25 { expect left is none }  // So no operation was left out.
    if left is some(files) {
      expect hall.exit_code() == 3 and printed(hall, ["ticket"]).is_empty()
      expect state_files() == files
    } else {
      expect hall.exit_code() is none and printed(hall, ["ticket"]).size == 1
    }
  })
}
