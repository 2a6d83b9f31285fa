// Has the auditor follow the real worker through whole afternoons.
import json
import random
import server/scenarios { HostProcess, start_command, wait }
import ../auditor { Auditor, time_in }
import ../crowd { booked_plan, change_of_stops, marking, next_commands }
import ../main { with_tool }
import ../notices { clock_text }

// A worker that began with the hall's clock at `start`, and how much of its output has been read.
type Watched { process: HostProcess, start: Duration, started: MonotonicTime, bytes_read: Size = 0 }

fn Watched.new(start: Duration) -> Watched {
  process = start_command("booked.json --state state --time {clock_text(start)}")
  Watched { process, start, started: Clock.monotonic() }
}

// What has been printed by this time and not yet read, all of which has to be from this second.
fn Watched.read_until(edit self, now: Duration) -> List<Text> {
  wait(now - @start - (Clock.monotonic() - @started))
  output = @process.stdout()
  lines = output[@bytes_read..].lines()
  @bytes_read = output.size
  expect lines.all(line => time_in(line.cut(' ').0) == now.round_down(1s))
  lines.map(line => copy (line.cut(' ').1 else ""))
}

test "the rules hold in the real worker, through power cuts" with scenarios {
  with_tool(() => {
    seed = each(0..7)
    changes_stops = seed >= 3
    marks = seed >= 5
    var rng = random.new(u64(seed))
    var auditor = Auditor.new(booked_plan(edit rng), knows_exact_time: false)
    scenarios.write_file("booked.json", json.encode(auditor.plan))

    // Each second has at most one command, which is sent in the middle of it.
    var second = 14h, hall = Watched.new(second)
    var to_send: List<Text> = ["open 1", "open 2", "open 3"]
    while not auditor.seen.has("day_over") {
      expect second < 24h
      if auditor.seen.has("ticket") and rng.below(600) == 0 {
        scenarios.power_loss()
        second += 1s * rng.below(200)
        hall = Watched.new(second)
        auditor.hear_restart(hall.read_until(second + 500ms), second + 500ms)
      }

      now = second + 500ms
      auditor.hear_all("", hall.read_until(now), now)
      if second.seconds() % 30 == 0 {
        to_send += next_commands(edit rng, auditor, second, :disorderly)
        if changes_stops and rng.below(3) == 0 { to_send.push(change_of_stops(edit rng, auditor)) }
        if marks and rng.below(6) == 0 { to_send.push(marking(edit rng, auditor)) }
      }

      command: Text = if to_send.is_empty() or auditor.seen.has("day_over") {
        ""
      } else {
        to_send.remove(0)
      }

      if command != "" { hall.process.type_text("{command}\n") }
      auditor.hear_all(command, hall.read_until(now + 400ms), now)
      second += 1s
    }

    expect hall.process.wait_for_exit(1s) == 0 and auditor.seen["ticket"] >= 10
    expect auditor.seen.has("repeated_call") or auditor.seen.has("repeated_recall")
    expect auditor.seen.has("routed") == changes_stops and auditor.seen.has("priority") == marks
  })
}
