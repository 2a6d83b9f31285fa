// Helpers that drive the real main on its simulated machine.
import time
import server/scenarios { HostProcess, run_command, wait }
import ../plan { since_midnight }

pub const with_state = "hall.json --state state --time 09:00"
pub const real_with_state = "hall.json --state state"

// Sends commands that are separated by "; ", and gives the worker a moment to answer.
pub fn send(hall: HostProcess, script: Str) {
  hall.type_text(script.replace("; ", "\n") + "\n")
  wait(10ms)
}

// The lines printed so far that are of one of these kinds.
pub fn printed(hall: HostProcess, kinds: [Str]) -> List<Text> {
  hall.stdout()
    .lines()
    .filter(line => kinds.has(line.words().get(1) else ""))
    .map(line => copy line)
}

pub fn expect_run(arguments: Str, script: Str, exit_code: Int, lines: [Str], warning: Str = "") {
  result = run_command(arguments, input: script.replace("; ", "\n") + "\n")
  expect result.exit_code == exit_code and result.stdout == lines.join("\n") + "\n"
  expect result.stderr.contains(warning)
}

// The time on the machine's clock, whose time zone is UTC.
pub fn machine_time() -> Duration { since_midnight(time.time_of_day(Clock.now())) }

// Sets that clock, and keeps its date.
pub fn set_machine_time(to: Duration) { scenarios.move_clock(to - machine_time()) }
