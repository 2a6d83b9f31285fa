// hall-caller HALL_FILE [--state FOLDER] [--time HH:MM]
//
// Reads check-ins and clerks' notices from standard input, and prints tickets and calls.
import cli
import io
import settings
import sockets
import system
import time { Date, TimeOfDay }
import zone
import ./day { Day }
import ./plan { Plan, since_midnight }
import ./rules
import ./saving { DayFile }
import ./start
import ./worker { HallClock }

// Calls a service hall's visitors to its counters. It reads these commands, one on each line:
//   walk-in VISITOR SERVICE...   appointment VISITOR   priority TICKET   leave TICKET   status
//   open COUNTER   pause COUNTER   close COUNTER
//   here COUNTER TICKET   done COUNTER TICKET
//   route TICKET [SERVICE...]   send COUNTER TICKET SERVICE...
data Options {
  hall: cli.File,    // the day's services, counters and appointments, in JSON
  state: cli.File?,  // keep the day in this folder, and resume it after a restart
  time: TimeOfDay?,  // start the hall's clock at this time, for a drill, which is saved apart
}

Options is cli.Cli {
  hall as "HALL_FILE", state as "--state FOLDER", time as "--time HH:MM"
}

// Only the worker's loop hands the day a line or the time, so the claims there cover them all.
claim never uses Day.handle except [worker.run]
claim never uses Day.advance except [worker.run]

type CannotStart { reason: Text }

fn read_plan(file: cli.File) -> Plan {
  plan = settings.json_file<Plan>(file.path()) catch e { fail CannotStart { reason: "{e}" } }
  if plan.problem() is some(problem) { fail CannotStart { reason: "{file}: {problem}" } }
  plan
}

fn local_time() -> zone.LocalTime {
  local = zone.local(system.time_zone()) catch e { fail CannotStart { reason: "{e}" } }
  local.to_local(Clock.now())
}

fn open_day_file(options: Options, today: Date) -> DayFile? {
  folder = try options.state
  DayFile.open(folder.path(), today, if options.time is none { :real } else { :drill })
}

fn report(exit_code: u8, message: Str) -> u8 {
  io.report(exit_code, "hall-caller: {system.unquoted_line(message)}")
}

// The worker has only finished its job if the hall is empty.
fn report_ending(day: Day) -> u8 {
  inside = day.floor.visitors.size
  if inside == 0 { return 0 }
  report(1, "stopped with {inside.with_noun("visitor", "visitors")} still inside")
}

fn run(options: Options) -> u8 {
  // A day that has issued a ticket is never replaced, and goes on with everyone where they were.
  claim never uses DayFile.save except [start.begin_afresh, worker.run]
  claim before start.begin_afresh(_, _, _, _) {
    last DayFile.load(_) returned some(saved) and saved.day.floor.last_ticket == 0
  }

  claim before worker.run(day, _, _) {
    every DayFile.load(_) returned found {
      if found is some(saved) and saved.day.floor.last_ticket != 0 {
        day.floor.last_ticket == saved.day.floor.last_ticket
          and rules.moves_nobody(saved.day.floor, day.floor)
      }
    }
  }

  plan = read_plan(options.hall)
  local = local_time()
  var clock = HallClock.new(since_midnight(options.time else local.time))  // The disk may be slow.
  file = open_day_file(options, local.date)
  var day = start.begin_day(plan, edit clock, file)
  worker.run(edit day, clock, file)
  report_ending(day)
}

fn main() -> u8 {
  options = cli.read<Options>("hall-caller") catch e { return cli.report(e) }
  (exit_code, received) = sockets.until_signal([:int, :term, :hup], 5s, () => {
    run(options) catch e {
      match e {
        CannotStart(problem) => report(2, problem.reason)
        saving.Unusable(problem) => report(2, problem.reason)
        io.Error(problem) => report(2, "{problem}")
        worker.Failure(:not_saved(reason)) => report(3, "can't save the day: {reason}")
        worker.Failure(:input_lost(reason)) => report(3, "can't read the input: {reason}")
        worker.Failure(:output_lost(reason)) => report(3, "output was lost: {reason}")
      }
    }
  })

  if received is some(signal) { Signals.exit_with_signal(signal) }
  exit_code
}
