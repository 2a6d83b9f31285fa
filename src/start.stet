// Chooses the day that the worker begins with: a new one, the saved one, or a new one in its place.
import system
import ./day { Day }
import ./notices { clock_text }
import ./plan { Plan }
import ./saving { DayFile, Saved }
import ./worker { HallClock }

type Choice = new_day | resume(Saved) | afresh(Mistake)

// What was wrong with the start that saved the day, in the words of the warning.
table Mistake     | cause: Str {
  other_hall_file | "with another hall file"
  later_time      | "at a later time"
}

// A start whose clock is this far behind the last save shows that one of the two is wrong.
fn is_far_behind(start: Duration, saved: Saved) -> Bool { saved.at - start >= 1m }

fn choose(plan: Plan, start: Duration, take found: Saved?) -> Choice {
  saved = take found else return :new_day
  if saved.day.floor.last_ticket != 0 { return :resume(saved) }
  if saved.day.plan != plan { return :afresh(:other_hall_file) }
  if is_far_behind(start, saved) { return :afresh(:later_time) }
  :resume(saved)
}

// Returns the day that the worker is to run. The clock moves on if that day was saved later.
pub fn begin_day(plan: Plan, edit clock: HallClock, file: DayFile?) -> Day {
  found = if file is some(kept) { kept.load() } else { none }
  match take choose(plan, clock.start, found) {
    :new_day => Day.new(plan)
    :resume(saved) => resume(saved, plan, edit clock)
    :afresh(mistake) => begin_afresh(plan, mistake, clock, file)
  }
}

fn resume(take saved: Saved, plan: Plan, edit clock: HallClock) -> Day {
  if saved.day.plan != plan {
    warn("the hall file has changed, but today goes on with the old one")
  }

  if is_far_behind(clock.start, saved) {
    warn("the clock reads {clock_text(clock.start)}, but today goes on from {clock_text(saved.at)}")
  }

  if clock.now() < saved.at { clock = HallClock.new(saved.at) }  // It never runs backward.
  var day = take saved.day
  worker.resume(edit day, clock)
  day
}

// The new day is saved at once, so that a later start can't pick the old one up again.
fn begin_afresh(plan: Plan, mistake: Mistake, clock: HallClock, file: DayFile?) -> Day {
  day = Day.new(plan)
  worker.save(file, day, clock.now())
  warn("today was saved {mistake.cause}, but has issued no ticket, so it begins afresh")
  day
}

fn warn(message: Str) { Log.line("hall-caller: {system.unquoted_line(message)}") }
