// The loop that waits for input and for every counter's call at once, and prints what follows.
import io
import streams
import system
import tasks
import ./day { Day }
import ./notices { Notice, clock_text }
import ./rules
import ./saving { DayFile }

// The time of day in the hall. It's set once and then only counts, so that a step in the system's
// clock can't cut a call short or put a newcomer ahead in line.
pub type HallClock { pub readonly start: Duration, started: MonotonicTime }

pub fn HallClock.new(start: Duration) -> HallClock {
  HallClock { start, started: Clock.monotonic() }
}

pub fn HallClock.now(self) -> Duration { @start + (Clock.monotonic() - @started) }

pub type Failure = input_lost(Text) | output_lost(Text) | not_saved(Text)

type Input = bytes(List<u8>) | ended | nothing

fn wait_for_input(at_most: Duration) -> Input {
  // Even when a call is overdue, input that's already there comes first. It may say who has come.
  (answer, _) = tasks.race(() => Stdin.read(1 << 16), () => tasks.sleep(max(at_most, 10ms)))
  match take answer {
    :ok(bytes) => :bytes(bytes)
    :closed => :ended
    :timed_out | :canceled => :nothing
    :failed(cause) => fail Failure.input_lost("{cause}")
    :malformed => fail Failure.input_lost("the read broke")
  }
}

fn announce(notices: [Notice], now: Duration) {
  if notices.is_empty() { return }
  text = notices.map(notice => "{clock_text(now)} {notice.line()}\n").join("")

  // What has been decided is printed, even if a signal has come.
  tasks.uncanceled(forever, () => io.write_stdout(text)) catch e { fail Failure.output_lost("{e}") }
}

pub fn save(file: DayFile?, day: Day, now: Duration) {
  if file is some(kept) {
    tasks.uncanceled(forever, () => kept.save(day, now)) catch e {
      fail Failure.not_saved(match e {
        saving.Unusable(problem) => problem.reason
        io.Error(problem) => "{problem}"
      })
    }
  }
}

// Repeats what the hall was told before a restart.
pub fn resume(edit day: Day, clock: HallClock) {
  claim rules.moves_nobody((old day).floor, day.floor)
  claim day.floor.last_ticket == (old day).floor.last_ticket

  now = clock.now()
  notices = day.resume(now)
  announce(notices, now)
  day.mark_printed(notices, clock.now())
}

// Splits input into lines, and keeps an unfinished one for later.
type Inbox { lines: streams.LineReader, has_ended: Bool = false }

fn Inbox.receive(edit self, take input: Input) -> List<List<u8>> {
  var chunk = List<u8>(), whole_lines = List<List<u8>>()
  match take input {
    :bytes(bytes) => chunk = bytes
    :ended => @has_ended = true
    :nothing => {}
  }

  while @lines.next_from_buffer(edit chunk, @has_ended) catch _ { panic("lines have no limit") } {
    whole_lines.push(copy @lines.line())
  }

  whole_lines
}

// Answers are gathered so that they share one save. But a short line can have a long answer, so
// those to a backlog are printed in parts.
const max_held_notices = 10_000

// A hall can't serve past this, or one forgotten ticket would keep it from the next day's visitors.
const midnight = 24h

// Acts on the lines that had come by `now`, and then on that time. Printing may take long, but
// `now` stays as it is, or a call could run out while the line that says who has come is still
// unread.
fn take_turn(edit day: Day, lines: [List<u8>], now: Duration, clock: HallClock, file: DayFile?) {
  claim rules.is_same_day(old day, day)
  claim before Day.handle(_, _, time) { time == now }
  claim before Day.advance(_, time) { time == now }

  // However many lines there are, none is begun once the clock has reached midnight.
  claim before Day.handle(_, _, _) { last HallClock.now(clock) returned time and time < 24h }

  var notices = List<Notice>()
  for line in lines {
    // However long the backlog is, no more than this and one answer are ever held.
    invariant notices.size < max_held_notices

    if clock.now() >= midnight { break }
    notices += day.handle(line, now)
    if notices.size >= max_held_notices {
      publish(edit day, notices, now, clock, file)
      notices.clear()
    }
  }

  // From midnight on no call runs out, since a line that was left unread may say who has come.
  if clock.now() < midnight or day.floor.visitors.is_empty() { notices += day.advance(now) }
  publish(edit day, notices, now, clock, file)
}

// Every change has a notice. It's saved first, so that a ticket that was printed is never lost.
fn publish(edit day: Day, notices: [Notice], now: Duration, clock: HallClock, file: DayFile?) {
  claim rules.is_same_day(old day, day)

  if notices.is_empty() { return }
  save(file, day, now)
  announce(notices, now)
  day.mark_printed(notices, clock.now())
}

// Runs the day until it's over, midnight comes, the input ends or the task is canceled.
pub fn run(edit day: Day, clock: HallClock, file: DayFile?) {
  // It keeps to one day, and tells that day the time that it read from the clock as the turn began.
  claim rules.is_same_day(old day, day)
  claim never uses Day.handle except [take_turn]
  claim never uses Day.advance except [take_turn]
  claim before take_turn(_, _, now, _, _) {
    last HallClock.now(clock) returned time and time == now
  }

  // That reading isn't from before the wait for the turn's lines.
  claim before take_turn(_, _, _, _, _) {
    after wait_for_input(_) returned _ { HallClock.now(clock) called }
  }

  // Whoever is inside, a turn that begins at or past midnight is the last.
  claim before wait_for_input(_) {
    every take_turn(_, _, now, _, _) returned _ { now < 24h }
  }

  var inbox = Inbox { lines: streams.LineReader.new(system.no_limit) }
  var lines = List<List<u8>>(), shown = List<Notice>()
  loop {
    now = clock.now()
    take_turn(edit day, lines, now, clock, file)

    boards = day.boards(now)
    announce(boards.filter(board => not shown.has(board)), now)
    shown = boards

    if day.is_over() { return announce([:day_over(day.floor.last_ticket)], now) }
    if now >= midnight or inbox.has_ended or tasks.is_canceled() {
      return announce(day.visitors_inside(now), now)
    }

    lines = inbox.receive(wait_for_input(day.next_wake(now) - clock.now()))
  }
}
