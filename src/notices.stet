// The lines that the worker prints, for displays, kiosks and clerks.
import json
import printf
import ./floor { Counter, Ticket, Visitor }
import ./forecast { Obstacle }
import ./rejection { Rejection }

// Why someone got no ticket, or no added stop.
pub type Refusal =
  | already_inside(Ticket)
  | closed
  | no_room(Obstacle)
  | no_appointment
  | appointment_used
  | too_early(until: Duration)

// What the hall's display shows for one service.
pub data Board { service: Text, waiting: Int, wait: WaitMinutes, walk_ins: Intake }

// Whether a service would give a walk-in a ticket.
pub type Intake = open | full | unstaffed | closed

// A wait is unknown while no open counter handles the service.
pub type WaitMinutes = Int?

pub fn whole_minutes(wait: Duration?) -> WaitMinutes { wait.map(time => time.round_up(1m) / 1m) }

pub type Notice =
  | ticket(Visitor, WaitMinutes)
  | refused(visitor: Text, Refusal)
  | counter(Counter)
  | call(ticket: Ticket, counter: Text, service: Text)
  | recall(ticket: Ticket, counter: Text, service: Text)
  | withdrawn(ticket: Ticket, counter: Text)
  | absent(ticket: Ticket, counter: Text)
  | serving(ticket: Ticket, counter: Text)
  | next(Visitor, WaitMinutes)
  | routed(Visitor, WaitMinutes)  // The wait is only for one who now waits.
  | not_routed(Ticket, Refusal)
  | priority(Visitor, WaitMinutes)  // The wait is only for one who waits.
  | finished(Ticket)
  | left(Ticket)
  | in_line(Visitor, WaitMinutes)
  | at_counter(Visitor, counter: Text)
  | board(Board)
  | doors_closed(inside: Int)
  | day_over(tickets: Int)
  | rejected(Rejection, line: Text)

// A time of day, such as 09:05:00. After midnight the hours go on from 24.
pub fn clock_text(time: Duration) -> Text {
  seconds = time.seconds()
  "{(seconds / 3600).zero_pad(2)}:{(seconds / 60 % 60).zero_pad(2)}:{(seconds % 60).zero_pad(2)}"
}

fn Refusal.fields(self) -> Text {
  match self {
    :already_inside(ticket) => "reason=already_inside ticket={ticket}"
    :closed => "reason=closed"
    :no_room(:full(service)) => "reason=full service={service}"
    :no_room(:unstaffed(service)) => "reason=unstaffed service={service}"
    :no_appointment => "reason=no_appointment"
    :appointment_used => "reason=appointment_used"
    :too_early(until) => "reason=too_early until={clock_text(until)}"
  }
}

fn visitor_fields(visitor: Visitor) -> Text {
  "ticket={visitor.ticket} visitor={visitor.name} kind={visitor.kind.name}"
    + " arrived={clock_text(visitor.arrived)} stops={visitor.stops.join(",")}"
}

fn wait_field(wait: WaitMinutes) -> Text {
  if wait is some(minutes) { "wait={minutes}m" } else { "wait=unknown" }
}

fn with_wait_if_waiting(line: Str, visitor: Visitor, wait: WaitMinutes) -> Text {
  if visitor.place is :waiting { "{line} {wait_field(wait)}" } else { line }
}

fn inside_line(visitor: Visitor, detail: Str) -> Text {
  line = "inside {visitor_fields(visitor)} place={visitor.place.name} {detail}"
  if visitor.is_marked { "{line} priority=yes" } else { line }
}

pub fn Notice.line(self) -> Text {
  match self {
    :ticket(visitor, wait) => "ticket {visitor_fields(visitor)} {wait_field(wait)}"
    :refused(visitor, refusal) => "refused visitor={visitor} {refusal.fields()}"
    :counter(counter) => "counter counter={counter.name} duty={counter.duty.name}"
    :call(ticket, counter, service) => "call ticket={ticket} counter={counter} service={service}"
    :recall(ticket, counter, service) =>
      "recall ticket={ticket} counter={counter} service={service}"
    :withdrawn(ticket, counter) => "withdrawn ticket={ticket} counter={counter}"
    :absent(ticket, counter) => "absent ticket={ticket} counter={counter}"
    :serving(ticket, counter) => "serving ticket={ticket} counter={counter}"
    :next(visitor, wait) =>
      "next ticket={visitor.ticket} service={visitor.next_stop()} {wait_field(wait)}"
    :routed(visitor, wait) => {
      line = "routed ticket={visitor.ticket} stops={visitor.stops.join(",")}"
      with_wait_if_waiting(line, visitor, wait)
    }
    :not_routed(ticket, refusal) => "not_routed ticket={ticket} {refusal.fields()}"
    :priority(visitor, wait) =>
      with_wait_if_waiting("priority ticket={visitor.ticket}", visitor, wait)
    :finished(ticket) => "finished ticket={ticket}"
    :left(ticket) => "left ticket={ticket}"
    :in_line(visitor, wait) => inside_line(visitor, wait_field(wait))
    :at_counter(visitor, counter) => inside_line(visitor, "counter={counter}")
    :board(board) =>
      "board service={board.service} waiting={board.waiting} {wait_field(board.wait)}"
        + " walk_ins={board.walk_ins.name}"
    :doors_closed(inside) => "doors_closed inside={inside}"
    :day_over(tickets) => "day_over tickets={tickets}"
    :rejected(rejection, line) =>
      "rejected reason={rejection.name} line={json.quote(printf.replace_control_chars(line))}"
  }
}

expect clock_text(9h + 5m + 7999ms) == "09:05:07" and clock_text(25h) == "25:00:00"
