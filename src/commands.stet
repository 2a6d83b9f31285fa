// The lines that kiosks and clerks send.
import ./floor { Duty, Stops, Ticket }
import ./plan { Name }

pub type Command =
  | walk_in(visitor: Name, stops: Stops)
  | appointment(visitor: Name)
  | set_duty(counter: Text, duty: Duty)
  | here(counter: Text, ticket: Ticket)
  | done(counter: Text, ticket: Ticket)
  | route(ticket: Ticket, stops: List<Text>)
  | send(counter: Text, ticket: Ticket, stops: Stops)
  | priority(ticket: Ticket)
  | leave(ticket: Ticket)
  | status

pub fn parse_bytes(line: [u8]) -> Command? { parse(try line.utf8()) }

fn parse(line: Str) -> Command? {
  words = line.words().list()
  match words {
    ["walk-in", visitor, _, ..] => :walk_in(try Name.of(visitor), words[2..].map(word => copy word))
    ["appointment", visitor] => :appointment(try Name.of(visitor))
    ["open", counter] => :set_duty(counter, :open)
    ["pause", counter] => :set_duty(counter, :paused)
    ["close", counter] => :set_duty(counter, :closed)
    ["here", counter, ticket] => :here(counter, try ticket.to_int())
    ["done", counter, ticket] => :done(counter, try ticket.to_int())
    ["route", ticket, ..] => :route(try ticket.to_int(), words[2..].map(word => copy word))
    ["send", counter, ticket, _, ..] =>
      :send(counter, try ticket.to_int(), words[3..].map(word => copy word))
    ["priority", ticket] => :priority(try ticket.to_int())
    ["leave", ticket] => :leave(try ticket.to_int())
    ["status"] => :status
    else => none
  }
}

expect parse(" walk-in  ana rfc pay ") == :walk_in("ana", ["rfc", "pay"])
expect parse("pause 2") == :set_duty("2", :paused)
expect parse("done 2 17") == :done("2", 17)
expect parse("priority 17") == :priority(17)
expect parse("send 2 17 rfc pay") == :send("2", 17, ["rfc", "pay"])

expect parse("route 17 rfc pay") == :route(17, ["rfc", "pay"])
  and parse("route 17") == :route(17, [])

test "a line with a missing, extra or malformed part is no command" {
  expect parse(each("walk-in ana", "walk-in a=b rfc", "open", "open 1 2", "here 1 x", "dance"))
    is none
  expect parse(each("route", "route rfc", "send 2 17", "send 2 rfc pay")) is none
  expect parse(each("priority", "priority one", "priority 1 2")) is none
  expect parse("leave 99999999999999999999") is none
}
