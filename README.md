# Service hall caller
A worker that calls appointments and walk-ins to counters with different skills, carries people
through several stops, and stops issuing tickets when the day is full. It reads commands from
standard input, keeps a timer for each call, and prints a line for everything that happens.

## Running it
Build it with `stet release -o out/hall-caller`, and try half an hour before closing:

    printf '%s\n' 'open 1' 'open 2' 'appointment eva' 'walk-in ana rfc efirma' 'walk-in beto rfc' |
      out/hall-caller hall.example.json --time 15:30

Among its lines are these. It then exits with 1, since the input ended with people inside.

    15:30:00 ticket ticket=1 visitor=eva kind=appointment arrived=15:30:00 stops=efirma wait=0m
    15:30:00 call ticket=1 counter=2 service=efirma
    15:30:00 refused visitor=ana reason=full service=efirma
    15:30:00 call ticket=2 counter=1 service=rfc
    15:30:00 board service=efirma waiting=0 wait=20m walk_ins=full

For a real day, leave out `--time` to use local time, and let kiosks and clerks share a pipe:

    mkfifo inbox
    out/hall-caller hall.example.json --state state 0<> inbox &
    echo 'open 1' > inbox

With `--state`, each change is saved before it's printed, and a restart on the same date resumes the
day. The worker exits with 0 once the doors have closed and the hall is empty. It exits with 1 if its
input ends with people inside, 2 if it can't start, and 3 if it can't read, print or save.

## The hall file
See hall.example.json. Times are local, and each name is one word.

| Field | Meaning |
|-|-|
| `closes` | When the doors close |
| `max_appointments_running` | How many a counter calls in a row while a walk-in waits for it |
| `services` | Each one's usual `minutes`, which real times then replace |
| `counters` | The services that each one handles |
| `appointments` | Optional. Each visitor's time (`at`) and `stops` |
| `call_seconds` | How long a call waits, and then a recall (60) |
| `early_minutes`, `late_minutes` | How early (30) and how late (10) an appointment may check in |

## Commands and notices
| Command | Meaning | Answer |
|-|-|-|
| `walk-in VISITOR SERVICE...` | Check in, for these stops in order | `ticket` or `refused` |
| `appointment VISITOR` | Check in for the booked stops | `ticket` or `refused` |
| `open COUNTER`, `pause COUNTER`, `close COUNTER` | The clerk is working, on a break, or gone | `counter`, and `withdrawn` if that ends a call |
| `here COUNTER TICKET` | The person has come | `serving` |
| `done COUNTER TICKET` | The stop is finished | `next` or `finished` |
| `leave TICKET` | The person has given up | `left` |
| `status` | Say how things stand | `counter`, `board` and `inside` lines |

A line that doesn't fit gets `rejected`, and changes nothing. Unasked, the worker prints `call`,
`recall`, `absent`, `doors_closed`, `day_over`, and a service's `board` whenever it changes. A
refusal's reason is `full`, `unstaffed`, `closed`, `already_inside`, `no_appointment`,
`appointment_used` or `too_early`. NOTES.md has the finer rules.

## What's proved
These are proved of the hall's state and its decisions. Turning them into lines is only tested.
- A visitor is only ever at a counter that handles their next stop, and at one at a time. No counter
  has two visitors, and no name has two tickets.
- A ticket keeps its arrival time through all its stops, and no stop is skipped. Nobody is passed
  over for a later arrival of their own kind.
- A counter that has reached the limit on appointments running calls a walk-in, if one waits for it.
- A missed call brings a recall, and only a missed recall ends the ticket. Otherwise the passing of
  time, even past closing, ends no ticket, and the day isn't over while anyone is inside.
- No ticket is issued from closing time on.

Each walk-in's stops are checked against a forecast, and refused unless they all end by closing time.
The forecast is only tested, as are the estimated waits, the appointment book, the timers, and saving
and resuming. The tests include whole afternoons that are audited from the printed lines, power cuts,
and a hall of 60 counters with 3,000 visitors.
