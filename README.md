# Service hall caller
This program runs the queue of a service hall, such as a taxpayer service center. Some visitors have
appointments, others walk in, and many need two or three counters in turn. It gives each of them a ticket,
decides whom each free counter calls, estimates the waits, and stops issuing tickets when the day is full.

It's a worker that runs all day. Kiosks and clerks send it commands on standard input, and it prints a
line for everything that happens, for the hall's displays to show.

## Running it
These commands build it, and take one visitor through two counters of the hall in hall.example.json:

    stet release -o out/hall-caller
    out/hall-caller hall.example.json --time 09:00 <<'END'
    open 1
    open 2
    walk-in ana rfc efirma
    here 1 1
    done 1 1
    here 2 1
    done 2 1
    END

Two clerks open their counters, and Ana checks in for two services, `rfc` and then `efirma`. Each service
in a visit is called a stop. `here 1 1` says that counter 1 has ticket 1 in front of it, and `done 1 1`
says that it has finished with her. Then counter 2 does the same. The worker prints this, and exits with 0:

    09:00:00 board service=rfc waiting=0 wait=unknown walk_ins=unstaffed
    09:00:00 board service=efirma waiting=0 wait=unknown walk_ins=unstaffed
    09:00:00 counter counter=1 duty=open
    09:00:00 counter counter=2 duty=open
    09:00:00 ticket ticket=1 visitor=ana kind=walk_in arrived=09:00:00 stops=rfc,efirma wait=0m
    09:00:00 call ticket=1 counter=1 service=rfc
    09:00:00 serving ticket=1 counter=1
    09:00:00 next ticket=1 service=efirma wait=0m
    09:00:00 call ticket=1 counter=2 service=efirma
    09:00:00 serving ticket=1 counter=2
    09:00:00 finished ticket=1
    09:00:00 board service=rfc waiting=0 wait=0m walk_ins=open
    09:00:00 board service=efirma waiting=0 wait=0m walk_ins=open

For a real day, leave out `--time` to use local time, and let kiosks and clerks share a pipe:

    mkfifo inbox
    out/hall-caller hall.example.json --state state 0<> inbox &
    echo 'open 1' > inbox

With `--state`, each change is saved before it's printed, and a restart on the same date resumes the
day. The worker exits with 0 once the hall is empty and the doors have closed or its input has ended.
It exits with 1 if its input ends with people inside, 2 if it can't start, and 3 if it can't read,
print or save.

A restart puts a mistaken start right, so long as no ticket has been issued. If the hall file has
changed, or the clock reads a minute or more before the last save, a new day takes the saved one's place,
with its counters closed, and a warning says that it begins afresh. The first ticket ends that, even once
its visitor has gone. From then on the day always resumes, with its old hall file and no earlier than its
last save, and the worker only warns of a changed file or a clock that's a minute or more behind.

Any run with `--time` is a drill. In a state folder it saves and resumes only that date's drill, and a
run without `--time` only that date's real day. A folder takes one worker at a time, of either kind.
If it's removed, moved or replaced, its worker exits with 3 at the next change, without printing that
change or touching any new folder of that name.

A hall can't serve past midnight. At 24:00:00 on the hall's clock, the worker lists those still inside
and exits with 1. Start it again for the new day.

## The hall file
The hall file describes the day in JSON, as hall.example.json does. Times are local, and each name is one word.

| Field | Meaning |
|-|-|
| `closes` | When the doors close |
| `max_appointments_running` | How many a counter calls in a row while a walk-in waits for it |
| `services` | Each one's usual `minutes`, which real times then replace |
| `counters` | The services that each one handles |
| `appointments` | Optional. Each visitor's time (`at`) and `stops` |
| `call_seconds` | How long a call waits, and then a recall (60) |
| `early_minutes`, `late_minutes` | How early (30) and how late (10) an appointment may check in |

## Commands and notices
| Command | Meaning | Answer |
|-|-|-|
| `walk-in VISITOR SERVICE...` | Check in, for these stops in order | `ticket` or `refused` |
| `appointment VISITOR` | Check in for the booked stops | `ticket` or `refused` |
| `open COUNTER`, `pause COUNTER`, `close COUNTER` | The clerk is working, on a break, or gone | `counter`, and `withdrawn` if that ends a call |
| `here COUNTER TICKET` | The person has come | `serving` |
| `done COUNTER TICKET` | The stop is finished | `next` or `finished` |
| `route TICKET [SERVICE...]` | Replace the stops that haven't begun with these, in order | `routed` or `not_routed`, and `withdrawn` if that ends a call |
| `send COUNTER TICKET SERVICE...` | The clerk can't finish, so end the service and replace all the stops | `routed` or `not_routed` |
| `priority TICKET` | Mark an elderly, disabled or pregnant visitor, to go first | `priority` |
| `leave TICKET` | The person has given up | `left` |
| `status` | Say how things stand | `counter`, `board` and `inside` lines |

Counters begin the day closed. A line that doesn't fit gets `rejected`, and changes nothing. Unasked, the
worker prints `call`, `recall`, `absent`, `doors_closed`, `day_over`, and a service's `board` whenever it
changes. A refusal's reason is `full`, `unstaffed`, `closed`, `already_inside`, `no_appointment`,
`appointment_used` or `too_early`.

A walk-in is refused as `full` if their visit isn't expected to end by closing, or if it's expected to
make anyone else finish after closing, or later still.

A visitor whose stops change keeps their ticket and their place in line. `routed` gives every stop
that's left, and a wait if they now wait. A list that adds no stop is always taken. One that adds a
stop needs room before closing, or it gets `not_routed`, with `full`, `unstaffed` or `closed`, and
nothing changes.

A marked visitor goes to the front of the line at each of their stops, from a counter's next call on,
until their ticket ends. Marked visitors go among themselves in the usual order. The limit on
appointments running still holds, so a counter that has reached it calls a waiting walk-in before a
marked appointment. `priority` gives a wait if the visitor is waiting, and a marked visitor's `inside`
line ends with `priority=yes`. NOTES.md has the finer rules.

## Limits that may surprise you
- A forgotten `done` blocks its counter until that ticket gets a `done`, a `send` or a `leave`. Meanwhile
  the waits count on the service needing just one more minute.
- A pause of any length counts as back at once, so tickets are still issued for that counter. A clerk who
  goes home should `close`.
- Instant `done`s can take a service's expected time to zero, and then it seems to have endless room.
  Clear a no-show with `leave`.
- A mark can't be taken back, and it can make others late, even past closing.
- A broken hall file stops a saved day from resuming, with exit code 2, though that day has its own copy.
- A visitor's own unused booking counts against them if they check in as a walk-in.
- A last line that's cut short is obeyed. If the input ends partway through `leave 12`, ticket 1 may leave.
- Lateness is measured exactly, and not in whole minutes. With ten minutes allowed, someone booked for
  10:00 is a walk-in a moment after 10:10:00.
- Room is only a forecast, so a fully booked counter that also serves walk-ins can still run late. When
  it's free it calls any walk-in who waits for it, and it has no spare time to catch up in.

## What's proved and what's only tested
`stet prove` shows that these hold for every command and every passing of time:
- No ticket is issued from closing time on, going by the clock as each batch of lines is begun. Before that,
  someone who isn't inside gets one just when they're on time for an unused appointment, or are a walk-in
  for whom the forecast has room.
- A ticket keeps its holder, its kind, its arrival time and any mark. It only ends at its last `done`, at
  its own `leave` or at a missed recall, and a missed call brings one recall.
- A visitor is only ever at a counter that handles their next stop, and at one at a time. No counter has
  two visitors, and no free counter is left idle while someone waits for it.
- A counter calls its visitors in the order that NOTES.md gives, and so never passes its limit on
  appointments running while a walk-in waits for it. A mark takes no call or service from anyone.
- Only a visitor's own `done`, `route` or `send` changes their stops. A valid change that adds no stop is
  always taken, and one that adds a stop only if the forecast has the whole visit end by closing. A refused
  change or a rejected line changes nothing.
- One late `done` can only raise an expected time by the amount that NOTES.md allows.
- Each ticket, call, recall and absence has a notice, and no line is begun from 24:00:00 on.
- The bytes of a saved day read back as that day. A start that loads a day with a ticket never replaces it.

The claims' exact terms are in src/rules.stet, apart from the order of calling in src/floor.stet, room in
src/room.stet and added stops in src/route.stet. The proofs run from a parsed command to its notices, and
don't rule out a crash. They show that the worker obeys its forecast, and not that the forecast is right.

`stet test --scripts` covers the rest, which is only tested:
- The forecast's times are only tested. So is every wait and board, whether a visit really ends by closing,
  which stop a refusal names, and which service times are counted.
- So are reading the hall file and the commands, the text of each line, the timers, which free counter
  calls first, and the exit at midnight.
- So are saving before printing, finding the saved day again, beginning afresh, keeping drills apart and
  keeping a folder to one worker.

In the main test, an auditor who sees only commands and printed lines checks whole afternoons against a
slow, plain forecast of its own. The tests in src/end_to_end/ run the real worker, through power cuts and
failing disks too, and a script runs a hall of 60 counters and 3,000 visitors. At each start the worker
also checks a saved day's checksum, counters and visitors' places, and won't resume one that fails.
