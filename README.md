# Service hall caller
This program runs the queue of a service hall, such as a taxpayer service center. Some visitors have
appointments, others walk in, and many need two or three counters in turn. It gives each of them a ticket,
decides whom each free counter calls, estimates the waits, and stops issuing tickets when the day is full.

It's a worker that runs all day. Kiosks and clerks send it commands on standard input, and it prints a
line for everything that happens, for the hall's displays to show.

## Running it
These commands build it, and take one visitor through two counters of the hall in hall.example.json:

    stet release -o out/hall-caller
    out/hall-caller hall.example.json --time 09:00 <<'END'
    open 1
    open 2
    walk-in ana rfc efirma
    here 1 1
    done 1 1
    here 2 1
    done 2 1
    END

Two clerks open their counters, and Ana checks in for two services, `rfc` and then `efirma`. Each service
in a visit is called a stop. `here 1 1` says that counter 1 has ticket 1 in front of it, and `done 1 1`
says that it has finished with her. Then counter 2 does the same. The worker prints this, and exits with 0:

    09:00:00 board service=rfc waiting=0 wait=unknown walk_ins=unstaffed
    09:00:00 board service=efirma waiting=0 wait=unknown walk_ins=unstaffed
    09:00:00 counter counter=1 duty=open
    09:00:00 counter counter=2 duty=open
    09:00:00 ticket ticket=1 visitor=ana kind=walk_in arrived=09:00:00 stops=rfc,efirma wait=0m
    09:00:00 call ticket=1 counter=1 service=rfc
    09:00:00 serving ticket=1 counter=1
    09:00:00 next ticket=1 service=efirma wait=0m
    09:00:00 call ticket=1 counter=2 service=efirma
    09:00:00 serving ticket=1 counter=2
    09:00:00 finished ticket=1
    09:00:00 board service=rfc waiting=0 wait=0m walk_ins=open
    09:00:00 board service=efirma waiting=0 wait=0m walk_ins=open

For a real day, leave out `--time` to use local time, and let kiosks and clerks share a pipe:

    mkfifo inbox
    out/hall-caller hall.example.json --state state 0<> inbox &
    echo 'open 1' > inbox

With `--state`, each change is saved before it's printed, and a restart on the same date resumes the
day. The worker exits with 0 once the hall is empty and the doors have closed or its input has ended.
It exits with 1 if its input ends with people inside, 2 if it can't start, and 3 if it can't read,
print or save.

A restart puts a mistaken start right, so long as no ticket has been issued. If the hall file has
changed, or the clock reads a minute or more before the last save, a new day takes the saved one's place,
with its counters closed, and a warning says that it begins afresh. The first ticket ends that, even once
its visitor has gone. From then on the day always resumes, with its old hall file and no earlier than its
last save, and the worker only warns of a changed file or a clock that's a minute or more behind.

Any run with `--time` is a drill. In a state folder it saves and resumes only that date's drill, and a
run without `--time` only that date's real day. A folder takes one worker at a time, of either kind.
If it's removed, moved or replaced, its worker exits with 3 at the next change, without printing that
change or touching any new folder of that name.

A hall can't serve past midnight. At 24:00:00 on the hall's clock, the worker lists those still inside
and exits with 1. Start it again for the new day.

## The hall file
The hall file describes the day in JSON, as hall.example.json does. Times are local, and each name is one word.

| Field | Meaning |
|-|-|
| `closes` | When the doors close |
| `max_appointments_running` | How many a counter calls in a row while a walk-in waits for it |
| `services` | Each one's usual `minutes`, which real times then replace |
| `counters` | The services that each one handles |
| `appointments` | Optional. Each visitor's time (`at`) and `stops` |
| `call_seconds` | How long a call waits, and then a recall (60) |
| `early_minutes`, `late_minutes` | How early (30) and how late (10) an appointment may check in |

## Commands and notices
| Command | Meaning | Answer |
|-|-|-|
| `walk-in VISITOR SERVICE...` | Check in, for these stops in order | `ticket` or `refused` |
| `appointment VISITOR` | Check in for the booked stops | `ticket` or `refused` |
| `open COUNTER`, `pause COUNTER`, `close COUNTER` | The clerk is working, on a break, or gone | `counter`, and `withdrawn` if that ends a call |
| `here COUNTER TICKET` | The person has come | `serving` |
| `done COUNTER TICKET` | The stop is finished | `next` or `finished` |
| `route TICKET [SERVICE...]` | Replace the stops that haven't begun with these, in order | `routed` or `not_routed`, and `withdrawn` if that ends a call |
| `send COUNTER TICKET SERVICE...` | The clerk can't finish, so end the service and replace all the stops | `routed` or `not_routed` |
| `priority TICKET` | Mark an elderly, disabled or pregnant visitor, to go first | `priority` |
| `leave TICKET` | The person has given up | `left` |
| `status` | Say how things stand | `counter`, `board` and `inside` lines |

Counters begin the day closed. A line that doesn't fit gets `rejected`, and changes nothing. Unasked, the
worker prints `call`, `recall`, `absent`, `doors_closed`, `day_over`, and a service's `board` whenever it
changes. A refusal's reason is `full`, `unstaffed`, `closed`, `already_inside`, `no_appointment`,
`appointment_used` or `too_early`.

A walk-in is refused as `full` if their visit isn't expected to end by closing, or if it's expected to
make anyone else finish after closing, or later still.

A visitor whose stops change keeps their ticket and their place in line. `routed` gives every stop
that's left, and a wait if they now wait. A list that adds no stop is always taken. One that adds a
stop needs room before closing, or it gets `not_routed`, with `full`, `unstaffed` or `closed`, and
nothing changes.

A marked visitor goes to the front of the line at each of their stops, from a counter's next call on,
until their ticket ends. Marked visitors go among themselves in the usual order. The limit on
appointments running still holds, so a counter that has reached it calls a waiting walk-in before a
marked appointment. `priority` gives a wait if the visitor is waiting, and a marked visitor's `inside`
line ends with `priority=yes`. NOTES.md has the finer rules.

## Limits that may surprise you
- A forgotten `done` blocks its counter until that ticket gets a `done`, a `send` or a `leave`. Meanwhile
  the waits count on the service needing just one more minute.
- A pause of any length counts as back at once, so tickets are still issued for that counter. A clerk who
  goes home should `close`.
- Instant `done`s can take a service's expected time to zero, and then it seems to have endless room.
  Clear a no-show with `leave`.
- A mark can't be taken back, and it can make others late, even past closing.
- A broken hall file stops a saved day from resuming, with exit code 2, though that day has its own copy.
- A visitor's own unused booking counts against them if they check in as a walk-in.
- A last line that's cut short is obeyed. If the input ends partway through `leave 12`, ticket 1 may leave.
- Lateness is measured exactly, and not in whole minutes. With ten minutes allowed, someone booked for
  10:00 is a walk-in a moment after 10:10:00.
- Room is only a forecast, so a fully booked counter that also serves walk-ins can still run late. When
  it's free it calls any walk-in who waits for it, and it has no spare time to catch up in.

## What's proved
These hold for every command and every passing of time. src/rules.stet has the exact terms.

**Tickets**
- No ticket is issued from closing time on. Before that, someone who isn't inside gets one just when
  they're on time for an unused appointment, or when they come as a walk-in and the forecast has each
  of their stops end by closing, and nobody else finish both after closing and later than without them.
- The forecast is given every appointment that could still be let in on time, and no other.
- No name has two tickets. A ticket's arrival time is the time of its check-in, through all its stops.
  No stop is skipped except by `route` or `send`.
- A ticket only ends at its last `done`, at its own `leave` or at a missed recall, so closing time ends
  none. The day is over just when that time has come and the hall is empty.

**Calls**
- The limit on appointments running, the wait for a call and each counter's services come from the
  hall file that the day began with. A counter begins closed, and only opens, pauses or closes at its
  own command.
- A visitor is only ever at a counter that handles their next stop, and at one at a time. No counter
  has two visitors, and no free counter is left idle while someone waits for it.
- Of two visitors of the same kind who wait for a counter, it calls a marked one before an unmarked one,
  and otherwise the one who came first.
- Under its limit on appointments running, a counter calls an appointment before a walk-in, unless only
  the walk-in is marked. At the limit it calls a waiting walk-in, even before a marked appointment. If
  that call is withdrawn, the counter is still at its limit.
- A missed call brings one recall.

**Marks and changes of stops**
- `priority` marks anyone who is inside, even after closing, and nothing else marks anyone. It keeps their
  ticket, kind, arrival time and stops, and takes no call or service from anyone. A mark lasts until the
  ticket ends, and a new ticket starts unmarked.
- A `route` or `send` that's taken leaves its visitor just the listed stops. After a `route`, a service
  that has begun goes on first. The visitor keeps their ticket, kind and arrival time, and nobody else's
  stops change. A call goes on with its deadline if the first stop stays the same, and otherwise is
  withdrawn.
- A change that adds no stop is always taken, unless it's a bad line. One that adds a stop is only
  taken before closing time, and only if the forecast then has each listed stop end by closing. A change
  that isn't taken changes nothing.

**Notices, time and saving**
- Each ticket, call, recall and absence has a notice, and a restart repeats each open call. A
  rejected line changes nothing.
- The worker takes the lines that have come as one batch. It reads the clock after they've come, and
  judges the whole batch by that time. So a batch that's begun before closing can issue tickets after it.
- No line is begun once the clock reads 24:00:00. After a batch that began then or later, the worker
  waits for no more input.
- A `done` adds at most three tenths of the greater of a service's usual and expected times to its
  expected time, rounded up to a microsecond. Nothing limits how fast that time falls.
- A restart clears the time of each counter's last call, and a `done` at a counter that has none changes
  no expected time.
- The bytes of a saved day read back as that day.
- A start only begins afresh if the day that it loaded has issued no ticket. One that has goes on from its
  last ticket, with everyone where they were.

**Where the proofs stop.** They begin once a line has been parsed, and end at the notices, before
those become text. They show that the worker obeys its forecast, and not that the forecast is right. So
no printed wait is proved, and nor is it proved that a visit really ends by closing. They don't rule out
a crash.

**Only tested:**
- the forecast's times, and so the estimated waits, the boards and whether a walk-in really fits,
  and that these follow a mark
- that someone who is called at once is told `wait=0m`, and which stop a walk-in's refusal names
- that two appointments with the same time and stops each have room held
- that an added stop also has to fit behind every other stop, that it's taken whenever it has room, and
  the reason that a refused or rejected change is given
- which times enter a service's last ten, and so that a service that has slowed down is followed, and
  that one that ends in a `send` isn't counted
- reading the hall file and the commands, and the text of each line
- the clock and the timers, and which counter calls first
- that the worker wakes at midnight, lists those inside and exits with 1
- that a change is on disk before it's printed, and that a restart picks up that file
- that a mistaken start does begin afresh, and the warnings at a start
- that a drill and the real day are kept apart, that a folder takes one worker at a time, and that a
  worker stops once its folder is removed or replaced
- that a day that was saved before there were marks reads back, with nobody marked

An auditor, who sees only the hall file, the commands and the printed lines, checks whole afternoons
with absences, breaks, changes of stops, marks and restarts. It holds each wait, each walk-in's ticket or
refusal and each answer to a change to a slow, plain forecast of its own. It also audits the real worker
through power cuts, without the forecast. Another test plays punctual days of one-stop visits with and
without each walk-in, and compares when everyone really finishes, unless that walk-in comes in a
service's last minute, when the forecast errs long. Others fail or slow the disk, replace the state folder
at each step of a save, and run a hall of 60 counters with 3,000 visitors and a backlog of commands.

**Checked at run time:** a saved day's checksum, and that its counters, limit and visitors' places
keep the rules above. The worker won't start on one that fails.
