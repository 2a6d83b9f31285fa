# Reviews

## 2027-01-07, at 2f22180

### Bugs, worst first
**1. A visitor is told to wait an hour, is called at once, and loses the ticket two minutes later.**
With this hall.json:

    {"closes": "16:00", "max_appointments_running": 3,
     "services": {"rfc": {"minutes": 20}}, "counters": {"1": ["rfc"]},
     "appointments": {"eva": {"at": "10:00", "stops": ["rfc"]},
                      "leo": {"at": "10:20", "stops": ["rfc"]},
                      "paz": {"at": "10:40", "stops": ["rfc"]}}}

`(printf 'open 1\nwalk-in ana rfc\n'; sleep 123) | tmp/main hall.json --time 10:05` prints:

    10:05:00 ticket ticket=1 visitor=ana kind=walk_in arrived=10:05:00 stops=rfc wait=60m
    10:05:00 call ticket=1 counter=1 service=rfc
    10:06:00 recall ticket=1 counter=1 service=rfc
    10:07:00 absent ticket=1 counter=1

The right answer is `wait=0m`, as it is at 09:59:59 and at 10:11. The hall is empty, the counter is free,
and the same answer calls her, so no appointment to come can go first. Someone who trusts the ticket and
steps out loses it. It only takes a free counter and an appointment who is a little late. `next` and
`routed` do the same: after `walk-in ana rfc rfc` and her first `done`, it's `wait=54m` and a call at once.
The board says `waiting=0 wait=60m` for the idle counter.

**2. Once the state folder is replaced, two workers share it, and a printed ticket is lost.**
1. Start worker A with `hall.example.json --state s --time 09:00` on a pipe, and send it `open 1`.
2. Run `rm -rf s`, as someone might to start over, forgetting that A is in the background.
3. Start worker B with the same arguments, and send it `open 1` and `walk-in beto rfc`.
4. Send A `walk-in ana rfc`. Stop both, and start again.

Both print `ticket=1` and call it to counter 1, and neither warns. The restart finds ana alone. It's the
same after `mv s s2; cp -a s2 s`. README.md says that a folder takes one worker at a time, so one of them
should stop. A does exit with 3 if the folder is only removed.

**3. A service that spans a restart is sometimes counted (minor).** With an empty state folder, run
`tmp/main hall.example.json --state s --time 09:00` twice. Give the first `open 1`, `walk-in a rfc` and
`here 1 1` in one write. Give the second `done 1 1`, `walk-in b rfc`, `walk-in c rfc` and `walk-in d rfc`.

NOTES.md says that such a service isn't counted, so d's wait should be `20m`. It was `19m` in 83 runs of
100, and always `20m` with the second run at 09:01. A real day did the same in 13 runs of 20, when it
was restarted with the local time set back.

### For the owner to decide
These follow README.md or NOTES.md, or fall in a gap that they name. Each was seen, and could hurt someone.
- **A marked appointment can be passed by an unmarked walk-in who came later.** With a limit of 1, one
  appointment called and a marked one waiting, a new walk-in gets the next call. This is the open question
  in NOTES.md. It happens even if no walk-in was waiting during the run.
- **A mark doesn't help with room.** With one counter, 10-minute stops and three walk-ins at 15:25, the
  third is marked, and is refused a second stop that they'd finish by 15:55. Nobody can check in as marked
  either, so an elderly newcomer is refused as `full`. The ticket says that room follows the new order.
- **Marks can hold others up without limit, and can't be taken back.** Two marked walk-ins with three stops
  each took an on-time appointment's wait from 10 to 70 minutes. One mark pushed another visitor's last
  stop past closing.
- **Nothing limits how fast an expected time falls.** After ten instant pairs of `here` and `done`, as from
  a clerk who clears no-shows that way, one counter issued 200 tickets at 15:45, for a 10-minute service.
  The last said `wait=0m`.
- **A pause counts as back at once, however long it is.** A clerk who goes home on `pause` leaves the hall
  issuing tickets, with `wait=unknown`.
- **One start with a wrong clock ends the real day.** A start at 18:30 in the wrong time zone saved
  `day_over`. A restart in the right zone, at 09:30, took up 18:30 again and exited with 0, with no
  warning. Only removing the day's file gets the day back.
- **Rolling back loses the day.** The build from before `priority` calls a day that this one saved damaged.

### Tried, with nothing found
- 1,500 random afternoons (230,000 commands) against a separate model of the rules, with marks, routes,
  sends, breaks, closing and a restart every few minutes. Every call, wait and refusal matched. The model
  shares bug 1, keeps service times fixed, and leaves out boards and absences.
- Real timers on 20 counters during a trickle of 2,000 check-ins, and a mark and a route during a recall.
- 60 kills while busy, which lost no printed ticket or mark. One left a temporary file in the folder.
- A day saved before `priority`, a file cut short, a linked folder and file, a second worker, time zones,
  and piping the worker into itself.
- Odd lines (CRLF, bad UTF-8, control characters, odd numbers) and hall files (repeated or misspelled keys,
  the largest numbers).
- Size: a command takes 0.03 s with 60 counters and 3,000 visitors, and 0.4 s with 150 counters, 60 services
  and 8,000. A list of 200,000 stops takes 0.3 s and 4 s.

## 2027-01-07, second review, at e7f0649
The code is the same as above, so those three bugs stand. This one looked elsewhere, and found one more.

### Bug
**4. Walk-ins are given time that's held for appointments, and the day ends up to two hours late.**
With this hall.json, which has the counters of hall.example.json:

    {"closes": "16:00", "max_appointments_running": 2,
     "services": {"rfc": {"minutes": 10}, "efirma": {"minutes": 20}},
     "counters": {"1": ["rfc"], "2": ["rfc", "efirma"]},
     "appointments": {"eva": {"at": "15:20", "stops": ["efirma"]},
                      "leo": {"at": "15:40", "stops": ["efirma"]}}}

run `tmp/main hall.json --time 15:19` on `open 1`, `open 2`, `walk-in ana rfc`, `walk-in beto rfc`,
`appointment eva` and `appointment leo`. Among its lines are:

    15:19:00 ticket ticket=2 visitor=beto kind=walk_in arrived=15:19:00 stops=rfc wait=0m
    15:19:00 call ticket=2 counter=2 service=rfc
    15:19:00 ticket ticket=4 visitor=leo kind=appointment arrived=15:19:00 stops=efirma wait=30m

So leo ends at 16:09, as he does if both come on the dot. Without beto, he ends by 16:00.

It adds up over a day. In that hall, book an `efirma` every 20 minutes from 09:00 to 15:40, and have an `rfc`
walk-in come every 10 minutes from 09:00. Everyone is on time, and each service takes just its usual minutes.
Of 42 walk-ins, 41 get tickets, and counter 2 serves eight of them. Four appointments end after closing, the
last at **17:20**, though counter 1 is idle from 15:50. With no walk-ins that day ends at 16:00.

| A day like that one | Ends | With no walk-ins |
|-|-|-|
| A limit of 1, and a walk-in every 5 minutes | 18:10 | 16:00 |
| 12 counters, 4 with `efirma`, a booking every 5 minutes, a walk-in every minute | 17:20 | 16:00 |
| The same, with a booking every 6 minutes | 16:18 | 15:56 |
| Two counters, a booking every 25 minutes, a walk-in every 5 | 16:00 | 16:00 |

The right answer is a day that ends by about 16:00, with fewer walk-ins if need be. SPEC.md says that tickets
stop when the day is full, and NOTES.md that appointments' time "is held back from walk-ins". NOTES.md gives
two reasons for running late, a wrong forecast and one person's several stops, and neither applies here. Each
of these walk-ins does pass the two forecasts as NOTES.md words them, so that rule is in question too.

### For the owner to decide
These follow README.md or NOTES.md, or fall in a gap that they leave. Each was seen.
- **A later walk-in can push an earlier one past closing.** With one counter each for `rfc` (10 minutes),
  `efirma` (20) and `pay` (9), `walk-in a rfc efirma pay` at 15:19 ends at 15:58. If `walk-in b efirma` follows,
  b gets a ticket, and a ends at 16:08. Of 100 crowded afternoons with only walk-ins, of up to three stops and
  exact service times, 57 ran late, 11 by over 15 minutes, and the worst by 48.
- **A forgotten `done` blocks a counter all day, while the hall says `wait=1m`.** Someone is served from 09:00
  at the only counter. At 13:00 a new clerk sends `close` and `open`, and a walk-in is told `wait=1m`. At 15:00
  she's still told `wait=1m`, and the board said `walk_ins=open`. Only `done`, `send` or `leave` for the old
  ticket frees the counter, and nothing warns of it. NOTES.md doesn't give this one-minute rule.
- **A start just after midnight can fix yesterday's hall file for the whole day.** The file has no date, and
  one `status` at 00:01 saves the day with it. After today's file is put in and the worker is restarted, it
  warns, and today's appointments get `no_appointment`. The only way to add a booking or a counter is to remove
  the day's file, and every ticket with it.
- **A broken hall file keeps a saved day from resuming,** with exit 2, though that day wouldn't use the file.
- **Someone's own appointment counts against them at the walk-in kiosk.** In hall.example.json at 15:30, with
  counter 2 open and idle, `walk-in eva efirma` is refused as `full`, for the room that's held for eva. If she's
  too early and takes a walk-in ticket, her `appointment` later gets `already_inside`, and she stays a walk-in.
- **A last line that's cut short is obeyed.** If the input ends in the middle of `leave 12`, ticket 1 is ended.
- **The last late minute isn't a whole one.** With `late_minutes` 10, a 10:00 appointment is printed as
  `kind=walk_in arrived=10:10:00`. With 0, so is one who comes at 10:00:00.

### Tried, with nothing found
- What the first review's model left out: 7,500 random commands on real timers, with 1,085 absences. Each call,
  recall and absence was in order, each board's count was right, and 1,890 boards agreed with the next
  walk-in's answer. A wait after real service times, a `send` and a `leave` matched a sum by hand.
- A worker frozen past a recall's deadline, with a `here` sent in time, 40 times. Nobody lost a ticket.
- Input from a terminal, a socket and a non-blocking pipe, closed input and output, a full output, and `nohup`.
- A signal during a backlog in a large hall. Behind 3,000 check-ins it listed everyone in 4 s. Behind 400
  `status` lines its 5 s of grace ran out first.
- A save that runs out of room in mid-day, which exits with 3 and keeps every printed ticket. A real day that
  was saved at 44f5fe9, before `route` and marks, which resumes and takes both.
- State folders with spaces, accents, quotes and bytes that aren't UTF-8. Hall files with a BOM, through a link
  or a pipe, and with odd closing times. Accented names, and invisible characters in names.
- A line of 160 MB (1.3 s), and 60,000 commands with no growth in memory or open files.
