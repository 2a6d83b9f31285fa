# Reviews

## 2027-01-07, at 2f22180

### Bugs, worst first
**1. A visitor is told to wait an hour, is called at once, and loses the ticket two minutes later.**
With this hall.json:

    {"closes": "16:00", "max_appointments_running": 3,
     "services": {"rfc": {"minutes": 20}}, "counters": {"1": ["rfc"]},
     "appointments": {"eva": {"at": "10:00", "stops": ["rfc"]},
                      "leo": {"at": "10:20", "stops": ["rfc"]},
                      "paz": {"at": "10:40", "stops": ["rfc"]}}}

`(printf 'open 1\nwalk-in ana rfc\n'; sleep 123) | tmp/main hall.json --time 10:05` prints:

    10:05:00 ticket ticket=1 visitor=ana kind=walk_in arrived=10:05:00 stops=rfc wait=60m
    10:05:00 call ticket=1 counter=1 service=rfc
    10:06:00 recall ticket=1 counter=1 service=rfc
    10:07:00 absent ticket=1 counter=1

The right answer is `wait=0m`, as it is at 09:59:59 and at 10:11. The hall is empty, the counter is free,
and the same answer calls her, so no appointment to come can go first. Someone who trusts the ticket and
steps out loses it. It only takes a free counter and an appointment who is a little late. `next` and
`routed` do the same: after `walk-in ana rfc rfc` and her first `done`, it's `wait=54m` and a call at once.
The board says `waiting=0 wait=60m` for the idle counter.

**2. Once the state folder is replaced, two workers share it, and a printed ticket is lost.**
1. Start worker A with `hall.example.json --state s --time 09:00` on a pipe, and send it `open 1`.
2. Run `rm -rf s`, as someone might to start over, forgetting that A is in the background.
3. Start worker B with the same arguments, and send it `open 1` and `walk-in beto rfc`.
4. Send A `walk-in ana rfc`. Stop both, and start again.

Both print `ticket=1` and call it to counter 1, and neither warns. The restart finds ana alone. It's the
same after `mv s s2; cp -a s2 s`. README.md says that a folder takes one worker at a time, so one of them
should stop. A does exit with 3 if the folder is only removed.

**3. A service that spans a restart is sometimes counted (minor).** With an empty state folder, run
`tmp/main hall.example.json --state s --time 09:00` twice. Give the first `open 1`, `walk-in a rfc` and
`here 1 1` in one write. Give the second `done 1 1`, `walk-in b rfc`, `walk-in c rfc` and `walk-in d rfc`.

NOTES.md says that such a service isn't counted, so d's wait should be `20m`. It was `19m` in 83 runs of
100, and always `20m` with the second run at 09:01. A real day did the same in 13 runs of 20, when it
was restarted with the local time set back.

### For the owner to decide
These follow README.md or NOTES.md, or fall in a gap that they name. Each was seen, and could hurt someone.
- **A marked appointment can be passed by an unmarked walk-in who came later.** With a limit of 1, one
  appointment called and a marked one waiting, a new walk-in gets the next call. This is the open question
  in NOTES.md. It happens even if no walk-in was waiting during the run.
- **A mark doesn't help with room.** With one counter, 10-minute stops and three walk-ins at 15:25, the
  third is marked, and is refused a second stop that they'd finish by 15:55. Nobody can check in as marked
  either, so an elderly newcomer is refused as `full`. The ticket says that room follows the new order.
- **Marks can hold others up without limit, and can't be taken back.** Two marked walk-ins with three stops
  each took an on-time appointment's wait from 10 to 70 minutes. One mark pushed another visitor's last
  stop past closing.
- **Nothing limits how fast an expected time falls.** After ten instant pairs of `here` and `done`, as from
  a clerk who clears no-shows that way, one counter issued 200 tickets at 15:45, for a 10-minute service.
  The last said `wait=0m`.
- **A pause counts as back at once, however long it is.** A clerk who goes home on `pause` leaves the hall
  issuing tickets, with `wait=unknown`.
- **One start with a wrong clock ends the real day.** A start at 18:30 in the wrong time zone saved
  `day_over`. A restart in the right zone, at 09:30, took up 18:30 again and exited with 0, with no
  warning. Only removing the day's file gets the day back.
- **Rolling back loses the day.** The build from before `priority` calls a day that this one saved damaged.

### Tried, with nothing found
- 1,500 random afternoons (230,000 commands) against a separate model of the rules, with marks, routes,
  sends, breaks, closing and a restart every few minutes. Every call, wait and refusal matched. The model
  shares bug 1, keeps service times fixed, and leaves out boards and absences.
- Real timers on 20 counters during a trickle of 2,000 check-ins, and a mark and a route during a recall.
- 60 kills while busy, which lost no printed ticket or mark. One left a temporary file in the folder.
- A day saved before `priority`, a file cut short, a linked folder and file, a second worker, time zones,
  and piping the worker into itself.
- Odd lines (CRLF, bad UTF-8, control characters, odd numbers) and hall files (repeated or misspelled keys,
  the largest numbers).
- Size: a command takes 0.03 s with 60 counters and 3,000 visitors, and 0.4 s with 150 counters, 60 services
  and 8,000. A list of 200,000 stops takes 0.3 s and 4 s.
