# Notes

## Open questions
- Should rule 18 protect someone who has a stop that no open or paused counter handles? They aren't
  expected to finish with or without the newcomer, so for now they keep nobody out, even if their
  earlier stops are held up.

## Rules that must always hold
1. I'm only called to a counter that handles my next step.
2. I'm called to one counter at a time, and nobody else is called to it while I'm there.
3. Moving to my next counter keeps the time I arrived, and so my place in line.
4. While I wait as a walk-in, a counter that could serve me never calls more than the set number of
   appointments running. Calling me and taking it back doesn't start a new run.
5. If I miss my call I'm recalled once, and I only lose my ticket if I miss that too.
6. As a walk-in I get no ticket for a visit that isn't expected to end by closing time.
7. Once I have a ticket, closing time doesn't take it away.
8. A forgotten ticket never keeps the worker running into the next day.
9. A drill never changes the real day.
10. One `done`, however late, adds at most three tenths of the greater of a service's usual and
    expected times to its expected time.
11. A change of stops keeps my ticket, my kind and my arrival time, and changes nobody else's stops.
12. No stop is added to my visit unless the whole visit is then expected to end by closing. A refused
    change changes nothing.
13. However my stops change, I'm only ever called to, or served at, a counter that handles my next one.
14. Being marked keeps my ticket, my kind, my arrival time and my stops, and takes no call or service
    away from anyone.
15. Once I'm marked, I stay marked until my ticket ends.
16. Of two visitors of the same kind who wait for a counter, it calls a marked one before an unmarked
    one, and otherwise the one who came first.
17. If the answer that gives my wait also calls me, that wait is `0m`.
18. No walk-in gets a ticket that's expected to make me finish after closing, or later still if I
    already would.
19. A restart never discards a day that has issued a ticket, and no worker overwrites another's
    tickets.

## Other rules
**Calling**
- Under the limit, a counter calls marked appointments, marked walk-ins, other appointments and other
  walk-ins, in that order. At the limit it's marked walk-ins, other walk-ins, marked appointments and
  other appointments. Within each group it's by arrival, and a tie goes by ticket. So the limit outranks
  a mark.
- A marked visitor's call counts in a run as any other of their kind does. So a marked walk-in ends one.
- An appointment counts as one at all its stops.
- "Appointments running" are all that a counter has called since its last walk-in, even one called
  while no walk-in was waiting. A recall isn't another call, and a break doesn't reset the count. An
  appointment's call counts even if it's withdrawn, but a walk-in's that's withdrawn doesn't end the run.
- An absentee is recalled at once, to the same counter, which waits again. After that the ticket is
  void, with all its remaining stops.
- Of several free counters, the one with the fewest skills calls first, and then the hall file's order.
- Counters begin the day closed. A clerk who pauses or closes finishes the service in hand, but a call
  is withdrawn. That visitor keeps their place, and their next call has its own recall.
- A call's wait runs from when it was printed.
- Someone whose next service has no open counter waits until one opens or they `leave`, even after
  closing, and the worker keeps running for them until midnight.

**Checking in**
- A visitor is known by the exact name that's sent, so kiosks have to spell it one way.
- A visitor has at most one appointment a day, which gives one ticket. One who is too early is told
  when to come back, and one who is too late is treated as a walk-in.
- Someone who has finished, left or been absent may come back as a walk-in.
- A walk-in's visit has to end by closing in two forecasts: the day as it's expected to go, and one in
  which every stop that's owed to those inside, and to appointments that aren't yet late, goes ahead
  of them. Open and paused counters count, and closed ones don't. So pause a counter whose clerk is
  due later, to have it counted.
- After those two comes rule 18, which compares the day as it's expected to go with and without the
  newcomer, at the same counters. It covers everyone inside and every appointment that's still expected.
  The whole visit decides it, and the `full` names the first stop at which the visit so far breaks it.
- Boards follow all three tests, and so does someone who is too late for their appointment. An
  appointment on time, `route`, `send` and `priority` don't look at when others would finish.
- For rules 6 and 18, a clerk on a break counts as back at once. So during a break, a ticket's printed
  wait, which counts only open counters, may run past closing.
- A full day turns no appointment away. Their time is held back from walk-ins, so one who comes on
  time gets a ticket until the doors close.
- A full service issues tickets again if room appears before closing, as when another counter opens
  or people give up.
- A walk-in's own unused appointment counts against them as anyone else's would.
- The day can still run past closing, since a forecast can be wrong and one person's stops can't overlap.

**Changing stops**
- `route` replaces the stops that haven't begun. A stop begins at `here`, so one that's being served
  goes on, and the list follows it. With an empty list, the visitor finishes at its `done`.
- A call or recall goes on with the same deadline if the first stop stays the same. Otherwise it's
  withdrawn as at a pause, even if that counter handles the new stop.
- `send` ends the service and replaces all the stops, the unfinished one too. The visitor waits in their
  own place, so the same counter may call them straight back. A walk-in who is sent on has had a turn.
- A list adds a stop wherever it names a service more often than the stops that it replaces did, and the
  later mentions are the added ones. A list that adds nothing is always taken, even after closing.
- One that adds a stop is refused from closing time on, and before that it needs room, for an
  appointment too. It's judged on the hall as the change would leave it, before any counter calls, in a
  walk-in's two forecasts. The refusal names the first stop that fails, in this order:
  1. The added stops are those of a walk-in who comes now, behind every other stop that's owed, even
     those that this visitor keeps. Each added stop has to end by closing.
  2. The day goes as expected, with the visitor in their own place. Each listed stop has to end by closing.
- Only that visitor's stops are judged. They keep their place, so a change may lengthen others' waits.
- A bad line gets the first of these that applies: `bad_command`, `unknown_counter`, `unknown_ticket`,
  `not_served_here`, `unknown_service`, and `no_stops` for an empty `route` when they aren't being served.

**Marking**
- `priority` marks anyone who is inside, with no need for room, and after closing too. It may lengthen
  others' waits, even past closing. Nothing takes a mark back, but a new ticket starts unmarked.
- Every forecast calls marked visitors first, even the one in which all that's owed is in line already.
  Newcomers and appointments to come count as unmarked.
- A stop that's added to a marked visit still has to fit behind every other stop that's owed. The mark
  only gives that visitor their own place in the day as it's expected to go.
- A day that was saved before there were marks resumes with nobody marked.

**Estimates**
- A service's expected time is the mean of its last ten, from the call to `done`. The hall file's time
  stands in for those it hasn't had yet. One that spans a restart, or ends in a `send`, isn't counted.
- A time enters the last ten as at most three times the greater of the hall file's minutes and the
  expected time just before that `done`. Times that are already saved stay as they are.
- A wait is rounded up to minutes, counts only open counters, and allows for appointments to come,
  until the doors close. A board's is for a walk-in who arrives now, and is refreshed at least once
  a minute.
- In a wait, and in the day as it's expected to go, counters that are free now go first to those who
  wait here, a newcomer included. Otherwise an appointment who hasn't come keeps their time, and one who
  is a little late is expected at once.
- A service in hand is always expected to need another minute, or its whole expected time if that's
  less. Tests of room go by that too.
- A wait errs long by about one walk to the counter. A service's expected time includes the walk, and
  starts again at `here`.

**Stopping and restarting**
- The hall's clock is set at the start and then only counts, so restart the worker to correct it. In a
  day that's resumed, it never goes back past the last save.
- A day that begins afresh is saved at once. Whether the clock is a minute behind goes by its reading at
  the start, however slow the disk. A hall file hasn't changed if only its layout or the order of its
  keys has.
- At a signal, the end of input or 24:00:00 on the hall's clock, the worker lists those inside and
  stops. Without `--state`, their tickets are lost. A day that's resumed at or past 24:00:00 stops at
  once, and a start on the next date begins a new day without them.
- From 24:00:00 on, lines get no answer, even those of a backlog that came earlier, and no call is made
  or runs out. What was already decided is still saved and printed, however long that takes.
- A resumed day keeps the hall file that it began with, and warns if that has changed. It lists the
  counters and those inside, and repeats each open call with a whole wait.
- The state folder gets `DATE.day` for each real day and `DATE.drill` for each date's drill, and old
  ones aren't removed. A `.day` file is the real day, even if an older build's drill wrote it.
- A worker finds that its folder has been removed or replaced when it next saves, which it does for any
  answer, even to `status`.
