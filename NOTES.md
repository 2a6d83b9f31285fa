# Notes

## Open questions
There are none.

## Rules that must always hold
1. However my stops change, I'm only called to, or served at, a counter that handles my next one.
2. I'm called to one counter at a time, and nobody else is called to it while I'm there.
3. I keep my ticket, my kind and my arrival time, and so my place in line, when I move to my next
   counter, when my stops change and when I'm marked. A change of my stops changes nobody else's. A mark
   changes no stops, and takes no call or service away from anyone.
4. While I wait as a walk-in, a counter that could serve me never calls more than the set number of
   appointments running. Calling me and taking it back doesn't start a new run.
5. If I miss my call I'm recalled once, and I only lose my ticket if I miss that too.
6. As a walk-in I get no ticket for a visit that isn't expected to end by closing time, or that's
   expected to make anyone else finish after closing, or later still if they already would.
7. Once I have a ticket, closing time doesn't take it away.
8. A forgotten ticket never keeps the worker running into the next day.
9. A drill never changes the real day.
10. One `done`, however late, adds at most three tenths of the greater of a service's usual and
    expected times to its expected time.
11. No stop is added to my visit unless the whole visit is then expected to end by closing. A refused
    change changes nothing.
12. Of two visitors of the same kind who wait for a counter, it calls a marked one before an unmarked
    one, and otherwise the one who came first. A mark lasts until its ticket ends.
13. If the answer that gives my wait also calls me, that wait is `0m`.
14. A restart never discards a day that has issued a ticket, and no worker overwrites another's
    tickets.

## Other rules
These are the ones that neither SPEC.md nor README.md gives.

**Calling**
- Under the limit, a counter calls marked appointments, marked walk-ins, other appointments and other
  walk-ins, in that order. At the limit it's marked walk-ins, other walk-ins, marked appointments and
  other appointments. A tie in arrival goes by ticket. An appointment counts as one at all its stops.
- "Appointments running" are all that a counter has called since its last walk-in, marked or not, even
  while no walk-in was waiting. A recall isn't another call, and a break doesn't reset the count. An
  appointment's call counts even if it's withdrawn, and a walk-in who is sent on has had a turn.
- Of several free counters, the one with the fewest skills calls first, and then the hall file's order.
- A call's wait runs from when it was printed. An absentee is recalled at once, to the same counter. If
  they miss that too, the ticket is void, with all its remaining stops.
- A clerk who pauses or closes finishes the service in hand, but a call is withdrawn. That visitor keeps
  their place, and their next call has its own recall.
- Someone whose next service has no open counter waits until one opens or they `leave`, even after
  closing, and the worker keeps running for them until midnight.

**Checking in**
- A visitor is known by the exact name that's sent, so kiosks have to spell it one way.
- A visitor has at most one appointment a day, which gives one ticket. One who is too early is told
  when to come back, and one who is too late is treated as a walk-in, in the tests of room too.
- Someone who has finished, left or been absent may come back as a walk-in, and starts unmarked.

**Room**
- Rule 6 is three tests, in this order. The first that fails names the refused stop, so the forecast
  with every stop in line names it when both forecasts fail. Boards follow all three.
  1. The visit ends by closing in a forecast that has every stop that's owed in line ahead of it. Stops
     are owed to those inside, and to appointments that aren't yet late.
  2. The visit ends by closing in the day as it's expected to go.
  3. In that day, nobody who is inside or still expected finishes both after closing and later than
     without the newcomer. The whole visit decides this, and the `full` names the first stop at which
     the visit so far breaks it.
- Someone with a stop that no open or paused counter handles isn't expected to finish at all. So the
  third test keeps no walk-in out for them, even if their earlier stops are held up.
- Open and paused counters count toward room, and closed ones don't. So pause a counter whose clerk is
  due later, to have it counted. During a break, a ticket's printed wait may run past closing.
- An appointment on time needs no room. Their time is held back from walk-ins, so they get a ticket until
  the doors close, however full the day is.
- A mark needs no room either, and is taken after closing too.
- A full service issues tickets again if room appears before closing, as when another counter opens
  or people give up.
- The day can still run past closing, since a forecast can be wrong and one person's stops can't overlap.

**Changing stops**
- A stop begins at `here`. So after a `route`, one that's being served goes on, and the list follows it.
  With an empty list, the visitor finishes at its `done`.
- A call or recall goes on with the same deadline if the first stop stays the same. Otherwise it's
  withdrawn as at a pause, even if that counter handles the new stop.
- After a `send` the visitor waits in their own place, so the same counter may call them straight back.
- A list adds a stop wherever it names a service more often than the stops that it replaces did, and the
  later mentions are the added ones.
- A list that adds a stop needs room, even for an appointment or a marked visitor. It's judged on the
  hall as the change would leave it, before any counter calls, by the first two tests of room. The refusal
  names the first stop that fails, in this order:
  1. The added stops are those of an unmarked walk-in who comes now, behind every other stop that's
     owed, even those that this visitor keeps. Each added stop has to end by closing.
  2. The day goes as expected, with the visitor in their own place. Each listed stop has to end by closing.
- Only that visitor's stops are judged, so a change may lengthen others' waits, even past closing.
- A bad line gets the first of these that applies: `bad_command`, `unknown_counter`, `unknown_ticket`,
  `not_served_here`, `unknown_service`, and `no_stops` for an empty `route` when they aren't being served.

**Estimates**
- A service's expected time is the mean of its last ten, from the call to `done`. The hall file's time
  stands in for those it hasn't had yet. One that spans a restart, or ends in a `send`, isn't counted.
- A time enters the last ten as at most three times the greater of the hall file's minutes and the
  expected time just before that `done`.
- A wait is rounded up to minutes, counts only open counters, and allows for appointments to come,
  until the doors close. A board's is for a walk-in who arrives now, and is refreshed at least once
  a minute.
- Every forecast calls marked visitors first, even the one with every stop in line. Newcomers and
  appointments to come count as unmarked.
- In a wait, and in the day as it's expected to go, counters that are free now go first to those who
  wait here, a newcomer included. Otherwise an appointment who hasn't come keeps their time, and one who
  is a little late is expected at once.
- A service in hand is always expected to need another minute, or its whole expected time if that's
  less. Tests of room go by that too.
- A wait errs long by about one walk to the counter. A service's expected time includes the walk, and
  starts again at `here`.

**Stopping and restarting**
- The hall's clock is set at the start and then only counts, so restart the worker to correct it. In a
  day that's resumed, it never goes back past the last save.
- Lines that have come together are one batch, which is judged by the clock's reading after they came. So
  a batch that's begun before closing can issue tickets after it.
- A day that begins afresh is saved at once. Whether the clock is a minute behind goes by its reading at
  the start, however slow the disk. A hall file hasn't changed if only its layout or the order of its
  keys has.
- At a signal or the end of input, the worker lists those inside and stops. Without `--state`, their
  tickets are lost.
- From 24:00:00 on, lines get no answer, even those of a backlog that came earlier, and no call is made
  or runs out. What was already decided is still saved and printed, however long that takes. A day that's
  resumed that late stops at once, and a start on the next date begins a new day without its visitors.
- A resumed day lists the counters and those inside, and repeats each open call with a whole wait.
- The state folder gets `DATE.day` for each real day and `DATE.drill` for each date's drill, and old
  ones aren't removed.
- A worker finds that its folder has been removed or replaced when it next saves, which it does for any
  answer, even to `status`.
