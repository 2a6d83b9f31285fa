# Notes

## Open questions
SPEC.md is a short brief. These are the readings that were chosen, for the owner to confirm.

- **What is "appointments running"?** Every appointment that a counter has called since its last
  walk-in counts, even one called while no walk-in was waiting. That's the stricter reading. A
  recall isn't another call, and a break doesn't reset the count.
- **Where is an absentee recalled?** At once, to the same counter, which waits again. After that the
  ticket is void, with all its remaining stops.
- **Does a full day turn appointments away?** No. Their time is held back from walk-ins, so one who
  comes on time gets a ticket until the doors close.
- **Is a full service full for good?** No. It issues tickets again if room appears before closing,
  as when another counter opens or people give up.

## Rules that must always hold
1. I'm only called to a counter that handles my next step.
2. I'm called to one counter at a time, and nobody else is called to it while I'm there.
3. Moving to my next counter keeps the time I arrived, and so my place in line.
4. While I wait as a walk-in, a counter that could serve me never calls more than the set number of
   appointments running.
5. If I miss my call I'm recalled once, and I only lose my ticket if I miss that too.
6. As a walk-in I get no ticket for a visit that isn't expected to end by closing time.
7. Once I have a ticket, closing time doesn't take it away.
