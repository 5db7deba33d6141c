# Notes

## Open questions
None.

## Rules that must always hold
1. A service falls due at whichever limit comes first, days or running hours.
2. Completing a major service resets all those it includes, and no others.
3. Replacing a meter never erases accumulated hours.
4. Neither grouping nor notice ever moves a job outside its allowed window, and a visit never goes past its last day to give notice.
5. No service drops off the list: each is in the plan just once, in a visit to its own branch, blocked, or shown as having no date yet. An overdue one is on the overdue list as well.
6. A record that's refused changes nothing.
7. While the register has a date, it accepts no reading, replacement or job dated after it.
8. No visit offers a job on or before the day that it counts from, unless it falls due on that day.
9. Entering the same reading, job or replacement again never changes a machine's hours or any due day, whatever was recorded in between.
10. No visit is proposed for, or offers, a day that its branch is shut.
11. Every overdue service is in a visit on its branch's first open day from today on, whatever notice the branch needs.
12. A service with an hours limit that has no day is always either undated or marked as "hours unknown", and no other service is marked.

## Other rules
### Records
- Names are compared exactly, and can't be blank. An equipment id is unique across all branches.
- Until it's first done, a service counts from the day that its machine's records start, even if it was added later. Records from before that day are refused. Those on a day that the branch is shut are accepted.
- A job's reading, a machine's first reading and a new meter's first reading all count as readings, both in finding a repeat and for the day that a meter was last read. A replacement's figure for the old meter doesn't count in finding a repeat.
- A record's errors come in this order: an unknown machine, a number out of range, a future day, and then the others. So even a repeat is refused if it's dated after the register's date. A repeated replacement is reported ahead of a late one, and of a meter that ran backwards or too fast.
- A refused reading that could have come at several points in its day is reported as too fast if it would be at any of them.

### Due days
- A plan may be made for any day, and ignores readings and jobs dated after that day. `RunningTime` counts them all.
- A service is due on the day that its limit is reached.
- "Recent use" is the average over a number of days that the caller chooses, counted back from the latest reading. If those days began between two readings, they get a steady share of the hours between those. If the records are younger, the rate is measured from the first reading.
- A meter that nobody reads is taken to keep running, so work can be overdue on a projection alone. There's no projection if the meter didn't move in the recent days, if all readings are from one day, or if the day would be past the year 9999.

### Calendars and notice
- A closure includes its first and last days, and closures may overlap, in any order. Weekdays run from 0 for Sunday to 6 for Saturday, as in Go, and one that's given twice counts once.
- A setting is refused for, in this order, a blank branch, a number out of range, a closure that ends before it starts, and all seven weekdays shut. Asking whether a branch is open is refused for the first two.
- Notice is applied once the visits have their work, including what they cover. So a covered service can hold a visit to short notice, as a job can. The open days that a blocked service's entry gives may be too soon for the notice.
- A plan may name an open day past the year 9999, which no closure can reach.

### Visits
- "Nearby" means near in time, at one branch. A job joins the first visit that the open days of its window allow, from today on. Before any notice, a visit proposes the last offered day on or before its services' first due day, or else its first offered day.
- Every job whose window has the day of a catch-up visit joins it. An overdue service is covered if other work in that visit includes it, and otherwise it's in the visit's own overdue work, so a visit may have no jobs. Overdue work covers what it includes, as a job does.
- A major service may cover a minor one before the minor one's window opens, even on the day that it was last done, and even when it's grouping that brings the major one forward.
- A blocked service covers nothing. One that would be blocked is covered instead by the first visit whose work includes it, if that visit's first day is no later than the end of the service's window. That visit then offers no day after that end, and keeps the jobs that it had.
- Visits are listed by the days that they propose after notice, and then by branch. Overdue work and blocked work are each listed in the order that their windows close, which may not be the order of their due days. The services that a visit covers needn't be in that order.
