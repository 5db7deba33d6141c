# Notes

## Open questions
None.

## Rules that must always hold
1. A service falls due at whichever limit comes first, days or running hours.
2. Completing a major service resets all those it includes, and no others.
3. Replacing a meter never erases accumulated hours.
4. Grouping never moves a job outside its allowed window.
5. No service drops off the list: each is in the plan just once, in a visit to its own branch, blocked, or shown as having no date yet. An overdue one is on the overdue list as well.
6. A record that's refused changes nothing.
7. While the register has a date, it accepts no reading, replacement or job dated after it.
8. No visit offers a job on or before the day that it counts from, unless it falls due on that day.
9. Entering a replacement again never changes a machine's hours.
10. No visit is proposed for, or offers, a day that its branch is shut.
11. Every overdue service is in a visit on its branch's first open day from today on.
12. Notice changes no service's due day, and no answer to whether a branch is open.
13. A branch with 0 days of notice is planned as if there were no notice, whatever the others have.
14. A visit never goes past its last day to give notice.
15. Overdue work doesn't wait for notice.
16. Entering a reading or a job again never changes a machine's hours or any due day, whatever was recorded in between.
17. A service with an hours limit that has no day is always either undated or marked as "hours unknown", and no other service is marked.

## Other rules
- Each service gives its own window: so many days before its due day, and so many days of grace after it. Grace is counted in days even when running hours set the due day.
- A window opens no sooner than the day after the day that its service counts from, whether that's a job of its own, a major job that included it, or the start of the records. If it falls due on that very day, its window opens then.
- Work is overdue once its window has closed. A job that's past its due day but within its grace isn't overdue.
- A branch with overdue work gets a catch-up visit, which offers just its first open day from today on. Every job whose window has that day joins it.
- An overdue service is covered if other work in the catch-up visit includes it. Otherwise it's in that visit's own list of overdue work, so a visit may have no jobs. Overdue work covers what it includes, as a job does.
- A major service may reset a minor one before the minor one's window opens, even when it's grouping that brings the major one forward, within its own window. The minor one is then listed as covered, even on the day that it was last done, and isn't a job of that visit. Unless it's overdue, it's never covered after its window has closed.
- "Nearby" means near in time, at one branch. A visit never spans two branches.
- "Recent use" is the average over a number of days that the caller chooses, counted back from the latest reading.
- A reading, alone or with a job, that has the same day and value as one that the machine already has is that same reading, or the earliest if several match. It adds no hours, and the job counts from it. The machine's first reading and a new meter's first reading count, but a replacement's figure for the old meter doesn't. It's still refused if it's dated after the register's date.
- Calls don't say which meter a reading came from. A new one on the day of a replacement is taken as the new meter's if it could be, and otherwise as the old one's. README.md gives the safe order, and what can go wrong in another.
- A wrong record can't be removed by itself. It's corrected by removing the machine and entering it again.
- A service is due on the day that its limit is reached. If both limits fall on one day, the cause is given as days.
- Hours that ran out between two readings are dated as if use was steady between them.
- If the recent days began between two readings, they get a steady share of the hours between those. If the records are younger, the rate is measured from the first reading. It's never taken as more than 24 hours a day. A meter that nobody reads is taken to keep running, so work can be overdue on a projection alone.
- There's no projection if the meter didn't move in that time, if all readings are from one day, or if the day would be past the year 9999.
- A job is marked as "hours unknown" when no day was measured or projected for its hours limit. The mark changes no due day, window or visit.
- Every job or undated entry with an hours limit gives the day of its meter's latest reading, up to the plan's day. Jobs' readings, replacements and the first reading all count. If the records start after the plan's day, it gives none.
- The register's date is the last one given, later or earlier. One out of range is refused. A register that was never given a date accepts future records.
- Giving a date changes no record that's already in. Equipment may start on a future day, and a plan may be made for any day.
- A future record has an error of its own, which comes after those for an unknown machine and a number out of range, and before all others.
- A plan ignores readings and jobs dated after its own `today`. `RunningTime` counts them all.
- Until it's first done, a service counts from the day that the equipment's records start, even if it was added later. Earlier records are refused.
- A reading is refused if the meter would have run backwards, or more than 24 hours a day between it and any other reading, counting both the first day and the last.
- A refused reading that could have come at several points in its day is reported as too fast if it would be at any of them.
- Readings and jobs may be entered late. A replacement can't be dated before the meter's latest reading.
- A replacement with the same day and the same two readings as any that its machine already has is refused as a repeat. That error comes before those for a late replacement and for a meter that ran backwards or too fast.
- A branch is open unless it's one of its shut weekdays, a day of one of its closures, or a bank holiday. A closure includes its first and last days, and closures may overlap, in any order. Holidays shut even a branch that has no calendar.
- Setting a calendar or the holidays replaces the setting before, and an empty one clears it. A branch needn't have equipment, and keeps its calendar when machines are removed.
- A setting is refused for, in this order, a blank branch, a day or weekday out of range, a closure that ends before it starts, and all seven weekdays shut. Asking whether a branch is open is refused for the first two.
- Weekdays run from 0 for Sunday to 6 for Saturday, as in Go. One that's given twice counts once.
- Calendars change no due day, window or overdue list, and records dated on shut days are accepted.
- A job joins the first visit that the open days of its window allow, from today on. A visit's first and last days are open, and it offers every open day between. Before any notice, it proposes the last offered day on or before its services' first due day, or else its first offered day.
- A service that isn't overdue, but has no open day left in its window, is blocked, and covers nothing. Blocked work is listed in the order that its windows close, with the nearest open day on either side of each. The earlier one is left out unless it's today or later, and after the day that the service counts from.
- A service that would be blocked is covered instead by the first visit whose work includes it, if that visit's first day is no later than the end of the service's window. That visit then offers no day after that end, and keeps the jobs that it had.
- A branch has from 0 to 365 days of notice, and starts with 0. Each setting replaces the one before, and is refused for a blank branch, and then for a number out of range. A branch needn't have equipment, and keeps its notice when its machines are removed, or its calendar is set or cleared.
- Notice is counted from the plan's day, and shut days count. With 3 days, a plan for a Friday gives notice for Monday or later.
- Notice is applied once the visits have their work, including what they cover. A first day that's too soon is put back to the first open day that gives the notice, and so is a proposed day that's too soon. Visits are listed by the days that they then propose.
- If even a visit's last day is too soon, it offers just that day, which is the most notice that it can give. So a catch-up visit may be on the plan's own day, and a covered service can hold a visit to short notice, as a job can.
- The open days on either side of a blocked service's window take no account of notice.
- A plan may name an open day past the year 9999, which no closure can reach.
- Overdue work is listed in the order that its windows closed, which may not be the order of its due days. A visit's overdue work is in the same order as on the plan's overdue list, ties included. That doesn't go for the services that it covers.
- Planning may take time that grows with the square of a branch's size, which is fast enough for any real branch.
- Names are compared exactly, and can't be blank. An equipment id is unique across all branches.
