# Notes

## Open questions
SPEC.md is silent on these. Each gives the answer that the library follows today.

- **What is a job's allowed window?** Each service gives its own: so many days before its due day, and so many days of grace after it. Grace is counted in days even when running hours set the due day.
- **When is work overdue?** Once its window has closed. A job that's past its due day but within its grace is still planned into a visit.
- **Does overdue work join a visit?** No, since any day would be outside its window. It's listed by itself, for the team to dispatch.
- **May a major service reset a minor one before the minor one's window opens?** Yes, since completing it resets all that it includes. The minor one is then listed as covered, and isn't a job of that visit. It's never covered after its window has closed.
- **What does "nearby" mean?** Near in time, at one branch. The maps stay in the Go program, so a visit never spans two branches.
- **What is "recent use"?** The average over a number of days that the caller chooses, counted back from the latest reading.

## Rules that must always hold
1. A service falls due at whichever limit comes first, days or running hours.
2. Completing a major service resets all those it includes, and no others.
3. Replacing a meter never erases accumulated hours.
4. Grouping never moves a job outside its allowed window.
5. No service drops off the list: each is overdue, in one visit to its own branch, or shown as having no date yet.
6. A record that's refused changes nothing.
