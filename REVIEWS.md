# Reviews

## 2027-01-08, after the ticket on notice
**No bug found.**

### What was tried
All of it went through the Go package, on a release build.
- 60,000 drawn banks, with four plans each, were compared with a new model that was written for the review. Each machine's history was built from known hours, with replaced meters, and its readings and jobs were entered late, shuffled and twice. The banks had calendars, holidays and notice, in 1970, 2026, and the years 0 and 9999. Every total, due day, window, visit and blocked entry agreed. Old and new meters were far apart there, so the first case below was tried by hand.
- Empty, blank, invalid, huge and NUL-bearing names, a name whose memory the caller then reuses, and numbers at and far past their limits. Each was accepted or refused as it should be, and none stopped the register.
- Eight goroutines changing and planning one register, 9,600 plans in all, with no growth in memory. 50,000 registers open at once.
- A million readings of one machine load in 0.3 s, and ten years of hourly ones, newest first, in 0.9 s. One branch with 14,286 visits is planned in 1.8 s.
- README.md's build steps and example, and the small caller on dates from the year 0 to 9999.

### For the owner to decide
Each of these follows README.md or NOTES.md, but could hurt a user. The worst is first. Day 0 is a Thursday, records start then, and plans use 30 recent days. "The door" is the notice ticket's: shut at weekends, with a check due on day 16 and a window of 10 to 24.

1. **A job that's sent twice can add false hours, even after the safe order was kept.** A meter starts at 0, with oil every 50 hours. On day 100, enter the oil at 20.0 hours, then a replacement of 20.0 by 0, and then the same oil job again. It's accepted, and the running time goes from 20.0 to 40.0. A true reading of 5.0 on day 110 is refused. With 60.0 read on day 200, the oil is planned for day 225, where without the repeat it's overdue since day 184. The rule for a replacement's day is settled, but a retried import reaches it too. Should a repeated job or reading be refused, as a repeated replacement is?
2. **Planning each week can put a visit back until its notice is short.** With 7 days of notice, the door's visit is proposed for day 15 in the plan for day 4, for day 18 in the plan for day 11, and for day 22 in the plan for day 18. Only a host that keeps its own bookings avoids that.
3. **Short notice isn't marked.** With 12 days of notice, the door's plan for day 11 offers day 22 alone, and its plan for day 25 has a catch-up visit that same day. These are the open questions in NOTES.md.
4. **Covering a blocked service can take away all of a branch's notice.** A branch is shut at weekends, and needs 7 days. Its oil's window is 16 to 17, a weekend, and the major service that includes it has 10 to 40. The plan for day 15 offers day 15 alone, though the major service could wait. With no major service, the oil is blocked, and its entry suggests day 15.
5. **A replacement that's entered late can lose the old meter's hours.** A meter starts at 0, with oil every 250 hours, and reads 100.0 on day 30. On day 40 it's replaced, 140.0 by 0, but the new meter's 120.0 on day 60 is entered first. The replacement is refused as late, so the machine has 120.0 hours of its true 260.0, and the oil is planned for day 255 though it's already due. The host has to act on that error by entering the machine again.
6. **A mistyped start year gets in.** With the date given as 2027-01-08, a door that starts on 2072-01-08 is accepted. Its 90-day check is planned for 2072, and isn't overdue before then.
7. **A service with only an hours limit can stay undated for good.** If its meter is never read again, it's still just "undated" on day 3,000, like one that was added yesterday.
8. **A misspelt branch is accepted in silence.** A calendar for "A " and notice for "a" do nothing for "A", whose door is then proposed for the plan's own day, a Saturday.

NOTES.md says that overdue work is listed in the order that its windows closed. That's so of `Plan.Overdue`, but not of a visit's `Overdue`, which no ticket gives an order: add a 20-day service and then a 10-day one, and the visit on day 30 lists them in that order.

## 2027-01-08, a second look
**No bug found.** The first case for the owner comes nearest to one.

### What was tried
This looked where the review above didn't. All of it went through the Go package, on a release build.
- **Following the plan.** 400 drawn banks were planned daily for three years, and each of their 79,686 visits was made on its proposed day. They had closures, notice and replaced meters, and steady use, so each true due day was known. Every due day was right, for recent days from 1 to the largest. Nothing became overdue without first being listed as blocked, and no visit left more work for that same day.
- **Restarts.** Those banks were loaded again with their machines in another order, and then moved by whole weeks to around 1970 and to far years, with closures split into single days. Each gave the plans that it had given at the time, though it now held later records. Removing a machine and entering it again changed no plan but for its order.
- **Ties.** 30,000 branches with eight services in twelve days had the fewest visits possible, compared with every choice of open days.
- **Errors.** 880 faulty records, most with several faults, were all refused and changed nothing. Where NOTES.md puts an unknown machine, a range, a future day or a repeat first, that error came first.
- **The host's process.** Separate registers on 16 goroutines, threads that end, `Close` during `Plan`, profiling, a recovered nil dereference, a static link and a 128 KB stack all worked. Running out of memory in an edit or a plan gave `ErrStopped`, and left another register working. Memory stayed flat over 300,000 registers opened and closed, and 800,000 machines added and removed with refused calls between.
- **Size.** 100,000 machines with long, similar names are planned in under a second, on days from the first to the last. So are 100,000 jobs on one machine, services nested 1,000 deep, and 200,000 days of alternating holidays and closures.

### For the owner to decide
None of these breaks a rule in README.md or NOTES.md, but each could hurt a user. Unless it says otherwise, records start on day 0, the meter starts at 0, oil is every 250 hours or 365 days, and plans use 30 recent days.

1. **Sending a long history again takes time that grows with its square.** These times are for one machine, oldest first each time. Loading newest first took as long as sending again, in the first three rows, where it was measured. It isn't counted as a bug, since README.md says to load oldest first and gives its sizes for weekly readings. It would be one for a host that logs meters automatically and retries its imports.

   | Readings | First load | Sent again |
   |-|-|-|
   | Daily, for ten years | 0.001 s | 0.004 s |
   | Hourly, for ten years | 0.02 s | 2.9 s |
   | Every 15 minutes, for five years | 0.06 s | 16 s |
   | Every minute, for one year | 0.24 s | 171 s |

2. **An hours limit that can't be projected is hidden by a limit in days.** The meter reads 240.0 on day 20 and again on day 50, and isn't read after that. With 10 hours left, the plan for day 300 has the oil due on day 365 "by days", and nothing undated or overdue. A meter that's never read at all gives the same plan. An air conditioner that was last read in winter could run all summer unseen, and a plan doesn't say when a meter was last read. Should such a job be marked?
3. **A replacement that's entered again under another day counts the old meter twice.** The meter reads 100.0 on day 30, and is replaced on day 40, 140.0 by 0. The same replacement, dated day 46, is accepted. The running time goes from 140.0 to 280.0, the oil is overdue where it was due on day 71, and a true reading of 10.0 on day 43 is refused. Only a repeat with the same day is refused, so a host can't correct a date by sending the record again.
4. **Adding an hours limit loses the jobs that had no reading.** Oil is every 180 days alone, and was done on days 180 and 360. To add 250 hours, the machine is entered again, as README.md says. Both jobs are now refused with `ErrReadingNeeded`, so the plan for day 370 has the oil overdue since day 180. A job done while its meter can't be read is refused in the same way, even an annual service that only includes the oil.
5. **The mix-up on a replacement's day isn't only for meters that had run very little,** as README.md suggests. A meter starts at 5,000.0. On day 10 it's replaced, 5,100.0 by a used one showing 5,080.0, and that morning's job at 5,100.0 is entered afterwards. The running time is 5,120.0, which has 20 false hours. The safe order avoids it.
6. **A host that vendors its modules can't build.** README.md's example runs, but after `go mod vendor` it fails with "lib/duelist.h: No such file or directory". README.md doesn't promise vendoring, or warn of this.
