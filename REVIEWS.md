# Reviews

## 2027-01-08, after the ticket on notice
**No bug found.**

### What was tried
All of it went through the Go package, on a release build.
- 60,000 drawn banks, with four plans each, were compared with a new model that was written for the review. Each machine's history was built from known hours, with replaced meters, and its readings and jobs were entered late, shuffled and twice. The banks had calendars, holidays and notice, in 1970, 2026, and the years 0 and 9999. Every total, due day, window, visit and blocked entry agreed. Old and new meters were far apart there, so the first case below was tried by hand.
- Empty, blank, invalid, huge and NUL-bearing names, a name whose memory the caller then reuses, and numbers at and far past their limits. Each was accepted or refused as it should be, and none stopped the register.
- Eight goroutines changing and planning one register, 9,600 plans in all, with no growth in memory. 50,000 registers open at once.
- A million readings of one machine load in 0.3 s, and ten years of hourly ones, newest first, in 0.9 s. One branch with 14,286 visits is planned in 1.8 s.
- README.md's build steps and example, and the small caller on dates from the year 0 to 9999.

### For the owner to decide
Each of these follows README.md or NOTES.md, but could hurt a user. The worst is first. Day 0 is a Thursday, records start then, and plans use 30 recent days. "The door" is the notice ticket's: shut at weekends, with a check due on day 16 and a window of 10 to 24.

1. **A job that's sent twice can add false hours, even after the safe order was kept.** A meter starts at 0, with oil every 50 hours. On day 100, enter the oil at 20.0 hours, then a replacement of 20.0 by 0, and then the same oil job again. It's accepted, and the running time goes from 20.0 to 40.0. A true reading of 5.0 on day 110 is refused. With 60.0 read on day 200, the oil is planned for day 225, where without the repeat it's overdue since day 184. The rule for a replacement's day is settled, but a retried import reaches it too. Should a repeated job or reading be refused, as a repeated replacement is?
2. **Planning each week can put a visit back until its notice is short.** With 7 days of notice, the door's visit is proposed for day 15 in the plan for day 4, for day 18 in the plan for day 11, and for day 22 in the plan for day 18. Only a host that keeps its own bookings avoids that.
3. **Short notice isn't marked.** With 12 days of notice, the door's plan for day 11 offers day 22 alone, and its plan for day 25 has a catch-up visit that same day. These are the open questions in NOTES.md.
4. **Covering a blocked service can take away all of a branch's notice.** A branch is shut at weekends, and needs 7 days. Its oil's window is 16 to 17, a weekend, and the major service that includes it has 10 to 40. The plan for day 15 offers day 15 alone, though the major service could wait. With no major service, the oil is blocked, and its entry suggests day 15.
5. **A replacement that's entered late can lose the old meter's hours.** A meter starts at 0, with oil every 250 hours, and reads 100.0 on day 30. On day 40 it's replaced, 140.0 by 0, but the new meter's 120.0 on day 60 is entered first. The replacement is refused as late, so the machine has 120.0 hours of its true 260.0, and the oil is planned for day 255 though it's already due. The host has to act on that error by entering the machine again.
6. **A mistyped start year gets in.** With the date given as 2027-01-08, a door that starts on 2072-01-08 is accepted. Its 90-day check is planned for 2072, and isn't overdue before then.
7. **A service with only an hours limit can stay undated for good.** If its meter is never read again, it's still just "undated" on day 3,000, like one that was added yesterday.
8. **A misspelt branch is accepted in silence.** A calendar for "A " and notice for "a" do nothing for "A", whose door is then proposed for the plan's own day, a Saturday.

NOTES.md says that overdue work is listed in the order that its windows closed. That's so of `Plan.Overdue`, but not of a visit's `Overdue`, which no ticket gives an order: add a 20-day service and then a 10-day one, and the visit on day 30 lists them in that order.
