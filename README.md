# duelist

duelist is a Go library for a team that looks after equipment at many branches, such as a bank's generators, air conditioners and doors. It works out when each service falls due, by date or by running hours, and gathers a branch's jobs into as few visits as it can.

Your program gives it the service intervals, meter readings and completed jobs, along with the days that each branch is shut and the notice that it needs. It returns a plan, which has the overdue work, the proposed visits, and any work that it couldn't give a day. The library is written in Stet, and is called through cgo.

## Build it and try it
You need Stet, Go 1.24 or later, and a C compiler. Run these commands from this folder. The first one proves and tests the library before it builds it, which takes a few minutes.

    stet release duelist.stet --lib c -o go/lib
    cd go
    go run ./cmd/duereport 2027-01-08
    go test ./...

The small caller, go/cmd/duereport, prints this:

    Overdue at York: aircon-2 filter, due 2026-12-10 by hours
    Catch-up visit to York on 2027-01-08
      do     aircon-2 filter, due 2026-12-10 by hours (overdue)
    Visit Leeds on 2027-01-20 (or an open day from 2027-01-18 to 2027-01-22)
      do     generator-1 annual, due 2027-02-10 by days
      do     door-1 safety check, due 2027-01-26 by days
      covers generator-1 oil, due 2027-01-20 by projected hours
    Visit York on 2027-02-26 (or an open day from 2027-02-08 to 2027-02-26)
      do     aircon-2 coils, due 2027-02-28 by days
    Blocked at Leeds: door-1 alarm test, due 2027-02-06 by days
      open before its window on 2027-02-05
      open after its window on 2027-02-08
    No date yet at York: generator-2 belt, last read 2027-01-04

## Use it
Add `require duelist v0.0.0` and `replace duelist => PATH/go` to your go.mod, where PATH is this folder. `go doc -all duelist` lists the calls. `go mod vendor` copies the built library too, so build it first.

This program records a month of a generator's use, and asks when to change its oil. It prints `0 2027-02-19`, because nothing is overdue and the first visit is on February 19.

```go
package main

import (
	"errors"
	"fmt"
	"log"
	"time"

	"duelist"
)

func main() {
	register, err := duelist.New()
	if err != nil {
		log.Fatal(err)
	}
	defer register.Close()

	const hour = duelist.Hour // Running time is counted in tenths of an hour.
	start := duelist.Date(2027, 1, 1)
	today := start + 30
	err = errors.Join(
		register.SetToday(today),
		register.SetCalendar("Leeds", duelist.Calendar{ShutWeekdays: []time.Weekday{time.Saturday, time.Sunday}}),
		register.AddMeteredEquipment("generator-1", "Leeds", start, 0),
		register.AddService("generator-1", duelist.Service{Name: "oil", Days: 180, Running: 250 * hour, EarlyDays: 14}),
		register.ReplaceMeter("generator-1", start+20, 100*hour, 0),
		register.RecordReading("generator-1", start+30, 50*hour))
	if err != nil {
		log.Fatal(err)
	}

	plan, err := register.Plan(today, 30) // The last 30 days of readings count as recent use.
	if err != nil {
		log.Fatal(err)
	}
	fmt.Println(len(plan.Overdue), plan.Visits[0].Day) // 0 2027-02-19
}
```

A service *counts from* its latest job up to the plan's day, or from a larger job that includes it, or else from the start of its machine's records. Its *window* is the run of days on which it may be done, around the day that it's due. It's *overdue* once that window has closed. NOTES.md has the finer rules that SPEC.md and this page leave open.

### Loading records
The register is in memory, and has no clock. Your program keeps the records, and loads them when it starts.

- Call `SetToday` before any record, and again whenever the date changes. A reading, replacement or job that's dated after it is refused with `ErrFutureRecord`. Without a date, a mistyped future year gets in.
- **A mistyped start year is accepted,** even with a date, because a machine may start in the future. A door that's entered as starting in 2072 has no work due until then.
- Load each machine's records oldest first. Readings and jobs may come late, but **loading a long history newest first is slow.**
- It's safe to send readings and jobs again. A reading, alone or with a job, that has the same day and value as one that the machine already has is that same reading. It's accepted and adds no hours, and the job counts from it.
- To correct a record, change an interval or move a machine, remove the equipment and enter it again.
- **Old jobs with no reading are refused if you enter a machine again with an hours limit on them.** They get `ErrReadingNeeded`, and so does a larger job that includes such a service. Those services then count from an earlier day, and may show as overdue.

Replacing a meter needs the most care.

- On the day that a meter is replaced, give the old meter's readings and jobs first, then the replacement, and then the new meter's. Otherwise the old meter can be mistaken for the new one, if it had run very little, or if the new one is a used meter with a similar reading. Say that 20 hours is replaced by 0, or 5,100 by 5,080, and that morning's job is then entered for the first time. Unless its reading was already recorded, the machine gains 20 false hours. The service then falls due 20 hours late, and true readings below the job's are refused.
- **Two meters that show one value on one day can't be told apart,** even in the safe order. The new meter's reading is taken as the old one's, so its hours aren't counted until its next reading, and a job that came with it counts from too few hours, and falls due early.
- A replacement that's entered again, with the same day and readings, is refused with `ErrRepeatedReplacement`, and adds no hours. But **one that's sent again under another day counts twice,** so you can't correct its date that way. If 140 hours is replaced by 0 on one day, and again a week later, the machine has 280.
- **A replacement that's refused as late leaves hours uncounted.** One that's dated before the machine's latest reading gets `ErrLateReplacement`, and the new meter's readings are still taken as the old one's. Services can then fall due too late, until you remove the machine and enter its records again in order of day.

### Setting calendars and notice
- `SetCalendar` gives a branch its shut weekdays and closures, and `SetHolidays` gives the closures of every branch. Each replaces the setting before, and an empty one clears it.
- `SetNotice` gives a branch from 0 to 365 days of notice, and a visit that's too soon is put back to the first open day that gives it. Notice counts from the plan's day, and shut days count too.
- **A calendar or notice for a misspelt branch is accepted,** because a branch needn't have equipment. A setting for "york" or "York " does nothing for "York".

### Acting on a plan
- A plan has only the next occurrence of each service, however far off. Take the visits that you need, and plan again as jobs are completed.
- Order the work in both a visit's `Overdue` and its `Jobs`. A branch with overdue work gets a visit marked `CatchUp`, on its first open day. `Plan.Overdue` lists the same services again, including any that are covered, so don't order from it too.
- A visit's range may have shut days inside it, so ask `IsOpen` before you move one.
- The register doesn't know what you've booked, so a later plan may put the same visit back again to give notice.
- **A branch can still get short notice.** A visit never goes past its last day, so that no window is missed and overdue work doesn't wait. If that day is too soon, the visit offers it alone. To find those, test `visit.Day < today+duelist.Day(notice)`, and warn the branch at once.
- `Plan.Blocked` has the services with no open day left in their windows. They're in no visit, so the team has to choose a day, or they become overdue.
- A job that's marked `HoursUnknown` has an hours limit with no measured or projected day, so its due day goes by days alone, and may be too late. Have its meter read, and those of `Plan.Undated` too. For any service with an hours limit, `LastRead` is the day of the latest reading.

## How long it takes
These times were measured through the Go package, on a machine with four cores.

- A bank with 20,000 machines and two years of weekly readings loads in 1 to 2 seconds, is planned in 0.2 to 0.3, and takes about 170 MB. Closures that last centuries add little to that, even if they're entered a week at a time.
- Five years of one machine's readings, taken every 15 minutes, load in 0.1 seconds oldest first, and in 20 seconds newest first.
- Planning grows with a branch's services times its visits. One branch of 20,000 machines takes 0.2 seconds for 60 visits, and about 1.2 for 500.
- Planning also grows with the number of holidays times the number of different sets of shut weekdays. With all 127 sets in use, 54,000 separate holidays take 0.2 seconds, and the most there can be, 1.8 million, take 11 seconds and 2.1 GB.

## What's proved
These hold for every input to the Stet library. The proofs assume that some unproved code in Stet's own libraries works as its authors say. They don't cover the Go package, or how well jobs are grouped into visits. The next section lists what's only tested.

### Records
- A machine, a service, a reading, a replacement and a job are each accepted exactly when they're valid, and kept as they were entered. A repeated reading or job is kept just once.
- A refused call changes nothing. No call with valid UTF-8 text panics, unless memory runs out.
- A call changes no machine but the one that it names. Only removing a machine loses a service, a job, a reading or a replacement.
- Once the register has a date, it refuses any reading, replacement or job that's dated after it. A new machine may still start later. The last date that was accepted is the one that counts, and giving it changes no machine.
- Completing a service resets it and all that it includes, at any depth, and nothing else. The latest job counts, in whatever order the jobs were entered.
- A job that's entered again leaves its machine just as it was, whatever was recorded in between.

### Meters
- Replacing a meter keeps all the hours up to its last reading.
- A machine's hours never go down. Between any two readings, they rise by at most 24 a day, counting both the first day and the last.
- A reading with the same day and value as any that the machine has is the earliest of those, and changes nothing, whatever was recorded in between. A job that comes with it counts from that reading.
- Any other reading, even a late one, is counted on the newest meter of its day that could have shown it. On the day of a replacement that can be the wrong meter, so keep to the order under "Loading records".
- A replacement with the same day and readings as one that the machine already has is refused, whatever was recorded in between.

### Calendars and notice
- A calendar and the holidays are each accepted exactly when they're valid, and shut just the days that were entered. A branch is open exactly when neither shuts it.
- A branch's notice starts at 0. A setting is accepted exactly when the branch isn't blank and the days are from 0 to 365.
- Setting a branch's calendar, its notice or the holidays replaces that one setting, and changes nothing else in the register. No other call changes them.

### Due days
- A service is due at whichever limit comes first, days or running hours. It's never due before the day that it counts from.
- Once a reading shows that its hours are used up, it's due no later than that reading. The day that they ran out is worked out as if use was steady between the readings on either side.
- Until then, that day is projected from the average use in the recent days, at no more than 24 hours a day. NOTES.md says how the average is taken.
- A service's window runs from its early days before the due day to its days of grace after it, whichever limit set that day. But it opens no sooner than the day after the one that the service counts from, unless the service falls due on that very day.

### The plan
- Every service is in the plan just once: in a visit, blocked or undated. Nothing else is in it. A service is also on the overdue list, once, exactly when its window has closed.
- A service whose hours limit has no measured or projected day is either undated or marked as "hours unknown", and no other is marked. Each service with an hours limit, and no other, gives the day of its meter's latest reading up to the plan's day, unless its records start later.
- A visit has only its own branch's services. Every day that it offers is today or later, and is inside the window of each of its `Jobs`.
- A visit's first day, its last and the one that it proposes are all open at its branch.
- A covered service is included in one of the visit's jobs, or in its overdue work. Unless it's overdue, its window hasn't closed by the visit's last day, though it may not have opened.
- Every overdue service is in a visit that offers just its branch's first open day from today on. Those visits, and no others, are marked as catch-ups.
- A visit's `Overdue` is in the same order as the plan's overdue list.
- A blocked service isn't overdue, and has no open day left in its window. Its entry gives the nearest open day on either side of the window. The earlier one is left out unless it's today or later, and after the day that the service counts from.

### Notice in a plan
- A visit gives its branch's notice, unless one of its services can't wait, because it's overdue or its window has no later open day. Such a visit offers just its last day.
- Notice moves only a visit's first and proposed days, and only if they're too soon. They go no later than the first open day that gives the notice.
- Notice changes no due day, and doesn't change which services are overdue, blocked or undated.
- A branch with 0 days of notice gets the same visits, whatever notice the others have.

## What's only tested
- The tests check which error an invalid record, calendar or notice gets, and where the allowed ranges of days, intervals and readings end.
- They check that the cause is days when both limits fall on one day.
- They check which visit a job joins, that a service is covered whenever the work of its visit includes it, that a visit offers every day that would suit it, and the day that it proposes before any notice.
- They check the order of the plan's lists, including the overdue list itself.
- They check that a branch has only one catch-up visit, and that a service which would be blocked is covered whenever a visit can do so.
- A branch with no overdue work gets the fewest visits possible, which is compared with trying every choice of open days.
- A long history is sent twice, and has to take about as long the second time, and no more memory.
- The Go package and the caller are only tested. That includes several goroutines at once, and the example above, from a vendored copy.

The whole register is also compared with a plain one after each of a long run of calls, on four machines at two branches. Those include late, future and refused records, and removals, with and without a date. After each, every reading, job and replacement so far is entered again. Plans with drawn calendars, holidays and notice are compared with a plain planner that lists every day.

## What's checked at run time
- The Go package refuses a name that isn't valid UTF-8, and any call on a closed register.
- Running out of memory ends the call with `ErrStopped`, and closes that register.

## Files
| | |
|-|-|
| duelist.stet | The calls that Go sees, and the checks on their input |
| core/ | The rules, with their tests. plan.stet runs the stages of a plan, which are in entries.stet, visits.stet, overdue.stet, notice.stet and blocked.stet |
| tests/ | Cases by topic, the helpers that they share, and the comparisons with plain models of one generator, a fleet and a planner |
| go/ | The Go package, the caller and their tests, which test/hosts.sh runs. bridge.go and convert.go have the plumbing between Go and Stet |
