package duelist

import "testing"

func TestAnErrorNamesItsBranchOrEquipment(t *testing.T) {
	r := emptyRegister(t)
	_, isOpen := r.IsOpen("", 0)
	_, runningTime := r.RunningTime("lift")
	_, plan := r.Plan(0, 0)
	for _, c := range []struct {
		got  error
		want string
	}{
		{r.SetNotice("York", 366), `branch "York": a day, an interval or a reading is out of range`},
		{r.SetCalendar("York", Calendar{ShutWeekdays: allWeek}), `branch "York": the branch would be shut on all seven weekdays`},
		{isOpen, `branch "": a name is blank`},
		{runningTime, `equipment "lift": the register has no such equipment`},
		{r.Complete("lift", "\xff", 0), `equipment "lift": a name isn't valid UTF-8`},
		{r.SetHolidays([]Closure{{First: 2, Last: 1}}), `a closure ends before it starts`},
		{plan, `a day, an interval or a reading is out of range`},
	} {
		if c.got == nil || c.got.Error() != c.want {
			t.Errorf("got  %v\nwant %s", c.got, c.want)
		}
	}
}
