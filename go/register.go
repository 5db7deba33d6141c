// Package duelist keeps a register of equipment services that fall due by date or running hours.
// It only carries values to and from the Stet library, which makes every decision.
package duelist

// #include "bridge.h"
import "C"

import (
	"runtime"
	"sync"
)

// Register holds equipment, services and their history in memory. Several goroutines may use one,
// and their calls take turns.
type Register struct {
	mutex sync.Mutex
	state *C.state // This is nil once the register is closed.
}

// Service says how often some work is needed. It needs Days, Running or both.
type Service struct {
	Name      string
	Days      int      // The limit in days, or 0 for none.
	Running   Tenths   // The limit in running time, or 0 for none.
	EarlyDays int      // How long before its due day it may be done, from the day after its last reset.
	GraceDays int      // How long after its due day it may be done.
	Includes  []string // The smaller services that it resets, which have to be added first.
}

// New returns an empty register. Call Close to free its memory.
func New() (*Register, error) {
	r := &Register{state: (*C.state)(C.calloc(1, C.sizeof_state))}
	err := r.withState(nil, func(s *C.state) status {
		return C.duelist_try_Register_new(&s.heap, &s.value)
	})
	if err != nil {
		return nil, err
	}
	return r, nil
}

// Close frees the register. Plans that it returned stay valid.
func (r *Register) Close() {
	r.mutex.Lock()
	defer r.mutex.Unlock()
	r.free()
}

// SetToday gives the register today's date. From then on, a reading, replacement or job that's dated
// after it is refused with ErrFutureRecord, so give it before any record, and again as days pass.
// The last date counts, even if it's earlier. It changes no record that's already in.
func (r *Register) SetToday(today Day) error {
	return r.update(aboutRegister(), func(s *C.state, result *outcome) status {
		return C.duelist_try_Register_set_today(&s.heap, &s.value, C.int64_t(today), result)
	})
}

// AddEquipment adds a machine that has no hour meter. Its services count from the day since.
func (r *Register) AddEquipment(id, branch string, since Day) error {
	return r.addEquipment(id, branch, since, C.duelist_IntOrNone{})
}

// AddMeteredEquipment adds a machine whose services count from the day since, and from what its
// meter had shown then.
func (r *Register) AddMeteredEquipment(id, branch string, since Day, shown Tenths) error {
	return r.addEquipment(id, branch, since, some(int64(shown)))
}

func (r *Register) addEquipment(id, branch string, since Day, shown C.duelist_IntOrNone) error {
	return r.update(aboutEquipment(id, branch), func(s *C.state, result *outcome) status {
		return C.duelist_try_Register_add_equipment(
			&s.heap, &s.value, str(id), str(branch), C.int64_t(since), shown, result)
	})
}

// RemoveEquipment forgets a machine, with its services and its history.
func (r *Register) RemoveEquipment(id string) error {
	return r.update(aboutEquipment(id), func(s *C.state, result *outcome) status {
		return C.duelist_try_Register_remove_equipment(&s.heap, &s.value, str(id), result)
	})
}

// AddService adds a service to a machine.
func (r *Register) AddService(id string, service Service) error {
	var pinner runtime.Pinner
	defer pinner.Unpin()
	input := lendService(service, &pinner)
	names := append([]string{id, service.Name}, service.Includes...)
	return r.update(aboutEquipment(names...), func(s *C.state, result *outcome) status {
		return C.duelist_try_Register_add_service(&s.heap, &s.value, str(id), &input, result)
	})
}

// RecordReading records what a machine's meter showed on a day. It may be older than other readings.
// One with the same day and value as a reading that the machine has is that reading, and adds no hours.
func (r *Register) RecordReading(id string, day Day, shown Tenths) error {
	return r.update(aboutEquipment(id), func(s *C.state, result *outcome) status {
		return C.duelist_try_Register_record_reading(
			&s.heap, &s.value, str(id), C.int64_t(day), C.int64_t(shown), result)
	})
}

// ReplaceMeter records that a meter was taken out showing lastShown, for one that shows firstShown.
// Call it after giving the old meter's readings and jobs from that day, and before any from the new
// meter. From then on, a new reading of that day is taken as the new meter's if it could be.
// The same day and readings, given again for a machine, are refused with ErrRepeatedReplacement.
func (r *Register) ReplaceMeter(id string, day Day, lastShown, firstShown Tenths) error {
	return r.update(aboutEquipment(id), func(s *C.state, result *outcome) status {
		return C.duelist_try_Register_replace_meter(&s.heap, &s.value,
			str(id), C.int64_t(day), C.int64_t(lastShown), C.int64_t(firstShown), result)
	})
}

// Complete records a finished job, which resets the service and all that it includes. If any of
// those has a limit in running time, use CompleteWithReading. A job that's given again changes nothing.
func (r *Register) Complete(id, service string, day Day) error {
	return r.complete(id, service, day, C.duelist_IntOrNone{})
}

// CompleteWithReading is Complete, with what the meter showed when the job was done.
func (r *Register) CompleteWithReading(id, service string, day Day, shown Tenths) error {
	return r.complete(id, service, day, some(int64(shown)))
}

func (r *Register) complete(id, service string, day Day, shown C.duelist_IntOrNone) error {
	return r.update(aboutEquipment(id, service), func(s *C.state, result *outcome) status {
		return C.duelist_try_Register_complete(
			&s.heap, &s.value, str(id), str(service), C.int64_t(day), shown, result)
	})
}

// RunningTime returns a machine's running time over all of its meters, as of its latest reading.
func (r *Register) RunningTime(id string) (Tenths, error) {
	tenths, err := r.askInt(aboutEquipment(id), func(s *C.state, result *C.duelist_IntOrProblem) status {
		return C.duelist_try_Register_running_time(&s.heap, &s.value, str(id), result)
	})
	return Tenths(tenths), err
}
