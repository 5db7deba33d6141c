package duelist

// #include "bridge.h"
import "C"

import "errors"

// A refusal's message comes from the library.
func refusal(problem C.duelist_Problem) error {
	message := C.duelist_describe(problem)
	err := errors.New(C.GoStringN(message.data, C.int(message.size)))
	refusals[problem] = err
	return err
}

var refusals = map[C.duelist_Problem]error{}

// A call that returns one of these has changed nothing. Test for them with errors.Is.
var (
	ErrOutOfRange          = refusal(C.duelist_Problem_out_of_range)
	ErrBlankName           = refusal(C.duelist_Problem_blank_name)
	ErrUnknownEquipment    = refusal(C.duelist_Problem_unknown_equipment)
	ErrDuplicateEquipment  = refusal(C.duelist_Problem_duplicate_equipment)
	ErrUnknownService      = refusal(C.duelist_Problem_unknown_service)
	ErrDuplicateService    = refusal(C.duelist_Problem_duplicate_service)
	ErrNoLimit             = refusal(C.duelist_Problem_no_limit)
	ErrNoMeter             = refusal(C.duelist_Problem_no_meter)
	ErrReadingNeeded       = refusal(C.duelist_Problem_reading_needed)
	ErrBeforeStart         = refusal(C.duelist_Problem_before_start)
	ErrMeterWentBack       = refusal(C.duelist_Problem_meter_went_back)
	ErrMeterTooFast        = refusal(C.duelist_Problem_meter_too_fast)
	ErrLateReplacement     = refusal(C.duelist_Problem_late_replacement)
	ErrFutureRecord        = refusal(C.duelist_Problem_future_record)
	ErrRepeatedReplacement = refusal(C.duelist_Problem_repeated_replacement)
	ErrBackwardsClosure    = refusal(C.duelist_Problem_backwards_closure)
	ErrAlwaysShut          = refusal(C.duelist_Problem_always_shut)
	ErrNotUTF8             = errors.New("a name isn't valid UTF-8")
	ErrClosed              = errors.New("the register is closed")
)

// ErrStopped means that the library couldn't finish a call, as when memory runs out. The register
// is then closed, and has to be built again from the caller's records.
var ErrStopped = errors.New("the library stopped")

func errorFor(problem C.duelist_Problem) error {
	err, found := refusals[problem]
	if !found {
		panic("duelist: the library has a Problem that errors.go lacks")
	}
	return err
}
