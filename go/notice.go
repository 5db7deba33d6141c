package duelist

// #include "bridge.h"
import "C"

// SetNotice replaces the days of notice that a branch needs of a visit, from 0 to 365. A branch starts
// with 0, and needn't have equipment. Notice is counted from a plan's day, and shut days count.
//
// A visit that's too soon is put back to the first open day that gives the notice, but never past its
// last day. So a catch-up visit, or one with a window that's about to close, may give less.
func (r *Register) SetNotice(branch string, days int) error {
	return r.update(aboutBranch(branch), func(s *C.state, result *outcome) status {
		return C.duelist_try_Register_set_notice(&s.heap, &s.value, str(branch), C.int64_t(days), result)
	})
}
