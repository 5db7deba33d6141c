package duelist

// This file has the plumbing that takes a call to the Stet library, and brings back its error.

// #cgo LDFLAGS: ${SRCDIR}/lib/libduelist.a
// #include "bridge.h"
import "C"

import (
	"embed"
	"fmt"
	"runtime"
	"unicode/utf8"
	"unsafe"
)

// The built library is in the folder lib, which Go ignores unless it's embedded. Embedding it makes
// Go rebuild this package when the library changes, and makes go mod vendor copy the library too.
// Nothing reads the embedded files, so they add nothing to a program's size.
//
//go:embed lib
var _ embed.FS

type (
	status  = C.duelist_TryStatus        // Whether the library returned from a call, or stopped.
	outcome = C.duelist_NothingOrProblem // Whether it accepted a change, or why it refused.
)

// A subject is what a call is about. It has every string that the call passes, starting with the
// machine's id or the branch's name.
type subject struct {
	kind  subjectKind
	names []string
}

type subjectKind uint8

const (
	wholeRegister subjectKind = iota
	oneMachine
	oneBranch
)

func aboutRegister() subject                 { return subject{wholeRegister, nil} }
func aboutEquipment(names ...string) subject { return subject{oneMachine, names} }
func aboutBranch(names ...string) subject    { return subject{oneBranch, names} }

// prefix makes an error say which machine or branch it's about.
func (s subject) prefix(err error) error {
	switch {
	case err != nil && s.kind == oneMachine:
		return fmt.Errorf("equipment %q: %w", s.names[0], err)
	case err != nil && s.kind == oneBranch:
		return fmt.Errorf("branch %q: %w", s.names[0], err)
	}
	return err
}

// update makes a call that changes the register, and has no answer unless it's refused.
func (r *Register) update(about subject, run func(*C.state, *outcome) status) error {
	var result outcome
	err := r.withState(about.names, func(s *C.state) status { return run(s, &result) })
	if err == nil && result.kind != C.duelist_NothingOrProblem_ok {
		err = errorFor(C.outcome_problem(result))
	}
	return about.prefix(err)
}

// askInt makes a call whose answer is a number.
func (r *Register) askInt(about subject, run func(*C.state, *C.duelist_IntOrProblem) status) (int64, error) {
	var result C.duelist_IntOrProblem
	err := r.withState(about.names, func(s *C.state) status { return run(s, &result) })
	if err == nil && result.kind != C.duelist_IntOrProblem_ok {
		err = errorFor(C.int_problem(result))
	}
	if err != nil {
		return 0, about.prefix(err)
	}
	return int64(C.int_value(result)), nil
}

// askBool makes a call whose answer is yes or no.
func (r *Register) askBool(about subject, run func(*C.state, *C.duelist_BoolOrProblem) status) (bool, error) {
	var result C.duelist_BoolOrProblem
	err := r.withState(about.names, func(s *C.state) status { return run(s, &result) })
	if err == nil && result.kind != C.duelist_BoolOrProblem_ok {
		err = errorFor(C.bool_problem(result))
	}
	if err != nil {
		return false, about.prefix(err)
	}
	return bool(C.bool_value(result)), nil
}

// withState gives run the register to itself. Every string that run passes has to be in names,
// since invalid UTF-8 would stop the library and lose the register.
func (r *Register) withState(names []string, run func(*C.state) status) error {
	for _, name := range names {
		if !utf8.ValidString(name) {
			return ErrNotUTF8
		}
	}

	// Even a call that only reads the register allocates from its heap.
	r.mutex.Lock()
	defer r.mutex.Unlock()
	if r.state == nil {
		return ErrClosed
	}

	// The reason for a stop belongs to the thread.
	runtime.LockOSThread()
	defer runtime.UnlockOSThread()
	if run(r.state) != C.duelist_RETURNED {
		err := fmt.Errorf("%w: %s", ErrStopped, C.GoString(C.duelist_stopped()))
		r.free()
		return err
	}
	return nil
}

func (r *Register) free() {
	if r.state != nil {
		C.duelist_free_heap(&r.state.heap)
		C.free(unsafe.Pointer(r.state))
		r.state = nil
	}
}
