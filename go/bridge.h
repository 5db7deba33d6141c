// What the Go files need on top of the library's own header.
#include <stdlib.h>
#include "lib/duelist.h"

// The header also defines these types as macros, which cgo can't match up between Go files.
#undef duelist_IntSlice
#undef duelist_NewClosureSlice
#undef duelist_Str
#undef duelist_Text
#undef duelist_TextList

// The library keeps pointers to its heap, so this lives in C's memory.
typedef struct {
  duelist_Heap heap;
  duelist_Register value;
  duelist_PlanOrProblem plan;  // The answer to a call of Plan, until Go has copied it.
} state;

// Go can't name the members of a union.
static inline duelist_Problem outcome_problem(duelist_NothingOrProblem result) { return result.failed; }
static inline duelist_Problem int_problem(duelist_IntOrProblem result) { return result.failed; }
static inline int64_t int_value(duelist_IntOrProblem result) { return result.ok; }
static inline duelist_Problem bool_problem(duelist_BoolOrProblem result) { return result.failed; }
static inline bool bool_value(duelist_BoolOrProblem result) { return result.ok; }
static inline duelist_Problem plan_problem(state *s) { return s->plan.failed; }
static inline duelist_Plan *plan_value(state *s) { return &s->plan.ok; }
