#include "lib/duelist_rt.c"
#include "lib/duelist_try.c"
