#include "lib/funnel_rt.c"
#include "lib/funnel_try.c"
