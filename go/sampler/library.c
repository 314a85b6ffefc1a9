#include "lib/trip_sampler_rt.c"
#include "lib/trip_sampler_try.c"
