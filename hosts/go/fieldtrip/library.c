#include "lib/fieldtrip_rt.c"
#include "lib/fieldtrip_try.c"
