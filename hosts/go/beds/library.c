#include "lib/beds_rt.c"
#include "lib/beds_try.c"
