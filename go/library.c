// Has cgo compile the C files that come with the built library.
#include "lib/headlines_rt.c"
#include "lib/headlines_try.c"
