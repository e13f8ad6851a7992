#include "lib/degree_audit_rt.c"
#include "lib/degree_audit_try.c"
