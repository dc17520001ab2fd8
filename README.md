# Shared Pretend Clock

A daemon that gives cooperating test processes one artificial clock. SPEC.md says what it's for.
