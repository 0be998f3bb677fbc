# loudness

A loudness meter for a radio playout daemon, written in Stet and called from C. SPEC.md says what
it's for, and NOTES.md has the rules that it must keep.
