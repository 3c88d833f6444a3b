# Peat Fire Patrol Map

An HTTP service that merges patrols' late observations into one grid map, and tracks each fire as
burning areas join and separate. SPEC.md is the brief, and NOTES.md has the rules.
