# drainage

A tiled terrain store that keeps each cell's downhill direction and upstream area current. SPEC.md
says what it's for, and NOTES.md has its rules.
