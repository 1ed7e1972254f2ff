# Notes

## Rules that must always hold
1. A reading that repeats its monitor's time, or arrives after a later one, changes nothing.
2. Each second of a shift is counted once, however many monitors a zone has.
3. A reading is held for the set time at most. After that the gap is missing, and missing time is
   never taken for clean air.
4. A zone gets one notice each time its projection crosses the limit, and none before it does.
5. Nobody is told to keep working in a zone whose projection is over the limit.
6. Only a supervisor resumes a zone, and their name and reason are kept.
7. A restart loses no history, and every notice reaches the office in the end.
