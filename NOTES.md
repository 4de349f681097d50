# Notes

## Rules that must always hold
1. The model's total daily demand is the map's, to the liter.
2. Every tank, pump and valve on the map is in the model.
3. Lines that merely cross are never joined without a mapped fitting.
4. Demand is never moved across a valve.
5. Simplifying never disconnects a supplied tap, and every tap without a source is listed.
6. A combined pipe loses as much head as the pipes that it replaces, and every meter of every old
   pipe can be traced to a new pipe or to a reason for leaving it out.
7. A model with more junctions than the simulator allows is never written.
