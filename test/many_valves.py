#!/usr/bin/env python3
"""Runs the built program on a long main with no taps, which has thousands of valves in small
bypasses and on stubs. A search along the main from each valve would take minutes."""
import collections

from harness import pipe, point, read_table, run, save_map

COUNT = 10_000

features = [point("tank", "tank", (0, 0), elevation_m=90, diameter_m=9, height_m=3),
            pipe("main", (0, 0), (20 * COUNT + 20, 0))]
for at in range(COUNT):
    x = 20 * at + 10
    features += [pipe(f"up{at}", (x, 0), (x, 0.8)),
                 pipe(f"by{at}", (x, 0.8), (x + 1, 0.8)),
                 pipe(f"down{at}", (x + 1, 0.8), (x + 1, 0)),
                 point("valve", f"bypass{at}", (x + 0.5, 0.8)),
                 pipe(f"s{at}", (x + 10, 0.3), (x + 10.6, 0.4)),
                 point("valve", f"stub{at}", (x + 10.2, 0.33), pipe=f"s{at}")]
save_map(features)
run(timeout=30)

rows = collections.defaultdict(list)
for row in read_table("repairs"):
    rows[row["outcome"]].append(row["features"])
assert rows["shuts off nothing"] == [f"valve stub{at}" for at in range(COUNT)]
assert len(rows["branch joined"]) == 3 * COUNT
