#!/usr/bin/env python3
"""Runs the built program on a long main with no taps, which has thousands of valves in small
bypasses and on stubs. A search along the main from each valve would take minutes."""
import collections
import csv
import json
import os
import subprocess
import time

COUNT = 10_000
FORMULA = os.path.join(os.path.dirname(__file__), "../formulas/hazen-williams.json")


def feature(shape, coordinates, **properties):
    return {"geometry": {"type": shape, "coordinates": coordinates}, "properties": properties}


def pipe(name, *vertices):
    return feature("LineString", vertices, id=name, diameter_mm=50, roughness=140)


features = [feature("Point", [0, 0], id="tank", kind="tank", elevation_m=90, diameter_m=9, height_m=3),
            pipe("main", (0, 0), (20 * COUNT + 20, 0))]
for at in range(COUNT):
    x = 20 * at + 10
    features += [pipe(f"up{at}", (x, 0), (x, 0.8)),
                 pipe(f"by{at}", (x, 0.8), (x + 1, 0.8)),
                 pipe(f"down{at}", (x + 1, 0.8), (x + 1, 0)),
                 feature("Point", [x + 0.5, 0.8], id=f"bypass{at}", kind="valve"),
                 pipe(f"s{at}", (x + 10, 0.3), (x + 10.6, 0.4)),
                 feature("Point", [x + 10.2, 0.33], id=f"stub{at}", kind="valve", pipe=f"s{at}")]
with open("camp.json", "w") as file:
    json.dump({"features": features}, file)

started = time.time()
subprocess.run([os.environ["PROGRAM"], "camp.json", "--meters", "--formula", FORMULA, "-o", "out"],
               check=True, timeout=30)
print(f"{2 * COUNT} valves took {time.time() - started:.1f} s")

rows = collections.defaultdict(list)
with open("out/repairs.csv") as file:
    for row in csv.DictReader(file):
        rows[row["outcome"]].append(row["features"])
assert rows["shuts off nothing"] == [f"valve stub{at}" for at in range(COUNT)]
assert len(rows["branch joined"]) == 3 * COUNT
