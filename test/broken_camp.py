#!/usr/bin/env python3
"""Runs the built program on maps with thousands of parts that have no tank, crowded so that each has
thousands of pipes within 50 m, and checks every row of repairs.csv."""
import csv
import json
import os
import subprocess
import time

SIDE = 140  # The scraps are in a square of this many rows and columns.
FORMULA = os.path.join(os.path.dirname(__file__), "../formulas/hazen-williams.json")
TANK = {"geometry": {"type": "Point", "coordinates": [0, 0]},
        "properties": {"id": "tank", "kind": "tank", "elevation_m": 9, "diameter_m": 4, "height_m": 2}}


def pipe(name, start, end):
    return {"geometry": {"type": "LineString", "coordinates": [start, end]},
            "properties": {"id": name, "diameter_mm": 50, "roughness": 140}}


def check(spacing):
    """A comb with a tank lies west of x = 0, and each row of scraps runs east from one of its teeth."""
    features, gaps = [TANK, pipe("spine", (-SIDE * spacing, 0), (-SIDE * spacing, SIDE * spacing))], {}
    for row in range(SIDE):
        y = row * spacing
        for column in range(SIDE):
            features.append(pipe(f"fed-{row}-{column}", (-column * spacing, y), (-(column + 1) * spacing, y)))
            x = (column + 1) * spacing
            features.append(pipe(f"{row}-{column}", (x, y), (x + spacing / 2, y)))
            gaps[f"pipe {row}-{column}"] = (f"pipe fed-{row}-0", x, y)

    with open("camp.json", "w") as file:
        json.dump({"features": features}, file)

    started = time.time()
    subprocess.run([os.environ["PROGRAM"], "camp.json", "--meters", "--snap", str(spacing / 4),
                    "--formula", FORMULA, "-o", "out"], check=True, timeout=30)
    print(f"{len(gaps)} parts took {time.time() - started:.1f} s")

    with open("out/repairs.csv") as file:
        rows = [row for row in csv.DictReader(file) if row["outcome"] == "cut off from every tank"]

    for row in rows:
        own, *others = row["features"].split(" + ")
        other, x, y = gaps.pop(own)
        assert (others, row["gap_m"]) == (([other], f"{x:.2f}") if x <= 50 else ([], "")), row
        assert (float(row["x"]), float(row["y"])) == (x, y), row
    assert not gaps


check(spacing=0.25)
check(spacing=4)
