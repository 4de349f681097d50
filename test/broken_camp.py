#!/usr/bin/env python3
"""Runs the built program on maps with thousands of parts that have no tank, crowded so that each has
thousands of pipes within 50 m, and checks every row of repairs.csv. Then it leaves them out."""
import csv
import json
import os
import subprocess
import time

SIDE = 140  # The scraps are in a square of this many rows and columns.
FORMULA = os.path.join(os.path.dirname(__file__), "../formulas/hazen-williams.json")
TANK = {"geometry": {"type": "Point", "coordinates": [0, 0]},
        "properties": {"id": "tank", "kind": "tank", "elevation_m": 9, "diameter_m": 4, "height_m": 2}}


def pipe(name, start, end):
    return {"geometry": {"type": "LineString", "coordinates": [start, end]},
            "properties": {"id": name, "diameter_mm": 50, "roughness": 140}}


def run(spacing, *options):
    started = time.time()
    done = subprocess.run([os.environ["PROGRAM"], "camp.json", "--meters", "--snap", str(spacing / 4),
                           "--formula", FORMULA, "-o", "out", *options],
                          check=True, timeout=30, stdout=subprocess.PIPE, text=True)
    print(f"{SIDE * SIDE} parts took {time.time() - started:.1f} s")
    return done.stdout


def read_table(name):
    with open(f"out/{name}.csv") as file:
        return list(csv.DictReader(file))


def check_left_out(spacing):
    """With no trimming, the scraps would be far over the limit if they stayed."""
    repairs = read_table("repairs")
    summary = run(spacing, "--drop-cut-off", "--trim", "0", "--max-junctions", str(2 * SIDE))
    assert f"Cut-off parts left out: {SIDE * SIDE}, with {SIDE * SIDE * spacing / 2:,.0f} m of pipe" in summary
    assert "no tank is connected" not in summary
    assert read_table("repairs") == repairs

    left_out = [row for row in read_table("pipe-map") if not row["new_pipe"]]
    assert all(row["fate"] == "cut off from every tank" for row in left_out)
    scraps = [f"{row}-{column}" for row in range(SIDE) for column in range(SIDE)]
    assert sorted(row["old_pipe"] for row in left_out) == sorted(scraps)


def check(spacing):
    """A comb with a tank lies west of x = 0, and each row of scraps runs east from one of its teeth."""
    features, gaps = [TANK, pipe("spine", (-SIDE * spacing, 0), (-SIDE * spacing, SIDE * spacing))], {}
    for row in range(SIDE):
        y = row * spacing
        for column in range(SIDE):
            features.append(pipe(f"fed-{row}-{column}", (-column * spacing, y), (-(column + 1) * spacing, y)))
            x = (column + 1) * spacing
            features.append(pipe(f"{row}-{column}", (x, y), (x + spacing / 2, y)))
            gaps[f"pipe {row}-{column}"] = (f"pipe fed-{row}-0", x, y)

    with open("camp.json", "w") as file:
        json.dump({"features": features}, file)

    run(spacing)
    rows = [row for row in read_table("repairs") if row["outcome"] == "cut off from every tank"]
    for row in rows:
        own, *others = row["features"].split(" + ")
        other, x, y = gaps.pop(own)
        assert (others, row["gap_m"]) == (([other], f"{x:.2f}") if x <= 50 else ([], "")), row
        assert (float(row["x"]), float(row["y"])) == (x, y), row
    assert not gaps
    check_left_out(spacing)


check(spacing=0.25)
check(spacing=4)
