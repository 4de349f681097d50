#!/usr/bin/env python3
"""Runs the built program on maps with thousands of parts that have no tank, crowded so that each has
thousands of pipes within 50 m, and checks every row of repairs.csv. Then it leaves them out."""
from harness import pipe, point, read_table, run, save_map

SIDE = 140  # The scraps are in a square of this many rows and columns.
TANK = point("tank", "tank", (0, 0), elevation_m=9, diameter_m=4, height_m=2)


def convert(spacing, *options):
    return run("--snap", spacing / 4, *options, timeout=30).stdout


def check_left_out(spacing):
    """With no trimming, the scraps would be far over the limit if they stayed."""
    repairs = read_table("repairs")
    summary = convert(spacing, "--drop-cut-off", "--trim", 0, "--max-junctions", 2 * SIDE)
    assert f"Cut-off parts left out: {SIDE * SIDE}, with {SIDE * SIDE * spacing / 2:,.0f} m of pipe" in summary
    assert "no tank is connected" not in summary
    assert read_table("repairs") == repairs

    left_out = [row for row in read_table("pipe-map") if not row["new_pipe"]]
    assert all(row["fate"] == "cut off from every tank" for row in left_out)
    scraps = [f"{row}-{column}" for row in range(SIDE) for column in range(SIDE)]
    assert sorted(row["old_pipe"] for row in left_out) == sorted(scraps)


def check(spacing):
    """A comb with a tank lies west of x = 0, and each row of scraps runs east from one of its teeth."""
    features, gaps = [TANK, pipe("spine", (-SIDE * spacing, 0), (-SIDE * spacing, SIDE * spacing))], {}
    for row in range(SIDE):
        y = row * spacing
        for column in range(SIDE):
            features.append(pipe(f"fed-{row}-{column}", (-column * spacing, y), (-(column + 1) * spacing, y)))
            x = (column + 1) * spacing
            features.append(pipe(f"{row}-{column}", (x, y), (x + spacing / 2, y)))
            gaps[f"pipe {row}-{column}"] = (f"pipe fed-{row}-0", x, y)

    save_map(features)
    convert(spacing)
    rows = [row for row in read_table("repairs") if row["outcome"] == "cut off from every tank"]
    for row in rows:
        own, *others = row["features"].split(" + ")
        other, x, y = gaps.pop(own)
        assert (others, row["gap_m"]) == (([other], f"{x:.2f}") if x <= 50 else ([], "")), row
        assert (float(row["x"]), float(row["y"])) == (x, y), row
    assert not gaps
    check_left_out(spacing)


check(spacing=0.25)
check(spacing=4)
