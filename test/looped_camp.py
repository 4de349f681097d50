#!/usr/bin/env python3
"""Runs the built program with --peak and --max-shift on looped camps of 5,000 pipes, and checks the
pressures that it reports by solving model.inp here."""
import collections
import heapq
import math
import random
import re

from harness import pipe, point, read_model, read_table, run, save_map

PEAK = 4

# It loses resistance * flow^exponent, less its lift.
Link = collections.namedtuple("Link", "start end resistance exponent lift")


def draw_camp(side, pieces, relief_m):
    """A grid of streets, each block's side drawn in pieces with a tap or a spur between them."""
    draw, features = random.Random(side), []

    def add_pipe(start, end, diameter_mm):
        features.append(pipe(f"f{len(features)}", start, end, diameter_mm=diameter_mm))

    def add_point(kind, position, **properties):
        features.append(point(kind, f"f{len(features)}", position, **properties))

    def at(x, y):
        return [x, y, 600 + relief_m * (math.sin(x / 170) + math.cos(y / 230))]

    block = 20 * pieces
    for street in range(side):
        for piece in range((side - 1) * pieces):
            for turn in (lambda along, across: at(along, across)), (lambda along, across: at(across, along)):
                along, across = 20 * piece, block * street
                diameter = 160 if street % 6 == 0 else draw.choice([50, 63, 75])
                add_pipe(turn(along, across), turn(along + 20, across), diameter_mm=diameter)
                if piece % pieces == 0:
                    if draw.random() < 0.02:
                        add_point("valve", turn(along + 10, across), loss_coefficient=draw.choice([0, 5]))
                    continue
                place = turn(along, across)
                if draw.random() < 0.1:
                    base, place = place, turn(along, across + 6)
                    place[2] += draw.uniform(-1, 1)
                    add_pipe(base, place, diameter_mm=25)
                add_point("tap", place, liters_per_day=draw.randrange(100, 1500))

    far = block * (side - 1)
    for x, y, elevation_m in (0, 0, 650), (far, far, 647), (far, 0, 625):
        out = -40 if x == 0 else x + 40
        add_pipe(at(out, y), at(x, y), diameter_mm=250)
        add_point("tank", at(out, y), elevation_m=elevation_m, diameter_m=9, height_m=3)
    add_point("pump", at(far + 20, 0), flow_lps=20, head_m=24)
    save_map(features)


def solve_linear(rows, sums):
    """Gaussian elimination of a sparse symmetric matrix, shortest row first."""
    queue, done = [(len(row), node) for node, row in rows.items()], []
    heapq.heapify(queue)
    while queue:
        size, node = heapq.heappop(queue)
        if node not in rows or size != len(rows[node]):
            continue
        row = rows.pop(node)
        pivot = row.pop(node)
        for other in row:
            target = rows[other]
            factor = target.pop(node) / pivot
            sums[other] -= factor * sums[node]
            for column, value in row.items():
                target[column] = target.get(column, 0) - factor * value
            heapq.heappush(queue, (len(target), other))
        done.append((node, pivot, row))

    found = {}
    for node, pivot, row in reversed(done):
        found[node] = (sums[node] - sum(value * found[other] for other, value in row.items())) / pivot
    return found


def solve_model():
    """Each junction's pressure in model.inp, where all taps are supplied and the pump runs."""
    sections = read_model()
    links = [Link(a, b, 10.667 * float(m) / float(c) ** 1.852 / (float(mm) / 1000) ** 4.871, 1.852, 0)
             for _, a, b, m, mm, c in sections["[PIPES]"]]
    links += [Link(a, b, float(k) / 19.62 / (math.pi * float(mm) ** 2 / 4e6) ** 2, 2, 0)
              for _, a, b, mm, _, k in sections["[VALVES]"]]
    links += [Link(a, b, float(head) / 3 / (float(duty) / 86400) ** 2, 2, float(head) * 4 / 3)
              for (_, a, b, *_), (_, duty, head) in zip(sections["[PUMPS]"], sections["[CURVES]"])]
    tanks = {row[0]: float(row[1]) + float(row[2]) for row in sections["[TANKS]"]}

    flows = [0.001] * len(links)
    for _ in range(50):
        matrix = {row[0]: collections.defaultdict(float) for row in sections["[JUNCTIONS]"]}
        sums = {row[0]: -PEAK * float(row[2]) / 86400 for row in sections["[JUNCTIONS]"]}
        lines = []
        for link, flow in zip(links, flows):
            per_flow = link.resistance * abs(flow) ** (link.exponent - 1)
            conductance = 1 / (link.exponent * per_flow + 0.01)
            level_flow = flow - conductance * (per_flow * flow - link.lift)
            lines.append((level_flow, conductance))
            for node, other, sign in (link.start, link.end, -1), (link.end, link.start, 1):
                if node not in tanks:
                    matrix[node][node] += conductance
                    sums[node] += sign * level_flow + conductance * tanks.get(other, 0)
                    if other not in tanks:
                        matrix[node][other] -= conductance

        heads = solve_linear(matrix, sums) | tanks
        before, flows = flows, [level_flow + conductance * (heads[link.start] - heads[link.end])
                                for link, (level_flow, conductance) in zip(links, lines)]
        if max(abs(a - b) for a, b in zip(before, flows)) < 1e-8:
            assert all(flow > 0 for link, flow in zip(links, flows) if link.lift)
            return {row[0]: heads[row[0]] - float(row[1]) for row in sections["[JUNCTIONS]"]}
    raise AssertionError("the model's flows didn't settle")


def tap_pressures(*options):
    """The taps' rows, and their pressures in the model, which the rows must agree with."""
    run("--peak", PEAK, *options)
    pressures = solve_model()
    rows = read_table("tap-map")
    assert all(abs(float(row["model_pressure_m"]) - pressures[row["junction"]]) < 0.0051 for row in rows)
    return rows, [pressures[row["junction"]] for row in rows]


def check_camp(side, pieces, relief_m, max_shift_m):
    draw_camp(side, pieces, relief_m)
    _, mapped = tap_pressures("--trim", 0)  # No tap moves.
    refused = run("--peak", PEAK, "--max-shift", max_shift_m, "--max-junctions", 1, exit_code=1)
    reached = int(re.search(r"has (\d+) junctions within --max-shift", refused.stderr)[1])

    rows, model = tap_pressures("--max-shift", max_shift_m, "--max-junctions", reached)
    assert all(abs(float(row["mapped_pressure_m"]) - before) < 0.006 for row, before in zip(rows, mapped))
    # `mapped` comes from a file too, whose elevations are rounded to a millimeter.
    assert all(abs(after - before) <= max_shift_m + 0.001 for before, after in zip(mapped, model))
    assert len({row["junction"] for row in rows}) < 0.7 * len(rows), "most taps could have moved"


if __name__ == "__main__":
    check_camp(side=18, pieces=8, relief_m=4, max_shift_m=0.5)
    check_camp(side=35, pieces=2, relief_m=0, max_shift_m=0.01)
