#!/usr/bin/env python3
"""Draws a very large camp with near misses, runs the built program on it, and checks the files that
it writes against what is known from drawing it."""
import collections
import random

from harness import pipe, point, read_model, read_table, run, save_map

STREETS = 500
PIECES = 100  # Each street is drawn in this many lines of 20 m.
TRUNK_MM = 900

Tap = collections.namedtuple("Tap", "liters valve head_loss")
Model = collections.namedtuple("Model", "liters head_loss valve_above valves")


def head_loss(meters, diameter_mm, liters_per_day, roughness=140):
    return 10.67 * meters * (liters_per_day / 86.4e6 / roughness) ** 1.852 / (diameter_mm / 1000) ** 4.871


class Camp:
    """A trunk along y = 0, with streets that run north from it through a valve each."""

    def __init__(self):
        self.random = random.Random(1)
        self.features, self.taps, self.lengths = [], {}, {}
        demands = [[self.random.randrange(1, 900) if piece % 4 == 3 else 0 for piece in range(PIECES)]
                   for _ in range(STREETS)]
        self.point("tank", "tank", 0, 0, elevation_m=90, diameter_m=9, height_m=3)
        self.pipe("trunk", TRUNK_MM, (0, 0), (50 * STREETS, 0))
        flow, loss = sum(map(sum, demands)), 0
        for street, liters in enumerate(demands):
            loss += head_loss(50, TRUNK_MM, flow)
            flow -= sum(liters)
            self.street(f"s{street}", 50 * (street + 1), liters, loss)

        # This crosses every street with no fitting, so its tap has no source.
        self.pipe("disused", 50, (0, 110), (50 * STREETS + 25, 110))
        self.point("tap", "dry", 0, 110, liters_per_day=777)
        self.taps["dry"] = Tap(777, None, None)
        self.random.shuffle(self.features)

    def street(self, name, center, liters, loss):
        for piece in range(PIECES):
            x, y = center + (self.random.uniform(-0.3, 0.3) if piece else 0), 0.5 + 20 * piece
            diameter = self.random.choice([40, 50, 63])
            self.pipe(f"{name}-{piece}", diameter, *self.random.sample([(x, y), (x, y + 20)], 2))
            if piece == 0:
                self.point("valve", name, x, 0.8)
            loss += head_loss(15, diameter, sum(liters[piece:]))
            if liters[piece]:
                tap = f"{name}-{piece}"
                self.pipe(f"{tap}-spur", 25, (x + self.random.uniform(-0.8, 0.8), y + 15), (x + 6, y + 15))
                self.point("tap", tap, x + 6, y + 15, liters_per_day=liters[piece], elevation_m=10)
                self.taps[tap] = Tap(liters[piece], name, loss)
            loss += head_loss(5, diameter, sum(liters[piece + 1:]))

    def pipe(self, name, diameter_mm, start, end):
        self.lengths[name] = abs(end[0] - start[0]) + abs(end[1] - start[1])
        self.features.append(pipe(name, start, end, diameter_mm=diameter_mm))

    def point(self, kind, name, x, y, **properties):
        self.features.append(point(kind, name, (x, y), **properties))


def solve_model():
    """Reads the model, which should be a tree, and works out the head lost on the way to each node."""
    sections = read_model()
    liters = {row[0]: int(row[2].replace(".", "")) for row in sections["[JUNCTIONS]"]}
    links = collections.defaultdict(list)
    for row in sections["[PIPES]"] + sections["[VALVES]"]:
        links[row[1]].append((row[2], row))
        links[row[2]].append((row[1], row))

    walk = [(node, "tank", row) for node, row in links["tank"]]
    for node, _, feed in walk:
        walk.extend((other, node, row) for other, row in links[node] if row is not feed)
        assert len(walk) <= len(liters), "the model has a loop"

    flow = collections.Counter(liters)
    for node, parent, _ in reversed(walk):
        flow[parent] += flow[node]

    losses, valve_above = {"tank": 0}, {"tank": None}
    for node, parent, row in walk:
        is_valve = row[4] == "TCV"
        loss = 0 if is_valve else head_loss(float(row[3]), float(row[4]), flow[node], float(row[5]))
        losses[node] = losses[parent] + loss
        valve_above[node] = row[0] if is_valve else valve_above[parent]

    return Model(liters, losses, valve_above, {row[0] for row in sections["[VALVES]"]})


def run_and_check(camp, *options):
    """Checks the rules that always hold, and returns the model and the worst error in a tap's head."""
    run(*options)
    model = solve_model()
    assert sum(model.liters.values()) == sum(tap.liters for tap in camp.taps.values())
    assert model.valves == {f"s{street}" for street in range(STREETS)}
    assert [row["tap"] for row in read_table("unsupplied-taps")] == ["dry"]

    junctions = {row["tap"]: row["junction"] for row in read_table("tap-map")}
    drawn, worst_error = collections.Counter(), 0
    for name, tap in camp.taps.items():
        drawn[junctions[name]] += tap.liters
        assert model.valve_above.get(junctions[name]) == tap.valve, name
        if tap.head_loss:
            worst_error = max(worst_error, abs(model.head_loss[junctions[name]] / tap.head_loss - 1))
    assert all(drawn[junction] == liters for junction, liters in model.liters.items())

    traced = collections.Counter()
    for row in read_table("pipe-map"):
        traced[row["old_pipe"]] += float(row["to_m"]) - float(row["from_m"])
    assert all(abs(traced[name] - length) < 0.01 for name, length in camp.lengths.items())
    return model, worst_error


def main():
    camp = Camp()
    save_map(camp.features)

    _, worst_error = run_and_check(camp)
    assert worst_error < 1e-4, worst_error

    model, _ = run_and_check(camp, "--max-junctions", "3000")
    assert len(model.liters) == 3000

    # The disused line has a tap, so it has to stay.
    run_and_check(camp, "--drop-cut-off")

    run_and_check(camp, "--peak", "1")
    for row in read_table("tap-map"):
        if loss := camp.taps[row["tap"]].head_loss:
            # This leaves out the spur's loss, which is under a millimeter.
            assert abs(float(row["mapped_pressure_m"]) - (93 - 10 - loss * 10.667 / 10.67)) < 0.01, row


main()
