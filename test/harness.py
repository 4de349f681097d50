"""What the scripts share: drawing a map in meters, running the built program on it, and reading the
files that it writes. They all work in the current folder."""
import collections
import csv
import json
import os
import subprocess
import time

FORMULA = os.path.join(os.path.dirname(__file__), "../formulas/hazen-williams.json")


def pipe(name, *vertices, diameter_mm=50):
    return feature("LineString", vertices, id=name, diameter_mm=diameter_mm, roughness=140)


def point(kind, name, position, **properties):
    return feature("Point", position, id=name, kind=kind, **properties)


def feature(shape, coordinates, **properties):
    return {"geometry": {"type": shape, "coordinates": coordinates}, "properties": properties}


def save_map(features):
    with open("camp.json", "w") as file:
        json.dump({"features": features}, file)


def run(*options, exit_code=0, timeout=None):
    """Runs the program on the map that was saved last, and checks its exit code."""
    command = [os.environ["PROGRAM"], "camp.json", "--meters", "--formula", FORMULA, "-o", "out"]
    started = time.time()
    done = subprocess.run(command + list(map(str, options)), capture_output=True, text=True, timeout=timeout)
    print(f"{options} took {time.time() - started:.1f} s\n{done.stdout}{done.stderr}")
    assert done.returncode == exit_code, done.returncode
    return done


def read_table(name):
    with open(f"out/{name}.csv") as file:
        return list(csv.DictReader(file))


def read_model():
    """The cells of each row of model.inp, by the heading of its section."""
    sections = collections.defaultdict(list)
    with open("out/model.inp") as file:
        for line in file:
            if line.startswith("["):
                rows = sections[line.strip()]
            elif cells := line.split(";")[0].split():
                rows.append(cells)
    return sections
