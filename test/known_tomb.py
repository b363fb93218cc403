#!/usr/bin/env python3
"""Invents a large tomb, writes it down in mixed conventions, and checks that it comes back.

The geometry here starts from the true positions, and follows only what README.md says.
"""
import csv
import itertools
import math
import os
import random
import subprocess
import sys

SCANS = int(sys.argv[1]) if len(sys.argv) > 1 else 20_000
CHAMBERS = 200
EAST, NORTH = 460_000, 2_847_000  # The site is on a UTM grid.
UNITS = {"m": 1, "cm": 0.01, "mm": 0.001, "ft": 0.3048, "in": 0.0254}
DIRECTIONS = dict(R=(1, 0, 0), L=(-1, 0, 0), F=(0, 1, 0), B=(0, -1, 0), U=(0, 0, 1), D=(0, 0, -1))
AXES = ["".join(order) for three in itertools.product("RL", "FB", "UD")
        for order in itertools.permutations(three)]
rng = random.Random(1)


def dot(a, b):
    return sum(x * y for x, y in zip(a, b))


def minus(a, b):
    return [x - y for x, y in zip(a, b)]


def mix(weights, vectors):
    return [dot(weights, parts) for parts in zip(*vectors)]


def turned(body, heading, pitch, roll):
    """Returns the right, forward and up of a body after it has turned by these angles."""
    def swing(a, b, degrees):  # Swings a toward b.
        cos, sin = math.cos(math.radians(degrees)), math.sin(math.radians(degrees))
        return mix((cos, sin), (a, b)), mix((-sin, cos), (a, b))

    right, forward, up = body
    forward, right = swing(forward, right, heading)
    forward, up = swing(forward, up, pitch)
    up, right = swing(up, right, roll)
    return right, forward, up


class Frame:
    def __init__(self, name, origin, body, unit="m", letters="RFU"):
        self.name, self.origin, self.body = name, origin, body
        self.unit, self.letters = unit, letters
        self.axes = [mix(DIRECTIONS[letter], body) for letter in letters]

    def coordinates(self, point):
        return [dot(minus(point, self.origin), axis) / UNITS[self.unit] for axis in self.axes]


def point_in(chamber):
    return [EAST + 10 * chamber + rng.uniform(1, 9), NORTH + rng.uniform(1, 9), rng.uniform(1, 3)]


def link(name, scan, reference, error, angles=None, shift=0):
    rotation = angles or [dot(row, column) for row in reference.axes for column in scan.axes]
    position = reference.coordinates(minus(scan.origin, (shift, 0, 0)))
    return [name, scan.name, reference.name, *position, " ".join(map(str, rotation)), error]


def write(name, columns, rows):
    with open(f"survey/{name}.csv", "w", newline="") as file:
        csv.writer(file).writerows([columns.split(","), *rng.sample(rows, len(rows))])


def read(name):
    with open(f"archive/{name}.csv", newline="") as file:
        return list(csv.DictReader(file))


def position_of(row):
    return [float(row[column]) for column in ("east", "north", "up")]


# The scans form one long chain, which is cut before its last tenth.
marker = Frame("M", (EAST, NORTH, 0), turned([DIRECTIONS[each] for each in "RFU"], 37, 0, 0))
anchored = SCANS * 9 // 10
frames, links, statuses, notes, truth = [marker], [], {}, [], {}
for n in range(SCANS):
    chamber, previous = n * CHAMBERS // SCANS, frames[-1]
    angles = [rng.uniform(-180, 180) for _ in range(3)]
    scan = Frame(f"S{n}", point_in(chamber), turned(previous.body, *angles),
                 rng.choice(list(UNITS)), rng.choice(AXES))
    if n != anchored:
        links.append(rng.choice([link(f"L{n}", scan, previous, 1, angles),
                                 link(f"L{n}", scan, previous, 1),
                                 link(f"L{n}", previous, scan, 1)]))
        statuses[f"L{n}"] = "used" if n < anchored else "unanchored"
    if 5 <= n < anchored:
        shift = rng.choice([0, 0, 0.03])
        links.append(link(f"X{n}", scan, frames[-rng.randint(1, 5)], 9, shift=shift))
        statuses[f"X{n}"] = "disagrees" if shift else "agrees"
    for k in range(5):
        point = point_in(chamber)
        notes.append([f"N{n}.{k}", scan.name, *scan.coordinates(point)])
        if n < anchored:
            truth[f"N{n}.{k}"] = (f"C{chamber}", point)
    frames.append(scan)

os.mkdir("survey")
write("scans", "scan,unit,axes", [[scan.name, scan.unit, scan.letters] for scan in frames[1:]])
write("markers", "marker,east,north,up,heading", [["M", *marker.origin, 37]])
write("links", "link,scan,reference,x,y,z,rotation,error_mm", links)
write("annotations", "annotation,scan,x,y,z", notes)
corners = [(0, 0), (10, 0), (10, 10), (0, 10)]
write("chambers", "chamber,floor,ceiling,outline",
      [[f"C{c}", 0, 4, "; ".join(f"{EAST + 10 * c + x} {NORTH + y}" for x, y in corners)]
       for c in range(CHAMBERS)])
run = subprocess.run([os.environ["PROGRAM"], "survey", "archive"], stdout=subprocess.DEVNULL)
assert run.returncode == 1

filed, unplaced, checked = read("annotations"), read("unplaced"), read("links")
transforms = {row["scan"]: row for row in read("scans")}
assert sorted(row["annotation"] for row in filed + unplaced) == sorted(note[0] for note in notes)
assert {row["annotation"] for row in filed} == set(truth)
assert all(row["reason"] == "unanchored scan" and row["east"] == "" for row in unplaced)
assert set(transforms) == {f"S{n}" for n in range(anchored)}
assert {row["scan"] for row in read("unanchored")} == {f"S{n}" for n in range(anchored, SCANS)}
assert len(checked) == len(links) and {row["link"]: row["status"] for row in checked} == statuses

# A mirrored or stretched scan couldn't put five random points where they truly are.
last_in_scan = {}
for row in filed:
    chamber, point = truth[row["annotation"]]
    position = position_of(row)
    assert row["chamber"] == chamber, row
    assert all(abs(part) <= 0.000051 for part in minus(position, point)), row

    transform = transforms[row["scan"]]
    metres = [float(row[axis]) * float(transform["metres_per_unit"]) for axis in "xyz"]
    offset = [dot([float(transform[f"r{i}{j}"]) for j in "123"], metres) for i in "123"]
    assert math.dist(offset, minus(point, position_of(transform))) <= 0.000002, row

    other_position, other_metres = last_in_scan.get(row["scan"], (position, metres))
    assert abs(math.dist(position, other_position) - math.dist(metres, other_metres)) <= 0.0002, row
    last_in_scan[row["scan"]] = (position, metres)

# A second tomb is vetted. Each of its 5,000 scans is linked to the three before it, or else to a
# marker, and one link in 151 has a slip of 90 mm.
os.makedirs("vetted/survey")
os.chdir("vetted")
markers = [Frame(f"M{c}", point_in(c), turned([DIRECTIONS[each] for each in "RFU"], c, 0, 0))
           for c in range(CHAMBERS)]
frames, links, slipped = markers[:3], [], set()
for n in range(5_000):
    chamber = n * CHAMBERS // 5_000
    scan = Frame(f"S{n}", point_in(chamber), turned(frames[-1].body, *rng.sample(range(360), 3)),
                 rng.choice(list(UNITS)), rng.choice(AXES))
    for other in [frames[-1], frames[-2], markers[chamber] if n % 10 == 0 else frames[-3]]:
        name, shift = f"L{len(links)}", 0.09 if len(links) % 151 == 100 else 0
        links.append(link(name, *rng.sample([scan, other], 2), rng.randint(1, 4), shift=shift))
        if shift:
            slipped.add(name)
    frames.append(scan)

write("scans", "scan,unit,axes", [[scan.name, scan.unit, scan.letters] for scan in frames[3:]])
write("markers", "marker,east,north,up,heading",
      [[each.name, *each.origin, heading] for heading, each in enumerate(markers)])
write("links", "link,scan,reference,x,y,z,rotation,error_mm", links)
write("annotations", "annotation,scan,x,y,z", [])
write("chambers", "chamber,floor,ceiling,outline", [])
run = subprocess.run([os.environ["PROGRAM"], "survey", "archive", "--vet"],
                     stdout=subprocess.DEVNULL, timeout=30)
assert run.returncode == 1

checked, transforms = read("links"), {row["scan"]: row for row in read("scans")}
assert sorted(row["link"] for row in checked) == sorted(row[0] for row in links)
for row in checked:
    if row["link"] in slipped:
        assert row["status"] == "discarded" and row["shift_mm"] == "90.0", row
    else:
        assert row["status"] in ("used", "agrees"), row
for scan in frames[3:]:
    assert math.dist(position_of(transforms[scan.name]), scan.origin) <= 0.000002, scan.name
