#!/usr/bin/env python3
# Plays a sales suite. It reads the built program's tiles by FORMAT.md alone, connects them by their
# portals, and holds the program's routes against that. The floors are random slanted triangles.
import math
import os
import random
import struct
import subprocess
import zlib
from itertools import combinations
from pathlib import Path


def run(*arguments):
    command = [os.environ["PROGRAM"], *map(str, arguments)]
    return subprocess.run(command, check=True, stdout=subprocess.PIPE, text=True).stdout


class Reader:
    def __init__(self, data):
        assert data[:4] == b"WALK" and zlib.crc32(data[:-4]) == struct.unpack("<I", data[-4:])[0]
        self.data, self.at = data, 4

    def bytes(self, size):
        self.at += size
        return self.data[self.at - size : self.at]

    def number(self): return struct.unpack("<I", self.bytes(4))[0]
    def signed(self): return struct.unpack("<i", self.bytes(4))[0]
    def name(self): return self.bytes(self.number()).decode()
    def point(self): return (self.signed(), self.signed())
    def segment(self): return (self.point(), self.point())
    def list(self, item): return [item() for _ in range(self.number())]


def points_on(segment):
    (x, y), (end_x, end_y) = segment
    steps = math.gcd(end_x - x, end_y - y)
    return {(x + (end_x - x) // steps * i, y + (end_y - y) // steps * i) for i in range(steps + 1)}


def load(folder):
    """Returns the width of every link, by the names of the polygons at its two ends."""
    widths, portals = {}, []
    for path in Path(folder).glob("*.tile"):
        tile = Reader(path.read_bytes())
        assert tile.number() == 1 and tile.name() == path.stem
        floor, names, links = tile.signed(), [], []
        for _ in range(tile.number()):
            assert tile.number() == 0
            names.append(f"{path.stem}/{tile.name()}")
            tile.list(tile.point)
            links.append(tile.list(lambda: (tile.number(), tile.segment(), tile.number())))
            portals += [(floor, names[-1], points_on(each)) for each in tile.list(tile.segment)]
        assert tile.at == len(tile.data) - 4
        for name, its_links in zip(names, links):
            for neighbor, _, width in its_links:
                widths[name, names[neighbor]] = width

    for (floor_a, a, points_a), (floor_b, b, points_b) in combinations(portals, 2):
        shared = points_a & points_b
        if floor_a == floor_b and len(shared) > 1:
            widths[a, b] = widths[b, a] = int(math.dist(min(shared), max(shared)))
    return widths


def draw_tile(rng, floor, column, row):
    """A sheared square of 3 by 3 cells, cut at random places and then into triangles."""
    xs, ys = ([12 * at + cut for cut in [0, *sorted(rng.sample(range(1, 12), 2)), 12]] for at in (column, row))
    lines = [f"floor {floor}", f"tile t{floor}{column}{row}"]
    for left, right in zip(xs, xs[1:]):
        for low, high in zip(ys, ys[1:]):
            cell = [(left, low), (right, low), (right, high), (left, high)]
            for corners in (cell[:3], [cell[0], cell[3], cell[2]]):
                if len(lines) == 2 or rng.random() < 0.9:
                    points = " ".join(f"{2 * x - y},{x + 3 * y}" for x, y in corners)
                    lines.append(f"room r{len(lines)} {points}")
    return "\n".join(lines) + "\n"


def check_routes(folder, start):
    widths = load(folder)
    assert all(widths[b, a] == width for (a, b), width in widths.items())
    assert f" {len(widths) // 2} links" in run("check", folder)
    for least in (0, 3, 5, 7, 10):
        reached = {start}
        while more := {b for (a, b), width in widths.items() if a in reached and width >= least} - reached:
            reached |= more

        routes = dict(line.split(": ") for line in run("reach", folder, start, "--width", least).splitlines()[:-1])
        assert routes.keys() == reached and routes.pop(start) == "start"
        for room, route in routes.items():
            words = route.split()
            assert words[0] == start and words[-1] == room
            for a, arrow, b in zip(words[::2], words[1::2], words[2::2]):
                assert arrow == f"-{widths[a, b]}->" and widths[a, b] >= least


def files_in(folder):
    return {path.name: (path.read_bytes(), path.stat().st_ino) for path in Path(folder).iterdir()}


for seed in range(10):
    rng, folder = random.Random(seed), f"building{seed}"
    tiles = [draw_tile(rng, floor, column, row) for floor in (1, 2) for column in range(3) for row in range(3)]
    Path("drawing.txt").write_text("".join(tiles))
    run("bake", folder, "drawing.txt")
    check_routes(folder, "t111/r2")

    before = files_in(folder)
    Path("layout.txt").write_text(draw_tile(rng, 1, 1, 1))
    run("replace", folder, "t111", "layout.txt", "--allow-disconnect")
    after = files_in(folder)
    assert before.pop("t111.tile")[0] != after.pop("t111.tile")[0] and before == after
    check_routes(folder, "t111/r2")
