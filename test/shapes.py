"""Polygons and their labels, and geometry that works by counting grid points."""
import math
from collections import Counter, defaultdict, namedtuple
from fractions import Fraction
from itertools import permutations

Polygon = namedtuple("Polygon", "floor tile kind name corners")

# `layout` is "" for a placed tile that has its own polygons.
Origin = namedtuple("Origin", "at mirror turn layout")


class Label(namedtuple("Label", "tile name number")):
    """What a polygon is called across the building, as in 101/living:2."""

    @property
    def room(self):
        """The whole room or door, as in 101/living."""
        return f"{self.tile}/{self.name}"

    @property
    def in_tile(self):
        return self.name if self.number == 1 else f"{self.name}:{self.number}"

    def __str__(self):
        return f"{self.tile}/{self.in_tile}"


def labeled(polygons):
    """Returns a building, which is a dict of polygons by label, in the order of their tiles' files."""
    counts, building = Counter(), {}
    for each in sorted(polygons, key=lambda each: each.tile + ".tile"):
        counts[each.tile, each.name] += 1
        building[Label(each.tile, each.name, counts[each.tile, each.name])] = each
    return building


def edges_of(corners):
    return zip(corners, corners[1:] + corners[:1])


def points_on(segment):
    (x, y), (end_x, end_y) = segment
    steps = math.gcd(end_x - x, end_y - y)
    return {(x + (end_x - x) // steps * i, y + (end_y - y) // steps * i) for i in range(steps + 1)}


def boundary(corners):
    return set().union(*map(points_on, edges_of(corners)))


def width_of(segment):
    (x, y), (end_x, end_y) = segment
    return math.isqrt((end_x - x) ** 2 + (end_y - y) ** 2)


def links_between(shapes):
    """Takes (floor, label, grid points), and returns the shared stretch for each two labels that meet."""
    shapes_at, shared = defaultdict(list), defaultdict(list)
    for at, (floor, _, points) in enumerate(shapes):
        for point in points:
            shapes_at[floor, point].append(at)
    for (_, point), here in shapes_at.items():
        for pair in permutations(here, 2):
            shared[pair].append(point)

    found = [((shapes[a][1], shapes[b][1]), (min(points), max(points)))
             for (a, b), points in shared.items() if len(points) > 1]
    assert len(dict(found)) == len(found)
    return dict(found)


def have_common_area(corners, other):
    """Cuts off what lies outside each edge of the other polygon, and measures what's left."""
    for (ax, ay), (bx, by) in edges_of(other):
        kept = []
        for p, q in edges_of(corners):
            at_p, at_q = ((bx - ax) * (y - ay) - (by - ay) * (x - ax) for x, y in (p, q))
            if at_p >= 0:
                kept.append(p)
            if at_p * at_q < 0:
                kept.append(tuple(u + (v - u) * Fraction(at_p, at_p - at_q) for u, v in zip(p, q)))
        corners = kept
    return sum(px * qy - qx * py for (px, py), (qx, qy) in edges_of(corners)) > 0
