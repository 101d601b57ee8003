"""The rules in README.md, worked out slowly from the drawn polygons."""
from collections import Counter, defaultdict, namedtuple

from shapes import boundary, edges_of, have_common_area, labeled, links_between, points_on, width_of


def drawn_links(building):
    return links_between([(each.floor, label, boundary(each.corners)) for label, each in building.items()])


def walk_from(starts, steps):
    """Returns the fewest steps to each label that can be reached."""
    distances, distance = dict.fromkeys(starts, 0), 0
    while more := {b for a, b in steps if a in distances and b not in distances}:
        distance += 1
        distances |= dict.fromkeys(more, distance)
    return distances


def whole_openings(building, links):
    """Extends each link's stretch both ways, a grid point at a time, as far as it's shared and meets no wall."""
    owners = Counter()
    for each in building.values():
        for edge in edges_of(each.corners):
            points = sorted(points_on(edge))
            owners.update((each.floor, frozenset(step)) for step in zip(points, points[1:]))
    by_a_wall = {(floor, point) for (floor, step), count in owners.items() if count == 1 for point in step}

    def far_end(floor, before, point):
        while True:
            after = (2 * point[0] - before[0], 2 * point[1] - before[1])
            if owners[floor, frozenset([point, after])] < 2 or (floor, point) in by_a_wall:
                return point
            before, point = point, after

    openings = {}
    for (a, b), stretch in links.items():
        floor, points = building[a].floor, sorted(points_on(stretch))
        openings[a, b] = far_end(floor, points[1], points[0]), far_end(floor, points[-2], points[-1])
    return openings


class Plan:
    """A building's links and openings. A wall is a gap, so they're found without the closed doors."""

    def __init__(self, building, closed=()):
        self.building, self.closed = building, list(closed)
        redrawn = {label: each for label, each in building.items() if label.room not in closed}
        self.links = drawn_links(redrawn)
        self.openings = whole_openings(redrawn, self.links)


class Walk:
    """Where one can get to from the start, through openings that are at least `least` wide."""

    def __init__(self, plan, start, least):
        self.plan, self.start, self.least = plan, start, least
        self.widths = {pair: width_of(each) for pair, each in plan.openings.items() if width_of(each) >= least}
        self.distances = walk_from([start], self.widths)
        self.rooms = defaultdict(list)
        for label, polygon in plan.building.items():
            if polygon.kind == "room" and polygon.floor == plan.building[start].floor:
                self.rooms[label.room].append(label)
        self.reached = [room for room, labels in self.rooms.items() if self.distances.keys() & labels]


def parts_of(polygons, tile):
    """The labels that can be walked to from each other inside the tile, by the first of them."""
    building = labeled(each for each in polygons if each.tile == tile)
    links, parts = drawn_links(building), {}
    for label in building:
        if not any(label in part for part in parts.values()):
            parts[label] = set(walk_from([label], links))
    return parts


class Surroundings:
    """What one tile meets. A neighbor is a part of another tile, and goes by its first label."""

    def __init__(self, polygons, tile):
        self.building = labeled(polygons)
        links = drawn_links(self.building)
        self.connections = {(a, b): links[a, b] for a in self.building if a.tile == tile
                            for b in self.building if b.tile != tile and (a, b) in links}
        self.polygons_met = {b for _, b in self.connections}
        self.tiles_met = list(dict.fromkeys(b.tile for _, b in self.connections))
        self.neighbors = {first: part for other in self.tiles_met
                          for first, part in parts_of(polygons, other).items() if part & self.polygons_met}

        # The neighbors of each of the tile's own parts.
        self.parts = {first: self.neighbors_of(part) for first, part in parts_of(polygons, tile).items()}

    def neighbors_of(self, part):
        met = {b for a, b in self.connections if a in part}
        return {first for first, neighbor in self.neighbors.items() if neighbor & met}

    def tiles_linked(self, inside_kind, outside_kind):
        return {b.tile for a, b in self.connections
                if self.building[a].kind == inside_kind and self.building[b].kind == outside_kind}


class Loss(namedtuple("Loss", "tile part")):
    """`part` is None if the whole tile is lost."""

    def __str__(self):
        return f"{self.tile}/{self.part}" if self.part else self.tile


def overlapped_tiles(polygons, layout):
    others = [each for each in polygons if each.floor == layout[0].floor and each.tile != layout[0].tile]
    return sorted({each.tile for each in others if any(have_common_area(each.corners, new.corners) for new in layout)})


class Swap:
    """What comes of putting in a layout that overlaps no other tile."""

    def __init__(self, polygons, layout):
        tile = layout[0].tile
        self.polygons = [each for each in polygons if each.tile != tile] + layout
        old = self.old = Surroundings(polygons, tile)
        new = self.new = Surroundings(self.polygons, tile)

        # A tile that's lost altogether is named once. Otherwise each lost part is.
        gone = [each for each in old.neighbors if each not in new.neighbors]
        losses = [Loss(each.tile, each.name if each.tile in new.tiles_met else None) for each in gone]
        self.lost = list(dict.fromkeys(losses))

        self.has_more_parts = len(new.parts) > len(old.parts)

        # A new part has to meet all the neighbors of some one present part.
        self.matches = {part: [present for present, needed in old.parts.items() if needed <= met]
                        for part, met in new.parts.items()}
        self.cut_off = [part for part in new.parts if not self.matches[part]]

        self.opened = sorted(new.tiles_linked("room", "room") - set(old.tiles_met))
