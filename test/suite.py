#!/usr/bin/env python3
# Plays a sales suite. It reads the built program's tiles by FORMAT.md alone, and connects them by
# their portals. Those links, and all that the commands print, are held against links that are found
# from the drawing by counting grid points. The floors are random slanted rooms and doors.
import math
import os
import random
import shutil
import struct
import subprocess
import zlib
from collections import Counter, defaultdict, namedtuple
from fractions import Fraction
from itertools import combinations, permutations
from pathlib import Path

# `room` is TILE/NAME. A building is a dict of these, by labels such as TILE/NAME:2.
Polygon = namedtuple("Polygon", "floor tile kind room corners")

# `layout` is "" for a placed tile that has its own polygons.
Origin = namedtuple("Origin", "at mirror turn layout")

# How often each case that's easy to get wrong came up.
seen = Counter()


def run(*arguments, exit_code=0, error=""):
    done = subprocess.run([os.environ["PROGRAM"], *map(str, arguments)], capture_output=True, text=True)
    assert done.returncode == exit_code and error in done.stderr, done
    return done.stdout.splitlines()


class Reader:
    def __init__(self, data):
        assert data[:4] == b"WALK" and zlib.crc32(data[:-4]) == struct.unpack("<I", data[-4:])[0]
        self.data, self.at = data, 4

    def bytes(self, size):
        self.at += size
        return self.data[self.at - size : self.at]

    def number(self): return struct.unpack("<I", self.bytes(4))[0]
    def signed(self): return struct.unpack("<i", self.bytes(4))[0]
    def name(self): return self.bytes(self.number()).decode()
    def point(self): return (self.signed(), self.signed())
    def segment(self): return (self.point(), self.point())
    def list(self, item): return [item() for _ in range(self.number())]


def points_on(segment):
    (x, y), (end_x, end_y) = segment
    steps = math.gcd(end_x - x, end_y - y)
    return {(x + (end_x - x) // steps * i, y + (end_y - y) // steps * i) for i in range(steps + 1)}


def boundary(corners):
    return set().union(*map(points_on, zip(corners, corners[1:] + corners[:1])))


def width_of(opening):
    (x, y), (end_x, end_y) = opening
    return math.isqrt((end_x - x) ** 2 + (end_y - y) ** 2)


def labeled(polygons):
    counts, building = Counter(), {}
    for polygon in sorted(polygons, key=lambda each: each.tile + ".tile"):
        counts[polygon.room] += 1
        building[polygon.room + (f":{counts[polygon.room]}" if counts[polygon.room] > 1 else "")] = polygon
    return building


def openings_between(shapes):
    """Takes (floor, label, grid points), and returns the opening for each two labels that meet."""
    shapes_at, shared = defaultdict(list), defaultdict(list)
    for at, (floor, _, points) in enumerate(shapes):
        for point in points:
            shapes_at[floor, point].append(at)
    for (_, point), here in shapes_at.items():
        for pair in permutations(here, 2):
            shared[pair].append(point)

    found = [((shapes[a][1], shapes[b][1]), (min(points), max(points))) for (a, b), points in shared.items() if len(points) > 1]
    assert len(dict(found)) == len(found)
    return dict(found)


def drawn_openings(building):
    return openings_between([(each.floor, label, boundary(each.corners)) for label, each in building.items()])


def whole_openings(building, openings):
    """Stretches each opening both ways, a grid point at a time, as far as it's shared and meets no wall."""
    owners = Counter()
    for each in building.values():
        for edge in zip(each.corners, each.corners[1:] + each.corners[:1]):
            points = sorted(points_on(edge))
            owners.update((each.floor, frozenset(step)) for step in zip(points, points[1:]))
    by_a_wall = {(floor, point) for (floor, step), count in owners.items() if count == 1 for point in step}

    def far_end(floor, before, point):
        while True:
            after = (2 * point[0] - before[0], 2 * point[1] - before[1])
            if owners[floor, frozenset([point, after])] < 2:
                return point
            if (floor, point) in by_a_wall:
                seen["a wall that parts two openings on one line"] += 1
                return point
            before, point = point, after

    wholes = {}
    for (a, b), opening in openings.items():
        floor, points = building[a].floor, sorted(points_on(opening))
        wholes[a, b] = far_end(floor, points[1], points[0]), far_end(floor, points[-2], points[-1])
    return wholes


def load(folder):
    """Returns the building that's in the files, its openings, and the origins of its placed tiles."""
    building, links, portals, origins = {}, [], [], {}
    for path in Path(folder).glob("*.tile"):
        tile = Reader(path.read_bytes())
        version = tile.number()
        assert version in (1, 2) and tile.name() == path.stem
        floor, polygons, records = tile.signed(), [], []
        if version == 2:
            origins[path.stem] = Origin(tile.point(), tile.number(), tile.number(), tile.name())
        for _ in range(tile.number()):
            kind, name = ["room", "door"][tile.number()], tile.name()
            polygons.append(Polygon(floor, path.stem, kind, f"{path.stem}/{name}", tile.list(tile.point)))
            records.append((tile.list(lambda: (tile.number(), tile.segment(), tile.number())), tile.list(tile.segment)))
        assert tile.at == len(tile.data) - 4

        building |= labeled(polygons)
        labels = list(labeled(polygons))
        for label, (its_links, its_portals) in zip(labels, records):
            assert its_links == sorted(its_links)
            assert all(width == width_of(opening) for _, opening, width in its_links)
            links += [((label, labels[neighbor]), opening) for neighbor, opening, _ in its_links]
            portals += [(floor, label, points_on(each)) for each in its_portals]

    links += openings_between(portals).items()
    assert len(dict(links)) == len(links)
    return building, dict(links), origins


def draw_tile(rng, floor, column, row, density=0.9):
    """A sheared square of 3 by 3 cells, cut at random places and then mostly into triangles."""
    xs, ys = ([12 * at + cut for cut in [0, *sorted(rng.sample(range(1, 12), 2)), 12]] for at in (column, row))
    shapes = []
    for left, right in zip(xs, xs[1:]):
        for low, high in zip(ys, ys[1:]):
            cell = [(2 * x - y, x + 3 * y) for x, y in [(left, low), (right, low), (right, high), (left, high)]]
            for corners in [cell] if rng.random() < 0.2 else [cell[:3], [cell[0], *cell[2:]]]:
                if not shapes or rng.random() < density:
                    first = corners.index(min(corners))
                    shapes.append(corners[first:] + corners[:first])
    return name_shapes(rng, floor, f"t{floor}{column}{row}", shapes)


def name_shapes(rng, floor, tile, shapes):
    """A shape may join a room or a door that it meets. Every tile uses the same names."""
    polygons = []
    rng.shuffle(shapes)
    for corners in shapes:
        beside = [each for each in polygons if len(boundary(each.corners) & boundary(corners)) > 1]
        if beside and rng.random() < 0.5:
            polygons.append(rng.choice(beside)._replace(corners=corners))
        else:
            kind = "door" if rng.random() < 0.3 else "room"
            polygons.append(Polygon(floor, tile, kind, f"{tile}/n{len(polygons)}", corners))
    rng.shuffle(polygons)
    return polygons


def write_drawing(rng, path, polygons):
    """Each polygon starts at any corner, goes either way, and may have every grid point of a side."""
    lines, tile = [], None
    for polygon in polygons:
        if polygon.tile != tile:
            tile = polygon.tile
            lines += [f"floor {polygon.floor}", f"tile {tile}"]
        points = polygon.corners
        if rng.random() < 0.3:
            points = sorted(points_on(points[:2])) + points[2:]
        first = rng.randrange(len(points))
        points = (points[first:] + points[:first])[:: rng.choice([1, -1])]
        lines.append(" ".join([polygon.kind, polygon.room.split("/")[1], *(f"{x},{y}" for x, y in points)]))
    Path(path).write_text("\n".join(lines))


def words_for(origin):
    if not origin:
        return ""
    (x, y), mirror, turn, layout = origin
    return f" at {x},{y}" + " mirror" * mirror + f" turn {turn}" * bool(turn) + f" use {layout}" * bool(layout)


def unplaced_lines(polygons, origin):
    """The lines that come to these polygons once they're placed. It undoes each step, last first."""
    def unplaced(x, y):
        x, y = x - origin.at[0], y - origin.at[1]
        for _ in range(origin.turn // 90):
            x, y = y, -x
        return f"{-x if origin.mirror else x},{y}"

    return [" ".join([each.kind, each.room.split("/")[1], *(unplaced(*point) for point in each.corners)]) for each in polygons]


def write_placed(path, polygons, origins):
    tiles, layouts = [], []
    for tile, origin in origins.items():
        own = [each for each in polygons if each.tile == tile]
        tiles += [f"floor {own[0].floor}", f"tile {tile}{words_for(origin)}"]
        if origin.layout:
            layouts += [f"layout {origin.layout}", *unplaced_lines(own, origin)]
        else:
            tiles += unplaced_lines(own, origin)
    Path(path).write_text("\n".join(tiles + layouts))


def check_show(folder, building, openings, tile, origin):
    lines = []
    for label, polygon in building.items():
        if polygon.tile == tile:
            lines = lines or [f"tile {tile} on floor {polygon.floor}{words_for(origin)}"]
            lines.append(" ".join([polygon.kind, label.split("/")[1], *(f"{x},{y}" for x, y in polygon.corners)]))
            for other in building:
                if opening := openings.get((label, other)):
                    ends = " to ".join(f"{x},{y}" for x, y in opening)
                    lines.append(f"  {width_of(opening)} wide to {other}, from {ends}")
    assert run("show", folder, tile) == lines


def check_reach(folder, building, openings, wholes, start, least, closed=()):
    """Returns the rooms that were listed. The openings are those that the closed doors leave."""
    widths = {pair: width_of(whole) for pair, whole in wholes.items() if width_of(whole) >= least}
    distances, distance = {start: 0}, 0
    while more := {b for a, b in widths if a in distances and b not in distances}:
        distance += 1
        distances |= dict.fromkeys(more, distance)

    rooms = defaultdict(list)
    for label, polygon in building.items():
        if polygon.kind == "room" and polygon.floor == building[start].floor:
            rooms[polygon.room].append(label)
    reached = [room for room, labels in rooms.items() if distances.keys() & labels]

    *lines, summary = run("reach", folder, start, "--width", least, *(word for door in closed for word in ("--closed", door)))
    assert summary == f"{len(reached)} of {len(rooms)} rooms on this floor reachable at width {least}"
    routes = [line.split(": ") for line in lines]
    assert [room for room, _ in routes] == reached
    for room, route in routes:
        words = [start] if route == "start" else route.split()
        assert words[0] == start and words[-1] in rooms[room]
        assert len(words) // 2 == min(distances[label] for label in rooms[room] if label in distances)
        for a, arrow, b in zip(words[::2], words[1::2], words[2::2]):
            assert arrow == f"-{widths[a, b]}->"
            seen["a route through a door"] += building[b].kind == "door"
            seen["a route across a seam in a room"] += building[a].room == building[b].room
            seen["an opening of just the width"] += widths[a, b] == least
            if width_of(openings[a, b]) < least:
                parts = {openings[pair] for pair in wholes if wholes[pair] == wholes[a, b]}
                seen["a step that only the whole opening allows"] += 1
                seen["such a step between tiles"] += building[a].tile != building[b].tile
                seen["an opening of three parts or more"] += len(parts) >= 3
                seen["parts whose own widths add up to less"] += sum(map(width_of, parts)) < widths[a, b]
        seen["a room that's entered by a later polygon"] += words[-1] != room
        seen["a room that's only partly reached"] += any(label not in distances for label in rooms[room])
    seen["a start in a door"] += building[start].kind == "door"
    seen["a start in a later polygon"] += ":" in start
    seen["a room that isn't reached"] += len(rooms) - len(reached)
    return set(reached)


def check_closing(rng, folder, building, start):
    """Closes more and more doors. A wall is a gap, so the model redraws the floor without them."""
    doors = [each.room for each in building.values() if each.kind == "door" and each.room != building[start].room]
    closed, listed, before = [], {}, {}
    for count in (0, 1, 2, 4, 8, 30):
        closed += rng.choices(doors, k=count)
        redrawn = {label: each for label, each in building.items() if each.room not in closed}
        openings = drawn_openings(redrawn)
        wholes = whole_openings(redrawn, openings)
        for least in (0, 5, 10, 15, 22, 37):
            rooms = check_reach(folder, building, openings, wholes, start, least, closed)
            assert rooms <= listed.get(least, rooms)
            seen["a room that closing a door cuts off"] += rooms < listed.get(least, rooms)
            listed[least] = rooms
        seen["an opening that a closed door narrows"] += any(before.get(pair, whole) != whole for pair, whole in wholes.items())
        seen["a closed door of several polygons"] += any(f"{door}:2" in building for door in closed)
        seen["a door that's named twice"] += len(set(closed)) < len(closed)
        before = wholes


def walk_from(starts, steps):
    reached = set(starts)
    while more := {b for a, b in steps if a in reached} - reached:
        reached |= more
    return reached


def parts_of(polygons, tile):
    """The labels that can be walked to from each other inside the tile, by their first polygon's name."""
    building = labeled(each for each in polygons if each.tile == tile)
    openings, parts = drawn_openings(building), {}
    for label, polygon in building.items():
        if not any(label in part for part in parts.values()):
            parts[polygon.room.split("/")[1]] = walk_from([label], openings)
    return parts


def parts_notes(polygons, tiles):
    parts = {tile: parts_of(polygons, tile) for tile in tiles}
    return [f"note: {tile} is in {len(names)} separate parts: {', '.join(names)}" for tile, names in parts.items() if len(names) > 1]


def check_notes(lines, polygons, tiles):
    pairs = [(a.split("/")[0], b.split("/")[0]) for a, b in drawn_openings(labeled(polygons))]
    connected = {a for a, b in pairs if a != b}
    alone = [f"note: {tile} isn't connected to any other tile" for tile in tiles if tile not in connected]
    assert lines == alone + parts_notes(polygons, tiles)


def check_building(rng, folder, polygons, origins={}):
    building = labeled(polygons)
    openings = drawn_openings(building)
    assert load(folder) == (building, openings, origins)
    summary, *notes = run("check", folder)
    assert summary == f"checked 18 tiles, {len(building)} polygons and {len(openings) // 2} links"
    check_notes(notes, polygons, sorted({each.tile for each in polygons}))
    check_show(folder, building, openings, "t111", origins.get("t111"))
    wholes = whole_openings(building, openings)
    for least in (0, 3, 5, 7, 10, 15, 22, 37):
        for start in rng.choice([label for label in building if label.startswith("t111/")]), rng.choice(list(building)):
            check_reach(folder, building, openings, wholes, start, least)


def files_in(folder):
    return {path.name: (path.read_bytes(), path.stat().st_ino) for path in Path(folder).iterdir()}


def bytes_in(folder):
    return {name: data for name, (data, _) in files_in(folder).items()}


def connections(polygons, tile):
    building = labeled(polygons)
    openings = drawn_openings(building)
    inside = [label for label in building if building[label].tile == tile]
    return [(a, b, openings[a, b]) for a in inside for b in building if b not in inside and (a, b) in openings]


def lost_neighbors(polygons, replaced, tile):
    """Their names, with the tiles in the order that the present one meets them."""
    old, new = ([b for _, b, _ in connections(each, tile)] for each in (polygons, replaced))
    names = []
    for other in dict.fromkeys(b.split("/")[0] for b in old):
        parts = parts_of(polygons, other)
        if any(part & set(new) for part in parts.values()):
            lost = [f"{other}/{name}" for name, part in parts.items() if part & set(old) and not part & set(new)]
            seen["several lost parts of a tile that's still met"] += len(lost) > 1
            seen["a lost part that was met by a later polygon"] += any(name not in old for name in lost)
            seen["a part that's now met by other polygons"] += any(
                part & set(old) and part & set(new) and not part & set(old) & set(new) for part in parts.values())
            names += lost
        else:
            names.append(other)
    return names


def cut_off_parts(polygons, replaced, tile):
    """The new parts that don't meet all the neighbors of any one present part."""
    def neighbors_by_part(floor):
        pairs = [(a, b) for a, b, _ in connections(floor, tile)]
        others = [frozenset(part) for other in {b.split("/")[0] for _, b in pairs} for part in parts_of(floor, other).values()]
        return {name: {other for other in others if any(a in part and b in other for a, b in pairs)}
                for name, part in parts_of(floor, tile).items()}

    old, new = neighbors_by_part(polygons), neighbors_by_part(replaced)
    matches = {name: [each for each in old if old[each] <= met] for name, met in new.items()}
    seen["a present part that meets nothing"] += set() in old.values()
    seen["two parts whose only match is the same"] += any(len(a) == 1 and a == b for a, b in combinations(matches.values(), 2))
    seen["a part that meets more than its match"] += any(matches[name] and met not in old.values() for name, met in new.items())
    seen["a part that's cut off, though it meets something"] += any(met and not matches[name] for name, met in new.items())
    return [name for name in new if not matches[name]]


def opened_tiles(polygons, replaced, tile):
    """The tiles that weren't met at all, and now have a room that's linked to one of this tile's."""
    building, met = labeled(replaced), {b.split("/")[0] for _, b, _ in connections(polygons, tile)}
    links = {(building[b].tile, building[a].kind, building[b].kind) for a, b, _ in connections(replaced, tile)}
    opened = {other for other, *kinds in links if kinds == ["room", "room"]} - met
    for kinds in ["room", "door"], ["door", "room"]:
        seen[f"a new tile that's met by a {kinds[0]}, at a {kinds[1]}"] += any(
            these == kinds and other not in met | opened for other, *these in links)
    return sorted(opened)


def check_replace(rng, folder, polygons, layout):
    """Returns the polygons with the layout in the place of the old one."""
    tile, before = layout[0].tile, files_in(folder)
    replaced = [each for each in polygons if each.tile != tile] + layout
    new, lost = connections(replaced, tile), lost_neighbors(polygons, replaced, tile)
    seen["a layout that loses a neighbor" if lost else "a layout that keeps its neighbors"] += 1
    had, has = parts_of(polygons, tile), parts_of(layout, tile)
    is_cut = len(has) > len(had)
    seen["a layout in more parts, which keeps its neighbors"] += is_cut and not lost
    seen["a layout in more parts, which loses a neighbor"] += is_cut and bool(lost)
    seen["a layout in as many parts as before"] += 1 < len(has) == len(had) and not lost
    seen["a layout in fewer parts, but still several"] += 1 < len(has) < len(had) and not lost

    write_drawing(rng, "layout.txt", layout)
    cut_off = cut_off_parts(polygons, replaced, tile)
    disconnects = (lost and f"doesn't meet {' or '.join(lost)}"
                   or is_cut and f"is in {len(has)} separate parts: {', '.join(has)}"
                   or cut_off and f"cuts off {', '.join(cut_off)}")
    opened = opened_tiles(polygons, replaced, tile)
    seen["a layout that both disconnects and joins"] += bool(disconnects and opened)

    # Each flag excuses only its own refusal, and the first that's left is given.
    refusals = {"--allow-disconnect": disconnects, "--allow-join": opened and f"opens into {', '.join(opened)}"}
    needed = [flag for flag, words in refusals.items() if words]
    for flags in [], ["--allow-disconnect"], ["--allow-join"]:
        if lacking := [flag for flag in needed if flag not in flags]:
            error = f"the new {tile} {refusals[lacking[0]]} ({lacking[0]} accepts that)"
            assert run("replace", folder, tile, "layout.txt", *flags, exit_code=1, error=error) == [] and files_in(folder) == before
    lines = run("replace", folder, tile, "layout.txt", *needed)
    meetings = [f"replaced {tile}"] + [f"  {a} meets {b}, {width_of(opening)} wide" for a, b, opening in new]
    assert lines == meetings + [f"  no longer meets {each}" for each in lost] + parts_notes(layout, [tile])

    after = files_in(folder)
    assert before.pop(f"{tile}.tile")[0] != after.pop(f"{tile}.tile")[0] and before == after
    return replaced


def have_common_area(corners, other):
    """Cuts off what lies outside each edge of the other polygon, and measures what's left."""
    for (ax, ay), (bx, by) in zip(other, other[1:] + other[:1]):
        kept = []
        for p, q in zip(corners, corners[1:] + corners[:1]):
            at_p, at_q = ((bx - ax) * (y - ay) - (by - ay) * (x - ax) for x, y in (p, q))
            if at_p >= 0:
                kept.append(p)
            if at_p * at_q < 0:
                kept.append(tuple(u + (v - u) * Fraction(at_p, at_p - at_q) for u, v in zip(p, q)))
        corners = kept
    return sum(px * qy - qx * py for (px, py), (qx, qy) in zip(corners, corners[1:] + corners[:1])) > 0


def answer_for(polygons, layout):
    floor, tile = layout[0].floor, layout[0].tile
    others = [each for each in polygons if each.floor == floor and each.tile != tile]
    if hit := {each.tile for each in others if any(have_common_area(each.corners, new.corners) for new in layout)}:
        seen["an option that overlaps several tiles"] += len(hit) > 1
        return f"overlaps {', '.join(sorted(hit))}"
    if lost := lost_neighbors(polygons, others + layout, tile):
        seen["an option that loses several neighbors"] += len(lost) > 1
        seen["an option that loses a part, and no whole tile"] += all("/" in name for name in lost)
        return f"doesn't meet {', '.join(sorted(lost, key=lambda name: name.split('/')[0]))}"
    had, has = len(parts_of(polygons, tile)), len(parts_of(layout, tile))
    seen["an option in more parts"] += has > had
    if has > had:
        return f"in {has} separate parts"
    if cut_off := cut_off_parts(polygons, others + layout, tile):
        seen["an option that cuts off several parts"] += len(cut_off) > 1
        return f"cuts off {', '.join(cut_off)}"
    if opened := opened_tiles(polygons, others + layout, tile):
        seen["an option that opens into a tile"] += 1
        return f"opens into {', '.join(opened)}"
    seen["an option that fits, though it's in parts"] += has > 1
    return "fits"


def check_no_harm(folder, swapped, tile):
    """What a buyer can count on when a layout fits. It goes by the saved files, and knows nothing of parts."""
    (was, old_links, _), (now, links, _) = load(folder), load(swapped)
    inside = {label for label in now if now[label].tile == tile}

    # From wherever there was a way in, there still is one that crosses no third tile.
    for start in {b for a, b in old_links if was[a].tile == tile != was[b].tile}:
        assert inside & walk_from([start], [(a, b) for a, b in links if now[a].tile == now[start].tile]), (swapped, start)

    # If all of the apartment could be walked to from outside it, it still can.
    outside = now.keys() - inside
    if walk_from(outside, old_links) == was.keys():
        assert walk_from(outside, links) == now.keys(), swapped

    # With the doors shut, no step leads into a tile that used to be behind a wall.
    beside = {tile} | {was[b].tile for a, b in old_links if was[a].tile == tile}
    assert {now[b].tile for a, b in links if a in inside and "door" not in (now[a].kind, now[b].kind)} <= beside, swapped


def unlike_layouts(rng):
    layouts = {f"d{density}": draw_tile(rng, 1, 1, 1, density) for density in (0.8, 1, 0.7, 0.5, 0.1)}
    for name in "shifted", "askew":
        across, up = rng.randint(-9, 9), rng.randint(-9, 9)
        layouts[name] = [each._replace(corners=[(x + across, y + up) for x, y in each.corners]) for each in layouts["d0.5"]]
    return layouts


def check_options(folder, polygons, origins, layouts):
    """Holds each answer against the model and against replace, and what replace saves against bake."""
    tile, before = "t111", files_in(folder)
    lines = [line for name, layout in layouts.items() for line in [f"layout {name}", *unplaced_lines(layout, origins[tile])]]
    Path("catalog.txt").write_text("\n".join(lines))

    answers = {name: answer_for(polygons, layout) for name, layout in layouts.items()}
    assert run("options", folder, tile, "catalog.txt") == [f"{name}: {answer}" for name, answer in answers.items()]
    assert files_in(folder) == before

    for name, answer in answers.items():
        swapped, baked = shutil.copytree(folder, f"{folder}-{name}"), f"{folder}-{name}-baked"
        run("replace", swapped, tile, "catalog.txt", "--layout", name, exit_code=0 if answer == "fits" else 1)
        if answer == "fits":
            check_no_harm(folder, swapped, tile)
            replaced = [each for each in polygons if each.tile != tile] + layouts[name]
            write_placed("drawing.txt", replaced, origins | {tile: origins[tile]._replace(layout=name)})
            run("bake", baked, "drawing.txt")
        assert bytes_in(swapped) == bytes_in(baked if answer == "fits" else folder)


for seed in range(10):
    rng, folder = random.Random(seed), f"building{seed}"
    tiles = [draw_tile(rng, floor, column, row) for floor in (1, 2) for column in range(3) for row in range(3)]
    rng.shuffle(tiles)
    polygons = sum(tiles, [])
    write_drawing(rng, "drawing.txt", polygons)
    check_notes(run("bake", folder, "drawing.txt")[1:], polygons, [each[0].tile for each in tiles])
    assert Path(folder, "tiles.txt").read_bytes().decode() == "".join(f"{each[0].tile}\n" for each in tiles)
    check_building(rng, folder, polygons)
    for density in (0.9, 0.3):
        polygons = check_replace(rng, folder, polygons, draw_tile(rng, 1, 1, 1, density))
        check_building(rng, folder, polygons)

    # These tend to keep their neighbors, and to be in a few parts.
    for _ in range(5):
        polygons = check_replace(rng, folder, polygons, draw_tile(rng, 1, 1, 1, 0.7))

# Here every tile is placed, and t111 is mirrored and turned in each of the eight ways.
for seed in range(8):
    rng, folder = random.Random(seed), f"placed{seed}"
    tiles = [draw_tile(rng, floor, column, row, 0.8) for floor in (1, 2) for column in range(3) for row in range(3)]
    polygons, origins = sum(tiles, []), {}
    for tile in (each[0].tile for each in tiles):
        way = seed if tile == "t111" else rng.randrange(8)
        at = (rng.randint(-999_999_000, 999_999_000), rng.randint(-99, 99))
        origins[tile] = Origin(at, way // 4, way % 4 * 90, rng.choice(["", tile]))
    write_placed("drawing.txt", polygons, origins)
    check_notes(run("bake", folder, "drawing.txt")[1:], polygons, list(origins))
    check_building(rng, folder, polygons, origins)
    check_options(folder, polygons, origins, unlike_layouts(rng))

# Here each layout differs from t111 by just a few shapes, so that it fits or only just fails to.
for seed in range(40):
    rng, folder = random.Random(seed), f"near{seed}"
    shapes = [each.corners for each in draw_tile(rng, 1, 1, 1, 1)]
    present = set(rng.sample(range(len(shapes)), rng.randint(5, len(shapes) - 2)))
    choices = [present ^ set(rng.sample(range(len(shapes)), count)) for count in (0, 1, 1, 1, 2, 2, 2, 3, 4)]
    polygons, *layouts = (name_shapes(rng, 1, "t111", [shapes[at] for at in sorted(chosen)]) for chosen in choices)
    for tile, squares in ("west", [(0, 1)]), ("common", [(1, 0), (1, 2)]), ("east", [(2, 1)]):
        density = rng.choice([0.3, 0.5, 0.7])
        polygons += name_shapes(rng, 1, tile, [each.corners for at in squares for each in draw_tile(rng, 1, *at, density)])
    origins = {each.tile: Origin((0, 0), 0, 0, "") for each in polygons}
    write_placed("drawing.txt", polygons, origins)
    run("bake", folder, "drawing.txt")
    check_options(folder, polygons, origins, {f"l{at}": layout for at, layout in enumerate(layouts)})
    for layout in layouts:
        polygons = check_replace(rng, folder, polygons, layout)

# Here doors are closed, and half of the floors have no other walls inside them.
for seed in range(12):
    rng, folder = random.Random(seed), f"doors{seed}"
    polygons = sum((draw_tile(rng, 1, column, row, 1 if seed % 2 else 0.9) for column in range(3) for row in range(3)), [])
    write_drawing(rng, "drawing.txt", polygons)
    run("bake", folder, "drawing.txt")
    building = labeled(polygons)
    check_closing(rng, folder, building, rng.choice(list(building)))

assert len(seen) == 40 and all(seen.values()), seen
