"""Makes random floors of slanted rooms and doors, and writes their drawings."""
from pathlib import Path

from shapes import Polygon, boundary, points_on


def draw_tile(rng, floor, column, row, density=0.9):
    """A sheared square of 3 by 3 cells, cut at random places and then mostly into triangles."""
    xs, ys = ([12 * at + cut for cut in [0, *sorted(rng.sample(range(1, 12), 2)), 12]] for at in (column, row))
    shapes = []
    for left, right in zip(xs, xs[1:]):
        for low, high in zip(ys, ys[1:]):
            cell = [(2 * x - y, x + 3 * y) for x, y in [(left, low), (right, low), (right, high), (left, high)]]
            for corners in [cell] if rng.random() < 0.2 else [cell[:3], [cell[0], *cell[2:]]]:
                if not shapes or rng.random() < density:
                    first = corners.index(min(corners))
                    shapes.append(corners[first:] + corners[:first])
    return name_shapes(rng, floor, f"t{floor}{column}{row}", shapes)


def name_shapes(rng, floor, tile, shapes):
    """A shape may join a room or a door that it meets. Every tile uses the same names."""
    polygons = []
    rng.shuffle(shapes)
    for corners in shapes:
        beside = [each for each in polygons if len(boundary(each.corners) & boundary(corners)) > 1]
        if beside and rng.random() < 0.5:
            polygons.append(rng.choice(beside)._replace(corners=corners))
        else:
            kind = "door" if rng.random() < 0.3 else "room"
            polygons.append(Polygon(floor, tile, kind, f"n{len(polygons)}", corners))
    rng.shuffle(polygons)
    return polygons


def draw_floors(rng, floors, density=0.9):
    """Returns 3 by 3 tiles for each floor. The middle one of floor 1 is t111."""
    return [draw_tile(rng, floor, column, row, density) for floor in floors for column in range(3) for row in range(3)]


def unlike_layouts(rng):
    """Layouts for t111 that are drawn afresh. Two are moved, so that they tend to overlap other tiles."""
    layouts = {f"d{density}": draw_tile(rng, 1, 1, 1, density) for density in (0.8, 1, 0.7, 0.5, 0.1)}
    for name in "shifted", "askew":
        across, up = rng.randint(-9, 9), rng.randint(-9, 9)
        layouts[name] = [each._replace(corners=[(x + across, y + up) for x, y in each.corners]) for each in layouts["d0.5"]]
    return layouts


def write_drawing(rng, path, polygons):
    """Each polygon starts at any corner, goes either way, and may have every grid point of a side."""
    lines, tile = [], None
    for polygon in polygons:
        if polygon.tile != tile:
            tile = polygon.tile
            lines += [f"floor {polygon.floor}", f"tile {tile}"]
        points = polygon.corners
        if rng.random() < 0.3:
            points = sorted(points_on(points[:2])) + points[2:]
        first = rng.randrange(len(points))
        points = (points[first:] + points[:first])[:: rng.choice([1, -1])]
        lines.append(" ".join([polygon.kind, polygon.name, *(f"{x},{y}" for x, y in points)]))
    Path(path).write_text("\n".join(lines))


def words_for(origin):
    if not origin:
        return ""
    (x, y), mirror, turn, layout = origin
    return f" at {x},{y}" + " mirror" * mirror + f" turn {turn}" * bool(turn) + f" use {layout}" * bool(layout)


def unplaced_lines(polygons, origin):
    """The lines that come to these polygons once they're placed. It undoes each step, last first."""
    def unplaced(x, y):
        x, y = x - origin.at[0], y - origin.at[1]
        for _ in range(origin.turn // 90):
            x, y = y, -x
        return f"{-x if origin.mirror else x},{y}"

    return [" ".join([each.kind, each.name, *(unplaced(*point) for point in each.corners)]) for each in polygons]


def write_placed(path, polygons, origins):
    tiles, layouts = [], []
    for tile, origin in origins.items():
        own = [each for each in polygons if each.tile == tile]
        tiles += [f"floor {own[0].floor}", f"tile {tile}{words_for(origin)}"]
        if origin.layout:
            layouts += [f"layout {origin.layout}", *unplaced_lines(own, origin)]
        else:
            tiles += unplaced_lines(own, origin)
    Path(path).write_text("\n".join(tiles + layouts))


def write_catalog(path, layouts, origin):
    lines = [line for name, layout in layouts.items() for line in [f"layout {name}", *unplaced_lines(layout, origin)]]
    Path(path).write_text("\n".join(lines))
