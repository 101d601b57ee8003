#!/usr/bin/env python3
# Plays a sales suite, on random floors. The built program's tiles, and all that its commands print,
# are held against a slow model that goes by the drawing alone.
import random
from pathlib import Path

import hard_cases
from checks import check_building, check_closing, check_notes, check_options, check_replace, run
from random_floors import draw_floors, draw_tile, name_shapes, unlike_layouts, write_drawing, write_placed
from shapes import Origin, labeled


def bake_and_replace(seed):
    rng, folder = random.Random(seed), f"building{seed}"
    tiles = draw_floors(rng, [1, 2])
    rng.shuffle(tiles)
    polygons = sum(tiles, [])
    write_drawing(rng, "drawing.txt", polygons)
    check_notes(run("bake", folder, "drawing.txt")[1:], polygons, [each[0].tile for each in tiles])
    assert Path(folder, "tiles.txt").read_bytes().decode() == "".join(f"{each[0].tile}\n" for each in tiles)
    check_building(rng, folder, polygons)
    for density in (0.9, 0.3):
        polygons = check_replace(rng, folder, polygons, draw_tile(rng, 1, 1, 1, density))
        check_building(rng, folder, polygons)

    # These tend to keep their neighbors, and to be in a few parts.
    for _ in range(5):
        polygons = check_replace(rng, folder, polygons, draw_tile(rng, 1, 1, 1, 0.7))


def place_every_tile(seed):
    """The seeds from 0 to 7 mirror and turn t111 in each of the eight ways."""
    rng, folder = random.Random(seed), f"placed{seed}"
    tiles = draw_floors(rng, [1, 2], 0.8)
    polygons, origins = sum(tiles, []), {}
    for tile in (each[0].tile for each in tiles):
        way = seed if tile == "t111" else rng.randrange(8)
        at = (rng.randint(-999_999_000, 999_999_000), rng.randint(-99, 99))
        origins[tile] = Origin(at, way // 4, way % 4 * 90, rng.choice(["", tile]))
    write_placed("drawing.txt", polygons, origins)
    check_notes(run("bake", folder, "drawing.txt")[1:], polygons, list(origins))
    check_building(rng, folder, polygons, origins)
    check_options(folder, polygons, origins, unlike_layouts(rng))


def try_similar_layouts(seed):
    """Each layout differs from t111 by just a few shapes, so that it fits or only just fails to."""
    rng, folder = random.Random(seed), f"near{seed}"
    shapes = [each.corners for each in draw_tile(rng, 1, 1, 1, 1)]
    present = set(rng.sample(range(len(shapes)), rng.randint(5, len(shapes) - 2)))
    choices = [present ^ set(rng.sample(range(len(shapes)), count)) for count in (0, 1, 1, 1, 2, 2, 2, 3, 4)]
    polygons, *layouts = (name_shapes(rng, 1, "t111", [shapes[at] for at in sorted(chosen)]) for chosen in choices)
    for tile, squares in ("west", [(0, 1)]), ("common", [(1, 0), (1, 2)]), ("east", [(2, 1)]):
        density = rng.choice([0.3, 0.5, 0.7])
        drawn = [each.corners for at in squares for each in draw_tile(rng, 1, *at, density)]
        polygons += name_shapes(rng, 1, tile, drawn)
    origins = {each.tile: Origin((0, 0), 0, 0, "") for each in polygons}
    write_placed("drawing.txt", polygons, origins)
    run("bake", folder, "drawing.txt")
    check_options(folder, polygons, origins, {f"l{at}": layout for at, layout in enumerate(layouts)})
    for layout in layouts:
        polygons = check_replace(rng, folder, polygons, layout)


def close_doors(seed):
    """With an odd seed, the floor has no other walls inside it."""
    rng, folder = random.Random(seed), f"doors{seed}"
    polygons = sum(draw_floors(rng, [1], 1 if seed % 2 else 0.9), [])
    write_drawing(rng, "drawing.txt", polygons)
    run("bake", folder, "drawing.txt")
    building = labeled(polygons)
    check_closing(rng, folder, building, rng.choice(list(building)))


for scenario, runs in (bake_and_replace, 10), (place_every_tile, 8), (try_similar_layouts, 40), (close_doors, 12):
    for seed in range(runs):
        scenario(seed)

assert not hard_cases.never_seen, hard_cases.never_seen
