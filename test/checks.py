"""Runs the built program, and holds what it prints and saves against the model."""
import os
import shutil
import subprocess
from pathlib import Path

import hard_cases
from model import Plan, Swap, Walk, drawn_links, overlapped_tiles, parts_of, walk_from
from random_floors import words_for, write_catalog, write_drawing, write_placed
from shapes import labeled, width_of
from tile_reader import load


def run(*arguments, exit_code=0, error=""):
    done = subprocess.run([os.environ["PROGRAM"], *map(str, arguments)], capture_output=True, text=True)
    assert done.returncode == exit_code and error in done.stderr, done
    return done.stdout.splitlines()


def files_in(folder):
    return {path.name: (path.read_bytes(), path.stat().st_ino) for path in Path(folder).iterdir()}


def bytes_in(folder):
    return {name: data for name, (data, _) in files_in(folder).items()}


def names_of(parts):
    return ", ".join(first.name for first in parts)


def in_parts(parts):
    return f"is in {len(parts)} separate parts: {names_of(parts)}"


def parts_notes(polygons, tiles):
    by_tile = {tile: parts_of(polygons, tile) for tile in tiles}
    return [f"note: {tile} {in_parts(parts)}" for tile, parts in by_tile.items() if len(parts) > 1]


def check_notes(lines, polygons, tiles):
    connected = {a.tile for a, b in drawn_links(labeled(polygons)) if a.tile != b.tile}
    alone = [f"note: {tile} isn't connected to any other tile" for tile in tiles if tile not in connected]
    assert lines == alone + parts_notes(polygons, tiles)


def check_building(rng, folder, polygons, origins={}):
    """Checks the files of two whole floors, and what check, show and reach say of them."""
    building = labeled(polygons)
    plan = Plan(building)
    hard_cases.plans.note(plan)
    assert load(folder) == (building, plan.links, origins)
    summary, *notes = run("check", folder)
    assert summary == f"checked 18 tiles, {len(building)} polygons and {len(plan.links) // 2} links"
    check_notes(notes, polygons, sorted({each.tile for each in polygons}))
    check_show(folder, plan, "t111", origins.get("t111"))
    for least in (0, 3, 5, 7, 10, 15, 22, 37):
        for start in rng.choice([label for label in building if label.tile == "t111"]), rng.choice(list(building)):
            check_reach(folder, Walk(plan, start, least))


def check_show(folder, plan, tile, origin):
    lines = []
    for label, polygon in plan.building.items():
        if polygon.tile == tile:
            lines = lines or [f"tile {tile} on floor {polygon.floor}{words_for(origin)}"]
            lines.append(" ".join([polygon.kind, label.in_tile, *(f"{x},{y}" for x, y in polygon.corners)]))
            for other in plan.building:
                if stretch := plan.links.get((label, other)):
                    ends = " to ".join(f"{x},{y}" for x, y in stretch)
                    lines.append(f"  {width_of(stretch)} wide to {other}, from {ends}")
    assert run("show", folder, tile) == lines


def check_reach(folder, walk):
    hard_cases.walks.note(walk)
    closing = [word for door in walk.plan.closed for word in ("--closed", door)]
    *lines, summary = run("reach", folder, walk.start, "--width", walk.least, *closing)
    assert summary == f"{len(walk.reached)} of {len(walk.rooms)} rooms on this floor reachable at width {walk.least}"
    routes = [line.split(": ") for line in lines]
    assert [room for room, _ in routes] == walk.reached

    label_named = {str(label): label for label in walk.plan.building}
    for room, route in routes:
        words = [str(walk.start)] if route == "start" else route.split()
        labels, arrows = [label_named[word] for word in words[::2]], words[1::2]
        assert labels[0] == walk.start and label_named[words[-1]] in walk.rooms[room]
        assert len(arrows) == min(walk.distances[label] for label in walk.rooms[room] if label in walk.distances)
        for a, arrow, b in zip(labels, arrows, labels[1:]):
            assert arrow == f"-{walk.widths[a, b]}->"
            hard_cases.steps.note(walk, a, b)
        hard_cases.routes.note(labels)


def check_closing(rng, folder, building, start):
    """Closes more and more doors, which never adds a room to the list."""
    doors = [label.room for label, each in building.items() if each.kind == "door" and label.room != start.room]
    closed, earlier = [], {}
    for count in (0, 1, 2, 4, 8, 30):
        closed += rng.choices(doors, k=count)
        plan = Plan(building, closed)
        hard_cases.plans.note(plan)
        for least in (0, 5, 10, 15, 22, 37):
            walk = Walk(plan, start, least)
            check_reach(folder, walk)
            if least in earlier:
                assert set(walk.reached) <= set(earlier[least].reached)
                hard_cases.closings.note(earlier[least], walk)
            earlier[least] = walk


def refusals_of(swap):
    """The flags that replace needs, in order, each with what it says without that flag."""
    refusals = {}
    if swap.lost:
        refusals["--allow-disconnect"] = f"doesn't meet {' or '.join(map(str, swap.lost))}"
    elif swap.has_more_parts:
        refusals["--allow-disconnect"] = in_parts(swap.new.parts)
    elif swap.cut_off:
        refusals["--allow-disconnect"] = f"cuts off {names_of(swap.cut_off)}"
    if swap.opened:
        refusals["--allow-join"] = f"opens into {', '.join(swap.opened)}"
    return refusals


def check_replace(rng, folder, polygons, layout):
    """Returns the polygons with the layout in the place of the old one."""
    tile, before, swap = layout[0].tile, files_in(folder), Swap(polygons, layout)
    hard_cases.replacements.note(swap)
    write_drawing(rng, "layout.txt", layout)

    # Each flag excuses only its own refusal, and the first that's left is given.
    refusals = refusals_of(swap)
    for flags in [], ["--allow-disconnect"], ["--allow-join"]:
        if lacking := [flag for flag in refusals if flag not in flags]:
            error = f"the new {tile} {refusals[lacking[0]]} ({lacking[0]} accepts that)"
            assert run("replace", folder, tile, "layout.txt", *flags, exit_code=1, error=error) == []
            assert files_in(folder) == before

    assert run("replace", folder, tile, "layout.txt", *refusals) == [
        f"replaced {tile}",
        *(f"  {a} meets {b}, {width_of(stretch)} wide" for (a, b), stretch in swap.new.connections.items()),
        *(f"  no longer meets {each}" for each in swap.lost),
        *parts_notes(layout, [tile]),
    ]
    after = files_in(folder)
    assert before.pop(f"{tile}.tile")[0] != after.pop(f"{tile}.tile")[0] and before == after
    return swap.polygons


def answer_to(swap):
    if swap.lost:
        return f"doesn't meet {', '.join(map(str, sorted(swap.lost, key=lambda loss: loss.tile)))}"
    if swap.has_more_parts:
        return f"in {len(swap.new.parts)} separate parts"
    if swap.cut_off:
        return f"cuts off {names_of(swap.cut_off)}"
    if swap.opened:
        return f"opens into {', '.join(swap.opened)}"
    return "fits"


def expected_option(polygons, layout):
    if tiles := overlapped_tiles(polygons, layout):
        hard_cases.overlaps.note(tiles)
        return f"overlaps {', '.join(tiles)}"
    swap = Swap(polygons, layout)
    answer = answer_to(swap)
    hard_cases.options.note(swap, answer)
    return answer


def check_options(folder, polygons, origins, layouts):
    """Holds each answer against the model and against replace, and what replace saves against bake."""
    tile, before = "t111", files_in(folder)
    write_catalog("catalog.txt", layouts, origins[tile])
    answers = {name: expected_option(polygons, layout) for name, layout in layouts.items()}
    assert run("options", folder, tile, "catalog.txt") == [f"{name}: {answer}" for name, answer in answers.items()]
    assert files_in(folder) == before

    for name, answer in answers.items():
        swapped, baked = shutil.copytree(folder, f"{folder}-{name}"), f"{folder}-{name}-baked"
        run("replace", swapped, tile, "catalog.txt", "--layout", name, exit_code=0 if answer == "fits" else 1)
        if answer == "fits":
            check_no_harm(folder, swapped, tile)
            replaced = [each for each in polygons if each.tile != tile] + layouts[name]
            write_placed("drawing.txt", replaced, origins | {tile: origins[tile]._replace(layout=name)})
            run("bake", baked, "drawing.txt")
        assert bytes_in(swapped) == bytes_in(baked if answer == "fits" else folder)


def check_no_harm(folder, swapped, tile):
    """What a buyer can count on when a layout fits. It goes by the saved files, and knows nothing of parts."""
    (was, old_links, _), (now, links, _) = load(folder), load(swapped)
    inside = {label for label in now if label.tile == tile}

    # From wherever there was a way in, there still is one that crosses no third tile.
    for start in {b for a, b in old_links if a.tile == tile != b.tile}:
        assert inside & walk_from([start], [(a, b) for a, b in links if a.tile == start.tile]).keys(), (swapped, start)

    # If all of the apartment could be walked to from outside it, it still can.
    outside = now.keys() - inside
    if walk_from(outside, old_links).keys() == was.keys():
        assert walk_from(outside, links).keys() == now.keys(), swapped

    # With the doors shut, no step leads into a tile that used to be behind a wall.
    beside = {tile} | {b.tile for a, b in old_links if a.tile == tile}
    assert {b.tile for a, b in links if a in inside and "door" not in (now[a].kind, now[b].kind)} <= beside, swapped
