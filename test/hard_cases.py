"""The cases that are easy to get wrong. The suite fails unless its random floors bring up each of them."""
from itertools import combinations

from shapes import points_on, width_of

never_seen = set()


class Cases:
    """Named tests that all take the same arguments."""

    def __init__(self, tests):
        self.tests = tests
        never_seen.update(tests)

    def note(self, *arguments):
        for name, test in self.tests.items():
            if name in never_seen and test(*arguments):
                never_seen.remove(name)


def has_openings_end_to_end(plan):
    starts, ends = set(), set()
    for (label, _), (start, end) in plan.openings.items():
        second = sorted(points_on((start, end)))[1]
        direction = (second[0] - start[0], second[1] - start[1])
        starts.add((plan.building[label].floor, direction, start))
        ends.add((plan.building[label].floor, direction, end))
    return bool(starts & ends)


plans = Cases({
    "a wall that parts two openings on one line": has_openings_end_to_end,
    "a closed door of several polygons":
        lambda plan: any(label.number > 1 and label.room in plan.closed for label in plan.building),
    "a door that's named twice": lambda plan: len(set(plan.closed)) < len(plan.closed),
})

walks = Cases({
    "a start in a door": lambda walk: walk.plan.building[walk.start].kind == "door",
    "a start in a later polygon": lambda walk: walk.start.number > 1,
    "a room that isn't reached": lambda walk: len(walk.reached) < len(walk.rooms),
    "a room that's only partly reached":
        lambda walk: any(label not in walk.distances for room in walk.reached for label in walk.rooms[room]),
})

routes = Cases({"a room that's entered by a later polygon": lambda labels: labels[-1].number > 1})


def needs_whole_opening(walk, a, b):
    return width_of(walk.plan.links[a, b]) < walk.least


def stretches_in_opening(plan, a, b):
    return {plan.links[pair] for pair, opening in plan.openings.items() if opening == plan.openings[a, b]}


# A step of a route that was printed, from a to b.
steps = Cases({
    "a route through a door": lambda walk, a, b: walk.plan.building[b].kind == "door",
    "a route across a seam in a room": lambda walk, a, b: a.room == b.room,
    "an opening of just the width": lambda walk, a, b: walk.widths[a, b] == walk.least,
    "a step that only the whole opening allows": needs_whole_opening,
    "such a step between tiles": lambda walk, a, b: needs_whole_opening(walk, a, b) and a.tile != b.tile,
    "such a step, in an opening of three stretches or more":
        lambda walk, a, b: needs_whole_opening(walk, a, b) and len(stretches_in_opening(walk.plan, a, b)) >= 3,
    "such a step, where the stretches' own widths add up to less":
        lambda walk, a, b: needs_whole_opening(walk, a, b)
        and sum(map(width_of, stretches_in_opening(walk.plan, a, b))) < walk.widths[a, b],
})

# The same walk, before and after more doors are closed.
closings = Cases({
    "a room that closing a door cuts off": lambda before, after: set(after.reached) < set(before.reached),
    "an opening that a closed door narrows":
        lambda before, after: any(before.plan.openings[pair] != each for pair, each in after.plan.openings.items()),
})


def meets_new_tile_without_opening(swap, inside_kind, outside_kind):
    return bool(swap.new.tiles_linked(inside_kind, outside_kind) - {*swap.old.tiles_met, *swap.opened})


replacements = Cases({
    "a layout that loses a neighbor": lambda swap: swap.lost,
    "a layout that keeps its neighbors": lambda swap: not swap.lost,
    "several lost parts of a tile that's still met":
        lambda swap: any(a.tile == b.tile for a, b in combinations(swap.lost, 2)),
    "a lost part that was met by a later polygon":
        lambda swap: any(first.tile in swap.new.tiles_met and first not in swap.old.polygons_met
                         for first in swap.old.neighbors.keys() - swap.new.neighbors.keys()),
    "a part that's now met by other polygons":
        lambda swap: any(first in swap.new.neighbors and not part & swap.old.polygons_met & swap.new.polygons_met
                         for first, part in swap.old.neighbors.items()),
    "a layout in more parts, which keeps its neighbors": lambda swap: swap.has_more_parts and not swap.lost,
    "a layout in more parts, which loses a neighbor": lambda swap: swap.has_more_parts and swap.lost,
    "a layout in as many parts as before":
        lambda swap: 1 < len(swap.new.parts) == len(swap.old.parts) and not swap.lost,
    "a layout in fewer parts, but still several":
        lambda swap: 1 < len(swap.new.parts) < len(swap.old.parts) and not swap.lost,
    "a present part that meets nothing": lambda swap: set() in swap.old.parts.values(),
    "two parts whose only match is the same":
        lambda swap: any(len(a) == 1 and a == b for a, b in combinations(swap.matches.values(), 2)),
    "a part that meets more than its match":
        lambda swap: any(swap.matches[part] and met not in swap.old.parts.values()
                         for part, met in swap.new.parts.items()),
    "a part that's cut off, though it meets something":
        lambda swap: any(swap.new.parts[part] for part in swap.cut_off),
    "a new tile that's met by a room, at a door": lambda swap: meets_new_tile_without_opening(swap, "room", "door"),
    "a new tile that's met by a door, at a room": lambda swap: meets_new_tile_without_opening(swap, "door", "room"),
    "a layout that both disconnects and joins":
        lambda swap: (swap.lost or swap.has_more_parts or swap.cut_off) and swap.opened,
})

overlaps = Cases({"an option that overlaps several tiles": lambda tiles: len(tiles) > 1})

# An option that overlaps nothing, and the answer that it gets.
options = Cases({
    "an option that loses several neighbors": lambda swap, answer: len(swap.lost) > 1,
    "an option that loses a part, and no whole tile":
        lambda swap, answer: swap.lost and all(loss.part for loss in swap.lost),
    "an option in more parts": lambda swap, answer: answer.endswith("separate parts"),
    "an option that cuts off several parts":
        lambda swap, answer: answer.startswith("cuts off") and len(swap.cut_off) > 1,
    "an option that opens into a tile": lambda swap, answer: answer.startswith("opens into"),
    "an option that fits, though it's in parts": lambda swap, answer: answer == "fits" and len(swap.new.parts) > 1,
})
