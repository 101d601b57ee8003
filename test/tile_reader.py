"""Reads a building's tiles by FORMAT.md alone, and connects them by their portals."""
import struct
import zlib
from pathlib import Path

from shapes import Origin, Polygon, labeled, links_between, points_on, width_of


class Reader:
    def __init__(self, data):
        assert data[:4] == b"WALK" and zlib.crc32(data[:-4]) == struct.unpack("<I", data[-4:])[0]
        self.data, self.at = data, 4

    def bytes(self, size):
        self.at += size
        return self.data[self.at - size : self.at]

    def number(self): return struct.unpack("<I", self.bytes(4))[0]
    def signed(self): return struct.unpack("<i", self.bytes(4))[0]
    def name(self): return self.bytes(self.number()).decode()
    def point(self): return (self.signed(), self.signed())
    def segment(self): return (self.point(), self.point())
    def list(self, item): return [item() for _ in range(self.number())]


def load(folder):
    """Returns the building that's in the files, its links, and the origins of its placed tiles."""
    building, links, portals, origins = {}, [], [], {}
    for path in Path(folder).glob("*.tile"):
        tile = Reader(path.read_bytes())
        version = tile.number()
        assert version in (1, 2) and tile.name() == path.stem
        floor, polygons, records = tile.signed(), [], []
        if version == 2:
            origins[path.stem] = Origin(tile.point(), tile.number(), tile.number(), tile.name())
        for _ in range(tile.number()):
            kind, name = ["room", "door"][tile.number()], tile.name()
            polygons.append(Polygon(floor, path.stem, kind, name, tile.list(tile.point)))
            records.append((tile.list(lambda: (tile.number(), tile.segment(), tile.number())), tile.list(tile.segment)))
        assert tile.at == len(tile.data) - 4

        building |= labeled(polygons)
        labels = list(labeled(polygons))
        for label, (its_links, its_portals) in zip(labels, records):
            assert its_links == sorted(its_links)
            assert all(width == width_of(stretch) for _, stretch, width in its_links)
            links += [((label, labels[neighbor]), stretch) for neighbor, stretch, _ in its_links]
            portals += [(floor, label, points_on(each)) for each in its_portals]

    links += links_between(portals).items()
    assert len(dict(links)) == len(links)
    return building, dict(links), origins
