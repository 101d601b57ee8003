// A tile is one apartment, corridor or balcony. It knows nothing about any other tile, which is why
// replacing one never changes the rest: it only records where its own edges are open.
import graph
import ./geometry { Segment }
import ./mesh { Link, Mesh, Overlap }
import ./placement { Placement }
import ./polygon { Floor, Name, Polygon }

// A name that every file system accepts. A tile's name is also its file's. A layout has no file,
// but its name follows the same rule.
pub type PortableName = Text where is_portable_name(it)
pub type TileName = PortableName
pub type LayoutName = PortableName

pub const name_rule = "name has only A-Z a-z 0-9 _ . - and can't start with . or -"

fn is_portable_name(text: Str) -> Bool {
  not text.is_empty()
    and text[0] is not '.' | '-'
    and text.bytes.all(byte => byte.is_letter() or byte.is_digit() or byte is '.' | '-' | '_')
}

// What a placed tile remembers: its placement, and the layout that it took its polygons from.
pub data Origin { placement: Placement, layout: LayoutName? = none }

// The words that follow a tile's name in a drawing.
pub Origin is Shown {
  fn text(self) -> Text {
    if @layout is some(layout) { "{@placement} use {layout}" } else { "{@placement}" }
  }
}

// The mesh is in the building's coordinates, whether or not the tile was placed.
pub type Tile {
  pub readonly name: TileName,
  pub readonly floor: Floor,
  pub readonly origin: Origin?,
  pub readonly mesh: Mesh,
}

// Why some polygons don't make a tile.
pub type Fault = empty | overlap(Text, Text) | split(Name) | room_and_door(Name)

pub Fault is Shown {
  fn text(self) -> Text {
    match self {
      :empty => "it has no polygons"
      :overlap(a, b) => "{a} overlaps {b}"
      :split(name) => "the polygons named {name} aren't all joined by their edges"
      :room_and_door(name) => "{name} is both a room and a door"
    }
  }
}

pub fn Tile.bake(name: TileName, take polygons: List<Polygon>, origin: Origin? = none) -> Tile {
  require every polygon in polygons { polygon.floor == polygons[0].floor }
  claim if succeeds { result.name == name and result.mesh.polygons == old polygons }

  floor = polygons.first()?.floor else fail Fault.empty
  mesh = Mesh.of(polygons) catch Overlap { a, b, among } {
    labels = label_all(among)
    fail Fault.overlap(labels[a], labels[b])
  }

  check_names(mesh)
  Tile { name, floor, origin, mesh }
}

// Polygons with one name have to be one place. Otherwise two bedrooms that were given the same name
// by mistake would both pass for reachable when only one is.
fn check_names(mesh: Mesh) {
  var places = graph.UnionFind.new()
  for from, links in mesh.links {
    for link in links {
      if mesh.polygons[from].name == mesh.polygons[link.to].name { _ = places.union(from, link.to) }
    }
  }

  var first_named = Map<Name, Size>()
  for at, polygon in mesh.polygons {
    first = first_named.get_or_insert(polygon.name, at)
    if mesh.polygons[first].kind != polygon.kind { fail Fault.room_and_door(polygon.name) }
    if places.find(at) != places.find(first) { fail Fault.split(polygon.name) }
  }
}

// A room's first polygon goes by the room's name, and the others by NAME:2, NAME:3 and so on.
fn label_all(polygons: [Polygon]) -> List<Text> {
  claim result.size == polygons.size

  var counts = Map<Name, Int>(), labels = List<Text>()
  for polygon in polygons {
    edit count = counts.get_or_insert(polygon.name, 0)
    count += 1
    labels.push(if count == 1 { "{polygon.name}" } else { "{polygon.name}:{count}" })
  }

  labels
}

pub fn Tile.labels(self) -> List<Text> { label_all(@mesh.polygons) }

// A polygon's links inside the tile, in the order of the polygons that they lead to.
pub fn Tile.links(self, from: Size) -> List<Link> { @mesh.links[from].sorted_by(link => link.to) }

// The stretches of a polygon's edges that no other polygon of the tile shares. Each is a wall,
// except where a portal of another tile meets it.
pub fn Tile.portals(self, of: Size) -> List<Segment> { @mesh.unshared(of) }
